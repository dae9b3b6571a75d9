import ./fixtures { new_desk }

// The cues for the last of these steps in The Goose, as whether it dismisses the notice, is heard,
// and leaves the note about inking on show.
fn last_cues(steps: List<Step>, had_inking_note: Bool) -> (Bool, Bool, Bool) {
  var desk = new_desk(), cues = Cues {}
  for step in steps {
    next = desk.after(step)
    cues = cues_for(desk, step, next, had_inking_note)
    desk = next
  }

  (cues.dismisses_notice, cues.sounds_last_move, cues.shows_inking_note)
}

const forward_to_tea = Step.choose(1)

// He would never forward it from Tea to the player's desk.
const forward_to_ink = Step.choose(0)

test last_cues {
  [forward_to_tea], true                           => (true, true, false)
  [forward_to_tea, :answer], false                 => (false, true, false)
  [forward_to_tea, :answer], true                  => (false, true, true)
  [forward_to_tea, :take_back], true               => (false, false, false)
  [:toggle_pencil, forward_to_tea], false          => (false, false, false)
  [:toggle_pencil, forward_to_tea, :ink_in], false => (true, true, false)
  [:toggle_pencil, forward_to_tea, forward_to_ink, :ink_in], false => (true, true, true)
}
