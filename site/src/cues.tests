import ./fixtures { new_desk }
import ./games { to_ink, to_tea }

// The cues for the last of these steps in The Goose, as whether it dismisses the notice, is heard,
// and leaves the note about inking on show.
fn last_cues(steps: List<Step>, had_inking_note: Bool) -> (Bool, Bool, Bool) {
  var desk = new_desk(), cues = Cues {}
  for step in steps {
    next = desk.after(step)
    cues = cues_for(desk, step, next, had_inking_note)
    desk = next
  }

  (cues.dismisses_notice, cues.sounds_last_move, cues.shows_inking_note)
}

// The last row pencils a move from Tea to the player's desk, which he would never make.
test last_cues {
  [:choose(to_tea)], true                           => (true, true, false)
  [:choose(to_tea), :answer], false                 => (false, true, false)
  [:choose(to_tea), :answer], true                  => (false, true, true)
  [:choose(to_tea), :take_back], true               => (false, false, false)
  [:toggle_pencil, :choose(to_tea)], false          => (false, false, false)
  [:toggle_pencil, :choose(to_tea), :ink_in], false => (true, true, false)
  [:toggle_pencil, :choose(to_tea), :choose(to_ink), :ink_in], false => (true, true, true)
}
