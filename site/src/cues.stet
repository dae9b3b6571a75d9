// What the page does about a step, besides saving it and showing the new desk.
import ./desk { Desk, Step }

pub data Cues {
  // A real move of the player's shows that they've gone on from the notice of a damaged save.
  dismisses_notice: Bool = false,
  sounds_last_move: Bool = false,
  // The note that inking stopped short of the sketch's end.
  shows_inking_note: Bool = false,
}

// This is for a step that has changed the desk from `was` to `now`.
pub fn cues_for(was: Desk, step: Step, now: Desk, had_inking_note: Bool) -> Cues {
  match step {
    :choose(_) if was.sketch is none => Cues { dismisses_notice: true, sounds_last_move: true }
    :ink_in => {
      sketched = was.bout().game().continued(was.sketch else [])
      is_cut_short = now.bout().game().moves.size < sketched.moves.size
      Cues { dismisses_notice: true, sounds_last_move: true, shows_inking_note: is_cut_short }
    }
    // The player may still be reading the note when he answers.
    :answer => Cues { sounds_last_move: true, shows_inking_note: had_inking_note }
    else => Cues {}
  }
}
