// What each of the page's controls does. It's all plain values, so that it can be proved.
import ./career { Career }
import ./cases { Case }
import ./rulebook { Line }
import ./search

pub type Help = hint | plan

// `answer` is the Secretary's move, and the rest are the player's controls.
pub type Step =
  | choose(Line)
  | take_back
  | toggle_pencil
  | ask_for(Help)
  | reseal_plan
  | start_again
  | open(Case)
  | rewind_to(Int)
  | answer

// What the player has in front of them. Only the career is saved.
pub data Desk {
  career: Career,
  // The moves that are being tried out in pencil, or none if the pencil is down.
  sketch: List<Line>? = none,
  // The help that's on show.
  help: Help? = none,
}

pub fn Desk.after(self, step: Step) -> Desk {
  // In pencil, every move is the player's.
  match (@sketch, step) {
    (some(lines), :choose(line)) => Desk { career: @career, sketch: lines + [line] }
    (some(lines), :take_back) => Desk { career: @career, sketch: lines[..max(lines.size - 1, 0)] }
    (some(_), :toggle_pencil) => Desk { career: @career }
    (some(_), :ask_for(_) | :reseal_plan) => self
    else => in_ink(@career, step) else self
  }
}

// This isn't given the sketch, so it can't mistake that for the real game. It returns none if the
// step doesn't apply.
fn in_ink(take career: Career, step: Step) -> Desk? {
  game = career.game()
  match step {
    :choose(line) => career.play(:clerk, line)
    :answer => career.play(:secretary, try search.best_line(game.book, game.petition))
    // Any answer to the player's last move goes with it.
    :take_back => {
      last = try game.moves.last_where(move => move.official() == :clerk)
      career.rewind_to(last.number())
    }
    :rewind_to(number) => career.rewind_to(number)
    :start_again => career.open(career.case)
    // The case in hand carries on from where it was, unless it's over.
    :open(case) if case == career.case and game.ending() is none => return none
    :open(case) => career.open(case)
    :toggle_pencil | :ask_for(_) if not game.awaits(:clerk) => return none
    :toggle_pencil => return Desk { career, sketch: [] }
    :ask_for(help) => {
      career.accept_help()
      return Desk { career, help }
    }
    :reseal_plan => {}
  }

  Desk { career }
}
