// What each of the page's controls does. It's all plain values, so that it can be proved.
import ./career { Career, is_fair }
import ./cases { Case }
import ./rulebook { Line }
import ./search

pub type Help = hint | plan

// `answer` is the Secretary's move, and the rest are the player's controls.
pub type Step =
  | choose(Line)
  | take_back
  | toggle_pencil
  | ask_for(Help)
  | reseal_plan
  | start_again
  | open(Case)
  | rewind_to(Int)
  | answer

// What the player has in front of them. Only the career is saved.
pub data Desk {
  career: Career,
  // The moves that are being tried out in pencil, or none if the pencil is down.
  sketch: List<Line>? = none,
  // The help that's on show.
  help: Help? = none,
}

pub fn Desk.after(self, step: Step) -> Desk {
  spec was = @career.game()
  spec now = result.career.game()
  claim is_fair(@career, result.career)

  // In pencil, nothing that the player does is saved, short of opening a case.
  claim if @sketch is not none and step is not (:open(_) | :answer) {
    identical(result.career, @career)
  }

  // A real move is only lost when the player asks for that, with the pencil down or in the cabinet.
  claim (result.career.case == @career.case and now.extends(was)) or match step {
    :take_back | :rewind_to(_) | :start_again => @sketch is none
    :open(case) => case != @career.case or was.ending() is not none
    else => false
  }

  // Going back keeps just the moves before the one that's named.
  claim if step is :rewind_to(number) and @sketch is none and 1 <= number <= was.moves.size {
    result.career.case == @career.case and now.moves == was.moves[..number - 1]
  }

  // Taking back drops one move of the player's, and any answer to it.
  claim if step == :take_back and @sketch is none and not was.moves.is_empty() {
    was.extends(now) and now.petition.turn == :ink and 1 <= was.moves.size - now.moves.size <= 2
  }

  claim if step is :open(case) { result.career.case == case }

  // Help that's on show is always on the record.
  claim if @help is none or @career.had_help { result.help is none or result.career.had_help }

  // Nothing else counts as help, so the pencil is free.
  claim if result.career.had_help and not @career.had_help {
    result.help is not none or result.career.game().moves.size < @career.game().moves.size
  }

  // With the pencil down, a choice that the rules allow is really made.
  claim if step is :choose(line) and @sketch is none and was.awaits(:ink) {
    if was.petition.can_use(was.book, line) { result.career.lines == was.lines() + [line] }
  }

  // The Secretary answers with one perfect move, and nobody else moves for him.
  claim if step == :answer and was.awaits(:keys) {
    now.extends(was)
      and now.moves.size == was.moves.size + 1
      and search.is_perfect(was.book, was.petition, now.moves[was.moves.size].line)
  }

  claim if now.moves.size > was.moves.size {
    if was.petition.turn == :keys {
      step == :answer
    } else {
      @sketch is none and step == Step.choose(now.moves[was.moves.size].line)
    }
  }

  // In pencil, every move is the player's.
  match (@sketch, step) {
    (some(lines), :choose(line)) => Desk { career: @career, sketch: lines + [line] }
    (some(lines), :take_back) => Desk { career: @career, sketch: lines[..max(lines.size - 1, 0)] }
    (some(_), :start_again) => Desk { career: @career, sketch: [] }
    (some(_), :toggle_pencil) => Desk { career: @career }
    (some(_), :ask_for(_) | :reseal_plan | :rewind_to(_)) => self
    (none, _) | (_, :open(_) | :answer) => in_ink(@career, step) else self
  }
}

// This isn't given the sketch, so it can't mistake that for the real game. It returns none if the
// step doesn't apply.
fn in_ink(take career: Career, step: Step) -> Desk? {
  game = career.game()
  match step {
    :choose(line) => career.play(:ink, line)
    :answer => career.play(:keys, try search.best_line(game.book, game.petition))
    // Any answer to the player's last move goes with it.
    :take_back => {
      last = try game.moves.last_where(move => move.side() == :ink)
      career.rewind_to(last.number())
    }
    :rewind_to(number) => career.rewind_to(number)
    :start_again => career.open(career.case)
    // The case in hand carries on from where it was, unless it's over.
    :open(case) if case == career.case and game.ending() is none => return none
    :open(case) => career.open(case)
    :toggle_pencil | :ask_for(_) if not game.awaits(:ink) => return none
    :toggle_pencil => return Desk { career, sketch: [] }
    :ask_for(help) => {
      career.accept_help()
      return Desk { career, help }
    }
    :reseal_plan => {}
  }

  Desk { career }
}

// Whichever control is used next, what has been penciled makes no difference to anything but the
// sketch. So two desks that differ only in their sketches stay that way, through any steps at all.
pub proof fn penciled_moves_decide_nothing(a: Desk, b: Desk, step: Step) {
  require differ_only_in_sketch(a, b)
  claim differ_only_in_sketch(a.after(step), b.after(step))
}

spec fn differ_only_in_sketch(a: Desk, b: Desk) -> Bool {
  identical(a.career, b.career) and a.help == b.help and (a.sketch is none) == (b.sketch is none)
}
