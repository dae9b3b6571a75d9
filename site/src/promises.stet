// What every step promises, rule by rule. `Desk.after` claims each of these of the desk that it's
// given, `was`, and the one that it returns, `now`. README.md names them beside its rules.
import ./bout { Bout, Terms }
import ./desk { Desk, Step }
import ./game { Game }
import ./rulebook { Line }

// Whether this step picks a game to show. The others act on the one that's showing.
spec fn picks_game(step: Step) -> Bool { step is :open(_) | :start_duel(_) | :switch_to(_) }

// Nothing done in a duel changes the case in hand, its help or any award. Nothing done in a case
// changes the duel or the record, and switching changes neither.
pub spec fn keeps_games_apart(was: Desk, step: Step, now: Desk) -> Bool {
  keeps_career = identical(now.career, was.career)
  keeps_duel =
    now.duels.in_hand == was.duels.in_hand and identical(now.duels.record, was.duels.record)
  match (step, now.tray()) {
    (:switch_to(_), _) => keeps_career and keeps_duel
    (_, :duel) => keeps_career
    (_, :case) => keeps_duel
  }
}

// Each way of picking a game shows that one, and nothing else changes which is showing. Neither a
// sketch nor the help that's on show follows the player to another game.
pub spec fn shows_picked_game(was: Desk, step: Step, now: Desk) -> Bool {
  is_shown = match step {
    :open(case) => now.tray() == :case and now.career.case() == case
    :start_duel(terms) => now.duels.showing() == Bout { terms }
    :switch_to(tray) => now.tray() == if was.duels.in_hand is none { :case } else { tray }
    else => now.tray() == was.tray() and now.bout().terms == was.bout().terms
  }

  is_another_game = now.tray() != was.tray() or step is :start_duel(_)
  is_shown and if is_another_game { now.sketch is none and now.help is none }
}

// With the pencil down, a choice that the rules allow is really made, and an official answers with
// one move of his own choosing.
pub spec fn makes_chosen_move(was: Desk, step: Step, now: Desk) -> Bool {
  (terms, before, after) = (was.bout().terms, was.bout().game(), now.bout().game())
  match step {
    :choose(line)
      if was.sketch is none and terms.awaits_human(before) => if before.petition.can_use(
        before.book, line,
      ) {
        now.bout().lines == before.lines() + [line]
      }
    :answer if terms.awaits_page(before) => after.moves.size == before.moves.size + 1
      and terms.opponent.would_play(
        before.book,
        before.petition,
        after.moves[before.moves.size].line,
      )
    else => true
  }
}

// Short of inking, nobody moves for an official, and the page never moves for a person.
pub spec fn makes_no_other_move(was: Desk, step: Step, now: Desk) -> Bool {
  (before, after) = (was.bout().game(), now.bout().game())
  if after.moves.size <= before.moves.size or now.tray() != was.tray() or step == :ink_in {
    return true
  }

  if was.bout().terms.is_human(before.petition.turn) {
    was.sketch is none and step == Step.choose(after.moves[before.moves.size].line)
  } else {
    step == :answer
  }
}

// A real move is only lost when the player asks for that, with the pencil down or in a dialog.
pub spec fn loses_moves_only_on_request(was: Desk, step: Step, now: Desk) -> Bool {
  keeps_moves = now.bout().game().extends(was.bout().game())
  match step {
    :take_back | :rewind_to(_) | :start_again => was.sketch is none or keeps_moves
    :open(case) if case == was.career.case() and was.career.in_hand.game().ending() is none =>
      identical(now.career, was.career)
    :open(_) => now.career.in_hand.lines.is_empty() and not now.career.in_hand.had_help
    :start_duel(_) | :switch_to(_) => true
    else => keeps_moves
  }
}

// Going back keeps just the moves before the one that's named. Taking back drops one move of the
// player's, and any answer to it, but never an official's opening.
pub spec fn goes_back_as_asked(was: Desk, step: Step, now: Desk) -> Bool {
  if was.sketch is not none { return true }
  (terms, before, after) = (was.bout().terms, was.bout().game(), now.bout().game())
  match step {
    :rewind_to(number) if 1 <= number <= before.moves.size =>
      after.moves == before.moves[..number - 1]
    :take_back if before.moves.size < terms.first_move() => after == before
    :take_back => before.extends(after)
      and terms.is_human(after.petition.turn)
      and 1 <= before.moves.size - after.moves.size <= if terms.opponent == :friend { 1 } else { 2 }
    else => true
  }
}

// With the pencil down, starting again always begins a run with no moves and no help.
pub spec fn starts_again_unhelped(was: Desk, step: Step, now: Desk) -> Bool {
  if step != :start_again or was.sketch is not none { return true }
  now.bout().lines.is_empty()
    and not now.bout().had_help
    and now.help is none
    and now.sketch is none
}

// Help that a step puts on show is counted, and stays so while it's shown. Friends get none.
pub spec fn counts_help_shown(was: Desk, now: Desk) -> Bool {
  if now.help is none { return true }
  (if was.help is none or was.bout().had_help { now.bout().had_help })
    and if was.help is none { was.bout().terms.opponent != :friend }
}

// Nothing else counts as help but dropping a move, so the pencil is free.
pub spec fn counts_no_other_help(was: Desk, now: Desk) -> Bool {
  if was.bout().had_help or not now.bout().had_help or now.tray() != was.tray() { return true }
  now.help is not none or now.bout().game().moves.size < was.bout().game().moves.size
}

// Help is only forgiven by starting again, or by taking back every move of the player's.
pub spec fn forgives_help_only_in_new_run(was: Desk, step: Step, now: Desk) -> Bool {
  if not was.bout().had_help or now.bout().had_help or picks_game(step) { return true }
  (before, after) = (was.bout().game(), now.bout().game())
  gives_up_moves = after.moves.size < min(before.moves.size, was.bout().terms.first_move())
  was.sketch is none and (step == :start_again or gives_up_moves)
}

// In pencil, nothing that the player does is saved, short of inking it in or picking another game.
pub spec fn saves_nothing_in_pencil(was: Desk, step: Step, now: Desk) -> Bool {
  if was.sketch is none or picks_game(step) or step is :answer | :ink_in { return true }
  identical(now.career, was.career) and identical(now.duels, was.duels)
}

// Inking puts the pencil down and plays the sketch, and neither counts as help nor forgives any.
pub spec fn inks_the_sketch(was: Desk, step: Step, now: Desk) -> Bool {
  if step != :ink_in { return true }
  if was.sketch is some(sketch) and not sketch.is_empty() {
    now.sketch is none
      and now.bout().had_help == was.bout().had_help
      and is_inked(was.bout().terms, was.bout().game(), sketch, now.bout().game())
      and stops_for_good_reason(was.bout().terms, was.bout().game(), sketch, now.bout().game())
  } else {
    identical(now, was)
  }
}

// Every move that was made is kept, and those that follow are the first of the sketch, in order.
// Any of an official's is the very move that he would have answered with, so `Opponent.reply`'s
// claims hold of it, and inking never makes him play worse than he does.
pub spec fn is_inked(terms: Terms, before: Game, sketch: [Line], after: Game) -> Bool {
  after.extends(before)
    and after.moves.size <= before.moves.size + sketch.size
    and every i in before.moves.size..after.moves.size {
      move = after.moves[i]
      move.line == sketch[i - before.moves.size]
        and (terms.is_human(move.before.turn)
          or terms.opponent.reply(before.book, move.before) == move.line)
    }
}

// Inking stops short only if the rules forbid the next move, or an official would make another.
pub spec fn stops_for_good_reason(terms: Terms, before: Game, sketch: [Line], after: Game) -> Bool {
  line = sketch.get(after.moves.size - before.moves.size) else return true
  not after.petition.can_use(after.book, line)
    or (terms.awaits_page(after) and terms.opponent.reply(after.book, after.petition) != line)
}
