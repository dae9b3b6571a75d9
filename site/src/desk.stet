// What each of the page's controls does. It's all plain values, so that it can be proved.
import ./bout { Bout, Terms, carries_on }
import ./career { Career, is_fair_career }
import ./cases { Case }
import ./duels { Duels, is_fair_duels }
import ./game { Game }
import ./rulebook { Line }

pub type Help = hint | plan

// The two games that are kept, of which the page shows one.
pub type Tray = case | duel

// `answer` is the opponent's move, and the rest are the player's controls.
pub type Step =
  | choose(Line)
  | take_back
  | toggle_pencil
  | ink_in
  | ask_for(Help)
  | reseal_plan
  | start_again
  | rewind_to(Int)
  | answer
  | open(Case)
  | start_duel(Terms)
  | switch_to(Tray)

// Whether this step picks a game to show. The others act on the one that's showing.
pub spec fn Step.picks_game(self) -> Bool { self is :open(_) | :start_duel(_) | :switch_to(_) }

// What the player has in front of them. Only the career and the duels are saved.
pub data Desk {
  career: Career,
  duels: Duels,
  // The moves that are being tried out in pencil, or none if the pencil is down.
  sketch: List<Line>? = none,
  // The help that's on show.
  help: Help? = none,
}

pub fn Desk.tray(self) -> Tray {
  if @duels.showing() is none { :case } else { :duel }
}

// The game that's showing, as it really stands.
pub fn Desk.bout(self) -> Bout { @duels.showing() else @career.in_hand }

pub fn Desk.after(self, step: Step) -> Desk {
  spec terms = @bout().terms
  spec was = @bout().game()
  spec now = result.bout().game()
  claim is_fair_career(@career, result.career) and is_fair_duels(@duels, result.duels)

  // Nothing done in a duel changes the case in hand, its help or any award.
  claim if result.tray() == :duel or step is :switch_to(_) { identical(result.career, @career) }

  // Nor does a case, or switching, change the duel or the record.
  claim if result.tray() == :case or step is :switch_to(_) {
    result.duels.in_hand == @duels.in_hand and identical(result.duels.record, @duels.record)
  }

  // Each way of picking a game shows that one, and nothing else changes which is showing.
  claim match step {
    :open(case) => result.tray() == :case and result.career.case() == case
    :start_duel(chosen) => result.duels.showing() == Bout { terms: chosen }
    :switch_to(tray) => result.tray() == if @duels.in_hand is none { :case } else { tray }
    else => result.tray() == @tray() and result.bout().terms == terms
  }

  // Neither a sketch nor the help that's on show follows the player to another game.
  claim if result.tray() != @tray() or step is :start_duel(_) {
    result.sketch is none and result.help is none
  }

  // In pencil, nothing that the player does is saved, short of inking it in or picking another
  // game.
  claim if @sketch is not none and not step.picks_game() and step is not :answer | :ink_in {
    identical(result.career, @career) and identical(result.duels, @duels)
  }

  // A real move is only lost when the player asks for that, with the pencil down or in a dialog.
  claim match step {
    :take_back | :rewind_to(_) | :start_again => @sketch is none or now.extends(was)
    :open(case) if case == @career.case() and @career.in_hand.game().ending() is none =>
      identical(result.career, @career)
    :open(_) => result.career.in_hand.lines.is_empty() and not result.career.in_hand.had_help
    :start_duel(_) | :switch_to(_) => true
    else => now.extends(was)
  }

  // Going back keeps just the moves before the one that's named.
  claim if step is :rewind_to(number) and @sketch is none and 1 <= number <= was.moves.size {
    now.moves == was.moves[..number - 1]
  }

  // Taking back drops one move of the player's, and any answer to it. It never undoes his opening.
  claim if step == :take_back and @sketch is none {
    if was.moves.size < terms.first_move() {
      now == was
    } else {
      was.extends(now)
        and terms.is_human(now.petition.turn)
        and 1 <= was.moves.size - now.moves.size <= if terms.opponent == :friend { 1 } else { 2 }
    }
  }

  // With the pencil down, starting again always begins a run with no moves and no help.
  claim if step == :start_again and @sketch is none {
    result.bout().lines.is_empty()
      and not result.bout().had_help
      and result.help is none
      and result.sketch is none
  }

  // Help that's on show is always on the record, and friends get none.
  claim if @help is none or @bout().had_help { result.help is none or result.bout().had_help }
  claim if @help is none and terms.opponent == :friend { result.help is none }

  // Nothing else counts as help, so the pencil is free.
  claim if result.bout().had_help and not @bout().had_help and result.tray() == @tray() {
    result.help is not none or now.moves.size < was.moves.size
  }

  // Help is only forgiven by starting again, or by taking back every move of the player's.
  claim if @bout().had_help and not result.bout().had_help and not step.picks_game() {
    @sketch is none
      and (step == :start_again or now.moves.size < min(was.moves.size, terms.first_move()))
  }

  // With the pencil down, a choice that the rules allow is really made.
  claim if step is :choose(line) and @sketch is none and terms.awaits_human(was) {
    if was.petition.can_use(was.book, line) { result.bout().lines == was.lines() + [line] }
  }

  // An official answers with one move of his own choosing, and nobody else moves for him. Nor does
  // the page ever move for a person.
  claim if step == :answer and terms.awaits_page(was) {
    now.moves.size == was.moves.size + 1
      and terms.opponent.would_play(was.book, was.petition, now.moves[was.moves.size].line)
  }

  claim if now.moves.size > was.moves.size and result.tray() == @tray() and step != :ink_in {
    if terms.is_human(was.petition.turn) {
      @sketch is none and step == Step.choose(now.moves[was.moves.size].line)
    } else {
      step == :answer
    }
  }

  // Inking puts the pencil down and plays the sketch, and neither counts as help nor forgives any.
  claim if step == :ink_in {
    if @sketch is some(lines) and not lines.is_empty() {
      result.sketch is none
        and result.bout().had_help == @bout().had_help
        and is_inked(terms, was, lines, now)
        and (now.moves.size == was.moves.size + lines.size
          or is_out_of_the_question(terms, now, lines[now.moves.size - was.moves.size]))
    } else {
      identical(result, self)
    }
  }

  // Whatever is penciled, inking never makes an official play worse than he does.
  claim if step == :ink_in {
    every i in was.moves.size..now.moves.size {
      move = now.moves[i]
      terms.is_human(move.before.turn)
        or terms.opponent.would_play(was.book, move.before, move.line)
    }
  }

  // In pencil, every move is the player's.
  bare = Desk { career: @career, duels: @duels }
  match (@sketch, step) {
    (some(lines), :choose(line)) => Desk { ..bare, sketch: lines + [line] }
    (some(lines), :take_back) => Desk { ..bare, sketch: lines[..max(lines.size - 1, 0)] }
    (some(_), :start_again) => Desk { ..bare, sketch: [] }
    (some(_), :toggle_pencil) => bare
    (some(lines), :ink_in) if not lines.is_empty() => {
      var inked = copy bare
      inked.keep(with_inked(@bout(), lines))
      inked
    }
    (some(_), :ink_in | :ask_for(_) | :reseal_plan | :rewind_to(_)) => self
    (none, _) | (_, :answer | :open(_) | :start_duel(_) | :switch_to(_)) =>
      in_ink(bare, step) else self
  }
}

// Every move that was made is kept, and those that follow are the first of the sketch, in order.
// Any of an official's is the very move that he would have answered with.
spec fn is_inked(terms: Terms, was: Game, sketch: [Line], now: Game) -> Bool {
  now.extends(was)
    and now.moves.size <= was.moves.size + sketch.size
    and every i in was.moves.size..now.moves.size {
      move = now.moves[i]
      move.line == sketch[i - was.moves.size]
        and (terms.is_human(move.before.turn)
          or terms.opponent.reply(was.book, move.before) == move.line)
    }
}

// The only reasons to stop inking: the rules forbid this move, or an official would make another.
spec fn is_out_of_the_question(terms: Terms, game: Game, line: Line) -> Bool {
  not game.petition.can_use(game.book, line)
    or (terms.awaits_page(game) and terms.opponent.reply(game.book, game.petition) != line)
}

// This is given a desk without its sketch, so it can't mistake that for the real game. It returns
// none if the step doesn't apply.
fn in_ink(take desk: Desk, step: Step) -> Desk? {
  bout = desk.bout()
  (terms, game) = (bout.terms, bout.game())
  turn = game.petition.turn
  match step {
    :choose(_) | :toggle_pencil | :ask_for(_) if not terms.awaits_human(game) => return none
    :choose(line) => desk.keep(bout.after_move(turn, line))
    :answer if not terms.awaits_page(game) => return none
    :answer => desk.keep(bout.after_move(turn, try terms.opponent.reply(game.book, game.petition)))
    // Any answer to the player's last move goes with it.
    :take_back => desk.keep(bout.rewound_to((try terms.last_human_move(game)).number()))
    :rewind_to(number) => desk.keep(bout.rewound_to(number))
    :start_again => desk.keep(Bout { terms })
    :toggle_pencil => desk.sketch = []
    :ink_in => return none
    :ask_for(_) if terms.opponent == :friend => return none
    :ask_for(help) => {
      desk.keep(bout.with_help())
      desk.help = help
    }
    :reseal_plan => {}
    // The case in hand carries on from where it was, unless it's over.
    :open(case) if case == desk.career.case() and desk.career.in_hand.game().ending() is none => {
      if desk.tray() == :case { return none }
      desk.duels.show(false)
    }
    :open(case) => {
      desk.career.open(case)
      desk.duels.show(false)
    }
    :start_duel(chosen) => desk.duels.start(chosen)
    :switch_to(tray) if tray == desk.tray() => return none
    :switch_to(tray) => desk.duels.show(tray == :duel)
  }

  desk
}

// Plays a sketch for real, as far as the first move that an official wouldn't make. Otherwise the
// player could pencil a blunder for him, and be rewarded for the win.
fn with_inked(start: Bout, sketch: [Line]) -> Bout {
  spec was = start.game()
  spec now = result.game()
  claim result.terms == start.terms and result.had_help == start.had_help
  claim is_inked(start.terms, was, sketch, now)
  claim now.moves.size == was.moves.size + sketch.size
    or is_out_of_the_question(start.terms, now, sketch[now.moves.size - was.moves.size])

  var bout = copy start
  for done, line in sketch {
    invariant bout.terms == start.terms and bout.had_help == start.had_help
    invariant bout.game().moves.size == was.moves.size + done
    invariant is_inked(start.terms, was, sketch, bout.game())

    game = bout.game()
    if not bout.terms.allows(game.book, game.petition, line) { break }
    bout = bout.after_move(game.petition.turn, line)
  }

  bout
}

// Puts the game that's showing back in its tray, which rewards a win.
fn Desk.keep(edit self, bout: Bout) {
  proved require carries_on(@bout(), bout)
  claim @bout() == bout and @tray() == old @tray() and @sketch == old @sketch and @help == old @help
  claim is_fair_career(old @career, @career) and is_fair_duels(old @duels, @duels)
  claim if @tray() == :case {
    identical(@duels, old @duels)
  } else {
    identical(@career, old @career)
  }

  claim if bout == old @bout() { identical(self, old self) }

  if @tray() == :case { @career.keep(bout) } else { @duels.keep(bout) }
}

// Until it's inked in, what has been penciled makes no difference to anything but the sketch. So
// two desks that differ only in their sketches stay that way, through any other steps at all.
pub proof fn penciled_moves_decide_nothing(a: Desk, b: Desk, step: Step) {
  require differ_only_in_sketch(a, b) and (step != :ink_in or a.sketch is none)
  claim differ_only_in_sketch(a.after(step), b.after(step))
}

spec fn differ_only_in_sketch(a: Desk, b: Desk) -> Bool {
  identical(a.career, b.career)
    and identical(a.duels, b.duels)
    and a.help == b.help
    and (a.sketch is none) == (b.sketch is none)
}
