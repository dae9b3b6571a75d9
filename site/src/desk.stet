// What each of the page's controls does. It's all plain values, so that it can be proved. What
// the claims say is spelled out in promises.stet.
import ./bout { Bout, Terms, carries_on }
import ./career { Career, is_fair_career }
import ./cases { Case }
import ./duels { Duels, is_fair_duels }
import ./game { replay_restores }
import ./promises
import ./rulebook { Line }

pub type Help = hint | plan

// The two games that are kept, of which the page shows one.
pub type Tray = case | duel

// `answer` is the opponent's move, and the rest are the player's controls.
pub type Step =
  | choose(Line)
  | take_back
  | toggle_pencil
  | ink_in
  | ask_for(Help)
  | reseal_plan
  | start_again
  | rewind_to(Int)
  | answer
  | open(Case)
  | start_duel(Terms)
  | switch_to(Tray)

// What the player has in front of them. Only the career and the duels are saved.
pub data Desk {
  career: Career,
  duels: Duels,
  // The moves that are being tried out in pencil, or none if the pencil is down.
  sketch: List<Line>? = none,
  // The help that's on show.
  help: Help? = none,
}

pub fn Desk.tray(self) -> Tray {
  if @duels.showing() is none { :case } else { :duel }
}

// The game that's showing, as it really stands.
pub fn Desk.bout(self) -> Bout { @duels.showing() else @career.in_hand }

pub fn Desk.after(self, step: Step) -> Desk {
  // The awards and the record
  claim is_fair_career(@career, result.career) and is_fair_duels(@duels, result.duels)

  // The two games
  claim promises.keeps_games_apart(self, step, result)
  claim promises.shows_picked_game(self, step, result)

  // Making and losing moves
  claim promises.makes_chosen_move(self, step, result)
  claim promises.makes_no_other_move(self, step, result)
  claim promises.loses_moves_only_on_request(self, step, result)
  claim promises.goes_back_as_asked(self, step, result)

  // Help
  claim promises.counts_help_shown(self, result)
  claim promises.counts_no_other_help(self, result)
  claim promises.forgives_help_only_in_new_run(self, step, result)
  claim promises.starts_again_unhelped(self, step, result)

  // The pencil
  claim promises.saves_nothing_in_pencil(self, step, result)
  claim promises.inks_the_sketch(self, step, result)

  // A step that applies puts away the sketch and the help that's on show, unless it sets them
  // again. So each starts from a desk that has only what's saved.
  var cleared = Desk { career: @career, duels: @duels }
  match (@sketch, step) {
    // In pencil the player moves for both sides, and only the sketch changes.
    (some(lines), :choose(line)) => cleared.sketch = lines + [line]
    (some(lines), :take_back) => cleared.sketch = lines[..max(lines.size - 1, 0)]
    (some(_), :start_again) => cleared.sketch = []
    (some(_), :toggle_pencil) => {}
    (some(lines), :ink_in) if not lines.is_empty() => cleared.keep(with_inked(@bout(), lines))
    (some(_), :ink_in | :ask_for(_) | :reseal_plan | :rewind_to(_)) => return self
    (none, _) | (_, :answer | :open(_) | :start_duel(_) | :switch_to(_)) =>
      return with_pencil_down(cleared, step) else self
  }

  cleared
}

// What a step does with the pencil down, or none if it doesn't apply. This is given a desk without
// its sketch, so it can't mistake that for the real game.
fn with_pencil_down(take desk: Desk, step: Step) -> Desk? {
  bout = desk.bout()
  (terms, game) = (bout.terms, bout.game())
  turn = game.petition.turn
  match step {
    :choose(_) | :toggle_pencil | :ask_for(_) if not terms.awaits_human(game) => return none
    :choose(line) => desk.keep(bout.after_move(turn, line))
    :answer if not terms.awaits_page(game) => return none
    :answer => desk.keep(bout.after_move(turn, try terms.opponent.reply(game.book, game.petition)))
    // Any answer to the player's last move goes with it.
    :take_back => desk.keep(bout.rewound_to((try terms.last_human_move(game)).number()))
    :rewind_to(number) => desk.keep(bout.rewound_to(number))
    :start_again => desk.keep(Bout { terms })
    :toggle_pencil => desk.sketch = []
    :ink_in => return none
    :ask_for(_) if terms.opponent == :friend => return none
    :ask_for(help) => {
      desk.keep(bout.with_help())
      desk.help = help
    }
    :reseal_plan => {}
    // The case in hand carries on from where it was, unless it's over.
    :open(case) if case == desk.career.case() and desk.career.in_hand.game().ending() is none => {
      if desk.tray() == :case { return none }
      desk.duels.show(false)
    }
    :open(case) => {
      desk.career.open(case)
      desk.duels.show(false)
    }
    :start_duel(chosen) => desk.duels.start(chosen)
    :switch_to(tray) if tray == desk.tray() => return none
    :switch_to(tray) => desk.duels.show(tray == :duel)
  }

  desk
}

// Plays a sketch for real, as far as the first move that an official wouldn't make. Otherwise the
// player could pencil a blunder for him, and be rewarded for the win.
fn with_inked(start: Bout, sketch: [Line]) -> Bout {
  spec was = start.game()
  spec now = result.game()
  claim result.terms == start.terms and result.had_help == start.had_help
  claim promises.is_inked(start.terms, was, sketch, now)
  claim promises.stops_for_good_reason(start.terms, was, sketch, now)

  var game = start.game()
  made = game.moves.size
  for done, line in sketch {
    invariant game.moves.size == was.moves.size + done
    invariant promises.is_inked(start.terms, was, sketch, game)

    if not start.terms.allows(game.book, game.petition, line) { break }
    _ = game.play(line)
  }

  if game.moves.size == made { return start }
  lines = game.lines()
  proof replay_restores(game, lines)
  Bout { ..start, lines }
}

// Puts the game that's showing back in its tray, which rewards a win.
fn Desk.keep(edit self, bout: Bout) {
  proved require carries_on(@bout(), bout)
  claim @bout() == bout and @tray() == old @tray() and @sketch == old @sketch and @help == old @help
  claim is_fair_career(old @career, @career) and is_fair_duels(old @duels, @duels)
  claim if @tray() == :case {
    identical(@duels, old @duels)
  } else {
    identical(@career, old @career)
  }

  claim if bout == old @bout() { identical(self, old self) }

  if @tray() == :case { @career.keep(bout) } else { @duels.keep(bout) }
}

// Until it's inked in, what has been penciled makes no difference to anything but the sketch. So
// two desks that differ only in their sketches stay that way, through any other steps at all.
pub proof fn penciled_moves_decide_nothing(a: Desk, b: Desk, step: Step) {
  require differ_only_in_sketch(a, b) and (step != :ink_in or a.sketch is none)
  claim differ_only_in_sketch(a.after(step), b.after(step))
}

spec fn differ_only_in_sketch(a: Desk, b: Desk) -> Bool {
  identical(a.career, b.career)
    and identical(a.duels, b.duels)
    and a.help == b.help
    and (a.sketch is none) == (b.sketch is none)
}
