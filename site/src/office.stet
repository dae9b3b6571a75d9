// The page's state, and everything that changes it.
import storage
import ./career { Career }
import ./cases { Case }
import ./outlook { foresee }
import ./rulebook { Line }
import ./search

// The Secretary needs no time to think, but the player needs time to see what happened.
const deliberation = 1400ms

live saved = storage.slot("career", Career {}, on.outside_change: clear_desk())

pub live career = @saved.value
pub live game = @career.game()
pub live future = foresee(@game)

// The moves that the player may make now.
pub live choices = if @game.awaits(:clerk) { @game.choices() } else { [] }

var is_hinting = false
pub live hint = if @is_hinting { @future.moves.first()?.line } else { none }

// The choice that the pointer or the focus is on.
var considered: Line? = none
pub live preview = @choices.first_where(move => move.line == @considered)

pub fn consider(line: Line?) { @considered = line }

// Clears what belonged to the position that has just been left.
fn clear_desk() {
  @is_hinting = false
  @considered = none
}

// If another tab has got there first, this change was meant for a game that's gone, and is dropped.
fn change(make_change: pure fn(edit Career)) {
  clear_desk()
  seen = copy @career
  @saved.change(it => if it == seen { make_change(edit it) })
}

// The case in hand carries on from where it was, unless it's over.
pub fn open(case: Case) {
  if case != @career.case or @game.ending() is not none { change(it => it.open(case)) }
}

pub fn choose(line: Line) { change(it => it.play(:clerk, line)) }

pub fn start_again() { change(it => it.open(it.case)) }

pub fn rewind_to(number: Int) { change(it => it.rewind_to(number)) }

// Takes back the player's last move, along with any answer to it.
pub fn take_back() {
  last = @game.moves.last_where(move => move.official() == :clerk) else return
  rewind_to(last.number())
}

pub fn accept_help() { change(it => it.had_help = true) }

pub fn ask_for_hint() {
  accept_help()
  @is_hinting = true
}

task answer_as_secretary {
  run while @game.awaits(:secretary)
  restart on @career

  await sleep(deliberation)
  line = search.best_line(@game.book, @game.petition) else return
  change(it => it.play(:secretary, line))
}
