// The page's state, and everything that changes it.
import ./career { Career }
import ./outlook { foresee }
import ./rulebook { Line }
import ./search

// The Secretary needs no time to think, but the player needs time to see what happened.
const deliberation = 1400ms

pub var career = Career {}

pub live game = @career.game()
pub live future = foresee(@game)

// The moves that the player may make now.
pub live choices = if @game.awaits(:clerk) { @game.choices() } else { [] }

var is_hinting = false
pub live hint = if @is_hinting { @future.moves.first()?.line } else { none }

// Every change to the career comes through here, to clear what belonged to the old position.
fn change(make_change: pure fn(edit Career)) {
  @is_hinting = false
  make_change(edit @career)
}

pub fn choose(line: Line) { change(it => it.play(:clerk, line)) }

pub fn start_again() { change(it => it.open(it.case)) }

pub fn rewind_to(number: Int) { change(it => it.rewind_to(number)) }

// Takes back the player's last move, along with any answer to it.
pub fn take_back() {
  last = @game.moves.last_where(move => move.official() == :clerk) else return
  rewind_to(last.number())
}

pub fn ask_for_hint() { @is_hinting = true }

task answer_as_secretary {
  run while @game.awaits(:secretary)

  await sleep(deliberation)
  line = search.best_line(@game.book, @game.petition) else return
  change(it => it.play(:secretary, line))
}
