// The page's state, and everything that changes it.
import storage
import ./career { Career }
import ./cases { Case }
import ./ministries { Official }
import ./outlook { foresee }
import ./rulebook { Line }
import ./search
import ./sounds

// The Secretary needs no time to think, but the player needs time to see what happened.
const deliberation = 1400ms

live saved = storage.slot("career", Career(), on.outside_change: clear_desk())

pub live career = @saved.value

// The game as it really stands, which is all that the Secretary sees.
pub live inked = @career.game()
pub live future = foresee(@inked)

// The moves that are being tried out in pencil, or none if the pencil is down.
var sketch: List<Line>? = none
pub live is_sketching = @sketch is not none

// The game as the page shows it.
pub live game = @inked.continued(@sketch else [])

// The moves that the player may make now.
pub live choices = if @is_sketching or @inked.awaits(:clerk) { @game.choices() } else { [] }

pub live can_take_back = @game.moves.size > if @is_sketching { @inked.moves.size } else { 0 }
pub live can_start_again = not @inked.moves.is_empty() or @career.had_help
pub live can_get_help = @inked.awaits(:clerk) and not @is_sketching

pub type Help = hint | plan

var help: Help? = none
pub live hint = if @help == :hint { @future.moves.first()?.line } else { none }
pub live is_reading_plan = @help == :plan

// The choice that the pointer or the focus is on.
var considered: Line? = none
pub live preview = @choices.first_where(move => move.line == @considered)

pub fn consider(line: Line?) { @considered = line }

// Clears what belonged to the position that has just been left.
fn clear_desk() {
  @help = none
  @considered = none
  @sketch = none
}

// If another tab has got there first, this change was meant for a game that's gone, and is dropped.
fn change(make_change: pure fn(edit Career)) {
  clear_desk()
  seen = copy @career
  @saved.change(it => if it == seen { make_change(edit it) })
}

// The case in hand carries on from where it was, unless it's over.
pub fn open(case: Case) {
  if case != @career.case or @inked.ending() is not none { change(it => it.open(case)) }
}

fn make_move(official: Official, line: Line) {
  change(it => it.play(official, line))
  sounds.play_last_move(@inked)
}

fn sketch_out(take lines: List<Line>) {
  clear_desk()
  @sketch = lines
}

pub fn toggle_pencil() {
  if @is_sketching { clear_desk() } else if @inked.awaits(:clerk) { sketch_out([]) }
}

pub fn choose(line: Line) {
  if @sketch is some(lines) { sketch_out(lines + [line]) } else { make_move(:clerk, line) }
}

pub fn start_again() { change(it => it.open(it.case)) }

pub fn rewind_to(number: Int) { change(it => it.rewind_to(number)) }

// Takes back the player's last move, along with any answer to it. In pencil, every move is the
// player's.
pub fn take_back() {
  if not @can_take_back { return }
  if @sketch is some(lines) { return sketch_out(lines[..lines.size - 1]) }
  last = @game.moves.last_where(move => move.official() == :clerk) else return
  rewind_to(last.number())
}

pub fn ask_for(wanted: Help) {
  if not @can_get_help { return }
  change(it => it.accept_help())
  if @career.had_help { @help = wanted }
}

pub fn reseal_plan() { @help = none }

task answer_as_secretary {
  run while @inked.awaits(:secretary)
  restart on @career

  await sleep(deliberation)
  line = search.best_line(@inked.book, @inked.petition) else return
  make_move(:secretary, line)
}
