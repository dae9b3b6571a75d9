// The page's state, and everything that changes it.
import storage
import ./career { Career, loses_awards, read_career }
import ./desk { Desk, Help, Step }
import ./duels { Duels, loses_record, read_duels }
import ./outlook { Prospect, foresee }
import ./rulebook { Line }
import ./sounds

// The opponent needs no time to think, but the player needs time to see what happened.
const deliberation = 1400ms

live saved =
  storage.slot("career", Career(), from_text: read_career, on.outside_change: receive_career())

live saved_duels =
  storage.slot("duels", Duels(), from_text: read_duels, on.outside_change: receive_duels())

pub live career = @saved.value
pub live duels = @saved_duels.value

// What has started afresh from a damaged save. The page says so until that's dismissed or the
// player moves, even if the save has been replaced by then.
pub var are_awards_lost = false
pub var is_record_lost = false

pub fn dismiss_notice() {
  @are_awards_lost = false
  @is_record_lost = false
}

// These run whenever the page takes a save that it didn't write. A slot that already has a value
// keeps it in place of text that it can't read, and then nothing is lost.
fn receive_career() {
  clear_desk()
  text = Storage.get(:local, "career") else return
  if @career.awards.is_empty() and loses_awards(text) { @are_awards_lost = true }
}

fn receive_duels() {
  clear_desk()
  text = Storage.get(:local, "duels") else return
  if @duels.record.is_empty() and loses_record(text) { @is_record_lost = true }
}

task receive_first_saves {
  receive_career()
  receive_duels()
}

live bare_desk = Desk { career: @career, duels: @duels }
pub live tray = @bare_desk.tray()
pub live bout = @bare_desk.bout()
pub live terms = @bout.terms

// The game as it really stands, which is all that the opponent sees.
pub live inked = @bout.game()
pub live awaits_human = @terms.awaits_human(@inked)
pub live awaits_page = @terms.awaits_page(@inked)
pub live future = foresee(@inked)

// He gives nothing away before the first move.
pub live prospect: Prospect = if @inked.moves.is_empty() {
  :unclear
} else {
  outlook.prospect(@terms, @inked)
}

// The moves that are being tried out in pencil, or none if the pencil is down.
var sketch: List<Line>? = none
pub live is_sketching = @sketch is not none

// The game as the page shows it.
pub live game = @inked.continued(@sketch else [])

// Whether inking has stopped short of the sketch's end. The page says so until the player goes on.
pub var is_ink_cut_short = false

// The moves that the player may make now.
pub live choices = if @is_sketching or @awaits_human { @game.choices() } else { [] }

pub live can_take_back = if @is_sketching {
  @game.moves.size > @inked.moves.size
} else {
  @terms.last_human_move(@inked) is not none
}

pub live can_ink_in = @is_sketching and @can_take_back
pub live can_start_again = @can_take_back or (@bout.had_help and not @is_sketching)
pub live can_get_help = @awaits_human and not @is_sketching

var help: Help? = none
pub live hint = if @help == :hint { @future.moves.first()?.line } else { none }
pub live is_hint_hopeless = @help == :hint and @future.ending != :granted(@inked.petition.turn)
pub live is_reading_plan = @help == :plan

// Another tab can change what's saved too, which no proof follows.
tested claim if @help is not none { @bout.had_help }
tested claim if @is_sketching { @awaits_human and @help is none }

// The choice that the pointer or the focus is on.
var considered: Line? = none
pub live preview = @choices.first_where(move => move.line == @considered)

pub fn consider(line: Line?) { @considered = line }

// Clears what belonged to the position that has just been left.
fn clear_desk() {
  @help = none
  @considered = none
  @sketch = none
  @is_ink_cut_short = false
}

pub fn act(step: Step) {
  seen = Desk { career: @career, duels: @duels, sketch: @sketch, help: @help }
  next = seen.after(step)
  if next == seen { return }

  is_cut_short = match step {
    :ink_in => next.bout().game().moves.size < @game.moves.size
    :answer => @is_ink_cut_short
    else => false
  }

  // This comes before saving, which may find fresh damage.
  if step is :choose(_) | :ink_in and next.sketch is none { dismiss_notice() }
  clear_desk()
  if next.career != seen.career { save_career(seen.career, next.career) }
  if next.duels != seen.duels { save_duels(seen.duels, next.duels) }
  if @career != next.career or @duels != next.duels { return }
  @sketch = next.sketch
  @help = next.help
  @is_ink_cut_short = is_cut_short
  if step is :choose(_) | :answer | :ink_in and not @is_sketching {
    sounds.play_last_move(@terms, @inked)
  }
}

// If another tab has got there first, this change was meant for a game that's gone, and is dropped.
fn save_career(was: Career, now: Career) {
  @saved.change(it => if it == was { it = copy now })
}

fn save_duels(was: Duels, now: Duels) {
  @saved_duels.change(it => if it == was { it = copy now })
}

task answer_as_opponent {
  run while @awaits_page
  restart on @career, @duels

  await sleep(deliberation)
  act(:answer)
}
