// The state of the table: the game that's showing, the pencil and the help. Every control goes
// through `act`.
import ./cues { cues_for }
import ./damage
import ./desk { Desk, Help, Step }
import ./outlook { Prospect, foresee }
import ./rulebook { Line }
import ./saves
import ./sounds

// The opponent needs no time to think, but the player needs time to see what happened.
const deliberation = 1400ms

live saved_desk = Desk { career: saves.career, duels: saves.duels }
pub live tray = @saved_desk.tray()
pub live bout = @saved_desk.bout()
pub live terms = @bout.terms

// The game as it really stands, which is all that the opponent sees.
pub live inked = @bout.game()
pub live awaits_human = @terms.awaits_human(@inked)
pub live awaits_page = @terms.awaits_page(@inked)
pub live future = foresee(@inked)

// He gives nothing away before the first move.
pub live prospect: Prospect = if @inked.moves.is_empty() {
  :unclear
} else {
  outlook.prospect(@terms, @inked)
}

// The moves that are being tried out in pencil, or none if the pencil is down.
var sketch: List<Line>? = none
pub live is_sketching = @sketch is not none

// The game as the page shows it.
pub live game = @inked.continued(@sketch else [])

// Whether inking has stopped short of the sketch's end. The page says so until the player goes on.
pub var shows_inking_note = false

// The moves that the player may make now.
pub live choices = if @is_sketching or @awaits_human { @game.choices() } else { [] }

pub live can_take_back = if @is_sketching {
  @game.moves.size > @inked.moves.size
} else {
  @terms.last_human_move(@inked) is not none
}

pub live can_ink_in = @is_sketching and @can_take_back
pub live can_start_again = @can_take_back or (@bout.had_help and not @is_sketching)
pub live can_get_help = @awaits_human and not @is_sketching

var help: Help? = none
pub live hint = if @help == :hint { @future.moves.first()?.line } else { none }
pub live is_hint_hopeless = @help == :hint and @future.ending != :granted(@inked.petition.turn)
pub live is_reading_plan = @help == :plan

// Another tab can change what's saved too, which no proof follows.
tested claim if @help is not none { @bout.had_help }
tested claim if @is_sketching { @awaits_human and @help is none }

// The choice that the pointer or the focus is on.
var considered: Line? = none
pub live preview = @choices.first_where(move => move.line == @considered)

pub fn consider(line: Line?) { @considered = line }

// Clears what belonged to the position that has just been left.
pub fn clear_desk() {
  @help = none
  @considered = none
  @sketch = none
  @shows_inking_note = false
}

pub fn act(step: Step) {
  seen = Desk { career: saves.career, duels: saves.duels, sketch: @sketch, help: @help }
  next = seen.after(step)
  if next == seen { return }

  cues = cues_for(seen, step, next, @shows_inking_note)

  // What's out of date goes before saving, since that may find fresh damage to tell of.
  if cues.dismisses_notice { damage.dismiss_notice() }
  clear_desk()

  // If another tab got there first, the page now shows that tab's game, and the step's sketch, help
  // and cues don't belong to it.
  if not saves.save_changes(seen, next) { return }

  @sketch = next.sketch
  @help = next.help
  @shows_inking_note = cues.shows_inking_note
  if cues.sounds_last_move { sounds.play_last_move(@terms, @inked) }
}

task answer_as_opponent {
  run while @awaits_page
  restart on saves.career, saves.duels

  await sleep(deliberation)
  act(:answer)
}
