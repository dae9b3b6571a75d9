// The sounds of the office, all made from a few short tones.
import browser
import storage
import ./bout { Terms }
import ./game { Game }

live muted = storage.slot("muted", false)
pub live is_on = not @muted.value

// A browser allows sound only after a click or a key press, so this is made for the first move.
var audio: AudioContext? = none

pub fn toggle() { @muted.set(not @muted.value) }

pub fn play_last_move(terms: Terms, game: Game) {
  move = game.moves.last() else return
  match move.action {
    :forward(_) => tone(300.0, 0.1, slide: 1.5)
    :refer(_) => thump()
    :settle => tone(700.0, 0.12, slide: 0.5)
  }

  ending = game.ending() else return
  thump(delay: 0.8)
  if ending is :granted(winner) and terms.is_human(winner) {
    for i, pitch in [523.25, 659.25, 783.99, 1046.5] {
      tone(pitch, 0.9, delay: 0.95 + 0.11 * F64(i))
    }
  }
}

// A stamp coming down on a desk.
fn thump(delay: F64 = 0.0) { tone(170.0, 0.22, slide: 0.25, delay: delay, loudness: 0.5) }

// The pitch is multiplied by `slide` as the tone dies away. Times are in seconds.
fn tone(pitch: F64, length: F64, slide: F64 = 1.0, delay: F64 = 0.0, loudness: F64 = 0.1) {
  if not @is_on or not window.supports("AudioContext") { return }
  if @audio is none { @audio = AudioContext() }
  context = @audio else return
  start = context.current_time + delay

  wave = OscillatorNode(context, type: :triangle)
  wave.frequency.set_value_at_time(pitch, start)
  wave.frequency.exponential_ramp_to_value_at_time(pitch * slide, start + length)
  volume = GainNode(context)
  volume.gain.set_value_at_time(loudness, start)
  volume.gain.exponential_ramp_to_value_at_time(0.001, start + length)

  wave.connect(volume)
  volume.connect(context.destination)
  wave.start(start)
  wave.stop(start + length)
}
