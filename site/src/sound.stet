// The knock of wood, the thump of the sky and the chime of a point, all made on the spot.
import browser
import storage
import tasks

live muted = storage.slot("muted", false)
pub live is_muted = @muted.value

// A browser allows sound only after a click or a key press, so this is made for the first note.
var audio: AudioContext? = none

pub fn toggle() { @muted.set(not @is_muted) }

// A taller tower knocks at a higher pitch.
pub fn knock(height: Int) { wood(240.0 + 32.0 * F64(height), delay: 0.42) }

pub fn thump() {
  tone(130.0, falls_to: 42.0, seconds: 0.7, volume: 0.6)
  wood(180.0)
}

pub fn chime() {
  for step, pitch in [523.25, 659.25, 783.99, 1046.5] {
    tone(pitch, falls_to: pitch, seconds: 0.6, volume: 0.13, delay: 0.09 * F64(step))
  }
}

pub fn clatter() {
  for step, pitch in [380.0, 290.0, 340.0, 250.0] { wood(pitch, delay: 0.5 + 0.06 * F64(step)) }
}

fn wood(pitch: F64, delay: F64 = 0.0) {
  tone(pitch, falls_to: pitch * 0.7, seconds: 0.12, volume: 0.3, delay: delay)
}

// Any use of the browser's audio may throw, which is a panic. Only the note is lost by that.
action tone(pitch: F64, falls_to: F64, seconds: F64, volume: F64, delay: F64 = 0.0) {
  overlap if running

  if @is_muted { return }

  // These are kept apart, or a note's panic would undo the start, and each note would start again.
  await tasks.isolated(() => start_audio()) catch _ { return }
  await tasks.isolated(() => play(pitch, falls_to, seconds, volume, delay)) catch _ {}
}

fn start_audio() {
  if @audio is not none or not window.navigator.user_activation.has_been_active { return }
  if window.supports("AudioContext") { @audio = AudioContext() }
}

fn play(pitch: F64, falls_to: F64, seconds: F64, volume: F64, delay: F64) {
  context = @audio else return
  start = context.current_time + delay

  oscillator = OscillatorNode(context, type: :triangle)
  oscillator.frequency.set_value_at_time(pitch, start)
  oscillator.frequency.exponential_ramp_to_value_at_time(falls_to, start + seconds)
  envelope = GainNode(context)
  envelope.gain.set_value_at_time(volume, start)
  envelope.gain.exponential_ramp_to_value_at_time(0.001, start + seconds)

  oscillator.connect(envelope)
  envelope.connect(context.destination)
  oscillator.start(start)
  oscillator.stop(start + seconds)
}
