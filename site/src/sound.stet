// A few soft notes for each move. They're made on the spot, so there's nothing to download.
import browser
import storage
import ./rules/progress { Move }

live muting = storage.slot("moss-muted", false, shows_notice: false)
pub live is_muted = @muting.value

// A browser allows sound only after a click or a key press, so this is made for the first note.
var audio: AudioContext? = none

pub fn toggle() { @muting.set(not @is_muted) }

pub fn play(move: Move) {
  if @is_muted { return }
  if @audio is none and window.supports("AudioContext") { @audio = AudioContext() }
  context = @audio else return
  match move {
    :wake => {
      drip(context, 700.0)
      for i, pitch in [392.0, 493.9, 587.3, 784.0, 987.8] {
        chime(context, pitch, 0.7 + 0.16 * F64(i))
      }
    }
    :sleep => drip(context, 320.0)
    :go_on => chime(context, 293.7, 0.0)
  }
}

// A drip is a note that bends sharply upward. It sounds as the drop in the picture lands.
fn drip(context: AudioContext, pitch: F64) {
  at = context.current_time + 0.45
  tone = note(context, pitch, at, 0.25)
  tone.frequency.set_value_at_time(pitch, at)
  tone.frequency.exponential_ramp_to_value_at_time(pitch * 2.2, at + 0.09)
}

fn chime(context: AudioContext, pitch: F64, delay: F64) {
  _ = note(context, pitch, context.current_time + delay, 2.2)
}

fn note(context: AudioContext, pitch: F64, at: F64, seconds: F64) -> OscillatorNode {
  tone = OscillatorNode(context, frequency: pitch, type: :sine)
  volume = GainNode(context)
  volume.gain.set_value_at_time(0.0001, at)
  volume.gain.exponential_ramp_to_value_at_time(0.08, at + 0.015)
  volume.gain.exponential_ramp_to_value_at_time(0.0001, at + seconds)
  tone.connect(volume)
  volume.connect(context.destination)
  tone.start(at)
  tone.stop(at + seconds)
  tone
}
