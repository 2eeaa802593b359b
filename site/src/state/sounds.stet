// Soft notes for each undo, which swell and stop short as if they were played backward.
import browser
import storage
import ../rules/animals { Species, is_den }
import ../rules/scene { Move }

live preference = storage.slot("sound", true)
pub live is_on = @preference.value

// A browser allows sound only after a click or a key press, so this is made by the first undo.
var audio: AudioContext? = none

const seconds_per_note = 0.22

table keynote(species: Species) -> F64 {
  :fox   => 293.66
  :stoat => 392.0
  :hare  => 440.0
}

pub fn toggle() { @preference.set(not @is_on) }

pub fn wake() {
  if @audio is none and window.supports("AudioContext") { @audio = AudioContext() }
}

// The tune falls by a note for each stride, and rises for a hare that's back or an animal that's
// home. Its notes are in semitones above the keynote.
fn tune(move: Move) -> List<Int> {
  if move.victim is not none { return [0, 7, 12, 14] }
  strides = [0, 2, 7][..move.prints.size].reversed()
  if is_den(move.from) { strides + [12] } else { strides }
}

pub fn play_undo(move: Move) {
  if not @is_on { return }
  context = @audio else return
  for i, semitones in tune(move) {
    frequency = keynote(move.animal.species) * (2.0).pow(F64(semitones) / 12.0)
    swell(context, frequency, context.current_time + seconds_per_note * F64(i))
  }
}

fn swell(context: AudioContext, frequency: F64, start: F64) {
  tone = OscillatorNode(context, frequency: frequency, type: :sine)
  volume = GainNode(context)
  end = start + seconds_per_note + 0.25
  volume.gain.set_value_at_time(0.001, start)
  volume.gain.exponential_ramp_to_value_at_time(0.07, start + seconds_per_note)
  volume.gain.exponential_ramp_to_value_at_time(0.0001, end)
  tone.connect(volume)
  volume.connect(context.destination)
  tone.start(start)
  tone.stop(end)
}
