// Plays notes, once the player has asked for sound.
import browser
import ./music { Note }

const middle_c = 261.63

pub var is_on = false

// A browser allows sound only after a click, so this is made when it's first turned on.
var audio: AudioContext? = none

pub fn toggle() {
  if @audio is none and window.supports("AudioContext") { @audio = AudioContext() }
  @is_on = not @is_on
}

fn frequency(pitch: Int) -> F64 { middle_c * (F64(pitch) / 12.0).exp2() }

pub fn play(note: Note) {
  context = @audio else return
  start = context.current_time + note.delay
  end = start + note.seconds
  tone = OscillatorNode(context, type: :triangle)
  tone.frequency.set_value_at_time(frequency(note.pitch), start)
  tone.frequency.exponential_ramp_to_value_at_time(frequency(note.pitch + note.bend), end)
  volume = GainNode(context)
  volume.gain.set_value_at_time(0.0, start)
  volume.gain.linear_ramp_to_value_at_time(note.volume, start + 0.01)
  volume.gain.exponential_ramp_to_value_at_time(0.001, end)
  tone.connect(volume)
  volume.connect(context.destination)
  tone.start(start)
  tone.stop(end)
}
