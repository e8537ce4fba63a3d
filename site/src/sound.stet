// Plays notes through the browser's Web Audio.
import browser
import storage
import ./tune { Note }

live setting = storage.slot("left-a-bit.sound", true)

pub live is_on = @setting.value

// A browser allows sound only after a click or a key press, so this is made for the first note.
var audio: AudioContext? = none

pub fn toggle() { @setting.set(not @is_on) }

pub fn play(notes: [Note]) {
  if not @is_on { return }
  if @audio is none and window.supports("AudioContext") { @audio = AudioContext() }
  context = @audio else return
  for note in notes { schedule(context, note) }
}

fn schedule(context: AudioContext, note: Note) {
  start = context.current_time + note.start
  (tone, brightness) = match note.timbre {
    :voice => (OscillatorNode(context, frequency: note.pitch, type: :sawtooth), 1100.0)
    :ratchet => (OscillatorNode(context, frequency: note.pitch, type: :square), 4000.0)
    :bell => (OscillatorNode(context, frequency: note.pitch, type: :triangle), 4000.0)
  }

  filter = BiquadFilterNode(context, frequency: brightness, type: :lowpass)
  volume = GainNode(context, gain: 0.0)
  volume.gain.set_value_at_time(0.0, start)
  volume.gain.linear_ramp_to_value_at_time(note.volume, start + 0.01)
  volume.gain.exponential_ramp_to_value_at_time(0.002, start + note.length)
  tone.connect(filter)
  filter.connect(volume)
  volume.connect(context.destination)
  tone.start(start)
  tone.stop(start + note.length)
}
