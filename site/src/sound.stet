// Plays notes through the browser's Web Audio.
import browser
import storage
import ./tune { Note }

live setting = storage.slot("left-a-bit.sound", true)

pub live is_on = @setting.value

// A browser allows sound only after a click or a key press, so this is made for the first note.
var audio: AudioContext? = none

pub fn toggle() { @setting.set(not @is_on) }

// The browser may refuse any call. Each has a `catch`, since a panic would undo the player's shout.
pub fn play(notes: [Note]) {
  if not @is_on { return }
  if @audio is none and window.supports("AudioContext") {
    @audio = AudioContext() catch _ { return }
  }

  context = @audio else return
  for note in notes { schedule(context, note) }
}

fn schedule(context: AudioContext, note: Note) {
  start = context.current_time + note.start
  (wave, brightness): (OscillatorType, F64) = match note.timbre {
    :voice => (:sawtooth, 1100.0)
    :ratchet => (:square, 4000.0)
    :bell => (:triangle, 4000.0)
  }

  tone = OscillatorNode(context, frequency: note.pitch, type: wave) catch _ { return }
  filter = BiquadFilterNode(context, frequency: brightness, type: :lowpass) catch _ { return }
  volume = GainNode(context, gain: 0.0) catch _ { return }
  volume.gain.set_value_at_time(0.0, start) catch _ { return }
  volume.gain.linear_ramp_to_value_at_time(note.volume, start + 0.01) catch _ { return }
  volume.gain.exponential_ramp_to_value_at_time(0.002, start + note.length) catch _ { return }
  tone.start(start) catch _ { return }
  tone.stop(start + note.length) catch _ { return }

  // A note is connected last, so one that couldn't be told to stop is never heard.
  tone.connect(filter) catch _ { return }
  filter.connect(volume) catch _ { return }
  volume.connect(context.destination) catch _ { return }
}
