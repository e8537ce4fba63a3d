// Whether a shout's notes are played.
import storage
import ./speaker { Speaker }
import ./tune { Note }

live setting = storage.slot("left-a-bit.sound", true)

pub live is_on = @setting.value

pub fn toggle() { @setting.set(not @is_on) }

pub fn play(notes: [Note]) {
  if not @is_on { return }
  Speaker.play(notes)
}
