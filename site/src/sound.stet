// Whether a shout's notes are played.
import storage
import ./speaker { Speaker }
import ./tune { Note }

// Notes that began any later than this after their shout would be heard as late.
const longest_delay = 500ms

live setting = storage.slot("left-a-bit.sound", true)

pub live is_on = @setting.value

pub fn toggle() { @setting.set(not @is_on) }

// A shout that has to wait for the speaker is dropped at the next one, so they can't pile up.
pub action play(notes: List<Note>) {
  restart if running

  if not @is_on { return }
  shouted_at = Clock.monotonic()
  if not Speaker.is_running() { Speaker.ask_to_run() }
  while not Speaker.is_running() {
    await sleep(20ms)
    if Clock.monotonic() - shouted_at > longest_delay { return }
  }

  Speaker.play(notes)
}

// Mute may have been pressed in another tab.
task fall_silent {
  run while not @is_on

  play.stop()
  Speaker.cut_off()
}
