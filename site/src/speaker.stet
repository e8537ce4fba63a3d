// The browser's Web Audio. It's behind a port so that a test can hear it, and answer for it.
import browser
import ./tune { Note }

pub port Speaker {
  is_running() -> Bool

  // The browser may agree at once, later or never.
  ask_to_run()

  // Notes that are given while it isn't running would be played whenever it next did.
  play(notes: [Note])

  // Drops every note that hasn't finished.
  cut_off()
}

// A browser allows sound only after a click or a key press, so this is made for the first note.
var audio: AudioContext? = none

// Every note is played through this, so that they can all be cut off at once.
var output: GainNode? = none

// The browser may refuse any call. Each has a `catch`, since a panic would undo the player's shout.
pub data WebAudio {}

pub WebAudio is Speaker {
  fn is_running(self) -> Bool { speaker.audio?.state == :running }

  fn ask_to_run(self) {
    if speaker.audio?.state is none | some(:closed) and window.supports("AudioContext") {
      drop_output()
      speaker.audio = AudioContext() catch _ { return }
    }

    if speaker.audio is some(context) { resume(context) }
  }

  fn play(self, notes: [Note]) {
    context = speaker.audio else return
    if speaker.output is none { speaker.output = new_output(context) }
    sink = speaker.output else return
    for note in notes { schedule(context, sink, note) }
  }

  fn cut_off(self) { drop_output() }
}

// A browser that suspends the sound holds the rest of a shout, and would play it late.
task drop_held_notes {
  restart on @audio

  context = @audio else return
  loop {
    _ = await context.next_statechange()
    if context.state != :running { drop_output() }
  }
}

// So does one that keeps the page for Back, and the page isn't told of that suspension.
task drop_notes_on_leaving {
  loop {
    await Window.wait_for(["pagehide"])
    drop_output()
  }
}

action resume(context: AudioContext) {
  restart if running

  await context.resume() catch _ {}
}

fn new_output(context: AudioContext) -> GainNode? {
  node = GainNode(context) catch _ { return none }
  node.connect(context.destination) catch _ { return none }
  node
}

fn drop_output() {
  node = @output.take() else return
  node.disconnect() catch _ {}
}

fn schedule(context: AudioContext, sink: AudioNode, note: Note) {
  start = context.current_time + note.start
  (wave, brightness): (OscillatorType, F64) = match note.timbre {
    :voice => (:sawtooth, 1100.0)
    :ratchet => (:square, 4000.0)
    :bell => (:triangle, 4000.0)
  }

  tone = OscillatorNode(context, frequency: note.pitch, type: wave) catch _ { return }
  filter = BiquadFilterNode(context, frequency: brightness, type: :lowpass) catch _ { return }
  volume = GainNode(context, gain: 0.0) catch _ { return }
  volume.gain.set_value_at_time(0.0, start) catch _ { return }
  volume.gain.linear_ramp_to_value_at_time(note.volume, start + 0.01) catch _ { return }
  volume.gain.exponential_ramp_to_value_at_time(0.002, start + note.length) catch _ { return }
  tone.start(start) catch _ { return }
  tone.stop(start + note.length) catch _ { return }

  // A note is connected last, so one that couldn't be told to stop is never heard.
  tone.connect(filter) catch _ { return }
  filter.connect(volume) catch _ { return }
  volume.connect(sink) catch _ { return }
}
