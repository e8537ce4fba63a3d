// What a shout sounds like, as a list of notes. sound.stet plays them.
import ./echo { Echo, relay_of }
import ./game { Game }
import ./shouting { Word }
import ./street { Voice }

pub type Timbre = voice | ratchet | bell

// `start` and `length` are in seconds, and `pitch` is in hertz.
pub data Note { timbre: Timbre, start: F64, length: F64, pitch: F64, volume: F64 }

table pitch_of(voice: Voice) -> F64 {
  :whisper   => 392.0
  :ordinary  => 220.0
  :megaphone => 147.0
}

const helper_pitch = 294.0

// Each house rings its own note of a pentatonic scale, so that any of them sound well together.
const bells: List<F64> = [523.0, 587.0, 659.0, 784.0, 880.0, 1047.0]

// The game is as the shout left it.
pub fn notes_for(game: Game, echo: Echo) -> List<Note> {
  (street, shout) = (game.street, echo.shout)
  pictures = game.pictures()
  var notes = call(shout.word, pitch_of(street.houses[shout.window].voice), 0.0, 0.16)
  audience = echo.audience()
  for roof in audience.first..=audience.last {
    if relay_of(street, shout.window, roof) is not none {
      notes += call(shout.word, helper_pitch, echo.repeat_delay(street, roof), 0.08)
    }

    for turn in echo.notch_delays(street, roof) {
      click = turn + echo.seconds_per_notch() / 2.0 + 0.03 * F64(roof)
      notes.push(Note { timbre: :ratchet, start: click, length: 0.03, pitch: 1300.0, volume: 0.03 })
    }

    stop = echo.delay(street, roof) + echo.duration(street, roof)
    if pictures[roof] { notes.push(bell(bells[roof], stop)) }
  }

  if game.is_won() {
    for step, pitch in bells { notes.push(bell(pitch, 1.0 + 0.09 * F64(step))) }
  }

  notes
}

// Three syllables, which fall for left and rise for right.
fn call(word: Word, pitch: F64, start: F64, volume: F64) -> List<Note> {
  (first, last) = if word == :left { (1.33, 1.0) } else { (1.0, 1.33) }
  [
    Note { timbre: :voice, start, length: 0.16, pitch: pitch * first, volume },
    Note { timbre: :voice, start: start + 0.15, length: 0.08, pitch: pitch * 1.12, volume },
    Note { timbre: :voice, start: start + 0.24, length: 0.18, pitch: pitch * last, volume },
  ]
}

fn bell(pitch: F64, start: F64) -> Note {
  Note { timbre: :bell, start, length: 0.7, pitch, volume: 0.06 }
}
