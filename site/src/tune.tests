import ./levels { levels }
import ./samples { facing_away }
import ./shouting { Shout }

test "a shout and its relay are both heard, and only the houses that come clear ring" {
  var game = Game(levels[3].street)
  shout = Shout { window: 0, word: :left }
  echo = Echo { shout, extent: :a_bit, audiences: [game.audience(0)] }
  expect game.shout(shout)
  notes = notes_for(game, echo)
  expect notes.count(note => note.timbre == :voice) == 6
  expect notes.count(note => note.timbre == :ratchet) == 3
  expect notes.filter(note => note.timbre == :bell).map(note => note.pitch) == [523.0, 659.0]
}

test "keeping going clicks at each notch that's turned, and even the longest is soon over" {
  // No. 2 has a picture just for the last shout, which is then relayed to the far end.
  var game = facing_away([7, 6, 0, 0, 0, 1])
  shout = Shout { window: 0, word: :left }
  echo = Echo { shout, extent: :keep_going, audiences: game.keep_going(shout) }
  notes = notes_for(game, echo)
  expect notes.count(note => note.timbre == :voice) == 3 * 5
  expect notes.count(note => note.timbre == :ratchet) == 7 + 7 + 4
  expect notes.filter(note => note.timbre == :bell).map(note => note.pitch) == [523.0, 1047.0]
  expect notes.all(note => note.start + note.length < 2.0)
}
