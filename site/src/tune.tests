import ./levels { levels }
import ./shouting { Shout }

test "a shout and its relay are both heard, and only the houses that come clear ring" {
  var game = Game(levels[3].street)
  echo = Echo { shout: Shout { window: 0, word: :left }, audience: game.audience(0) }
  expect game.shout(echo.shout)
  notes = notes_for(game, echo)
  expect notes.count(note => note.timbre == :voice) == 6
  expect notes.count(note => note.timbre == :ratchet) == 3
  expect notes.filter(note => note.timbre == :bell).map(note => note.pitch) == [523.0, 659.0]
}
