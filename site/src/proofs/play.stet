// Undo takes back a shout or a Restart, and Redo makes the shout again.
part of play

// The same shouts put the aerials in the same places, so these bring back the whole position.
pub proof fn steps_are_taken_back(play: Play, word: Word) {
  spec shouted = with_shout(play, word)
  claim if shouted.game.shouts != play.game.shouts {
    with_undo(shouted).game.shouts == play.game.shouts
      and with_redo(with_undo(shouted)).game.shouts == shouted.game.shouts
  }

  claim if not play.game.shouts.is_empty() {
    with_undo(with_restart(play)).game.shouts == play.game.shouts
  }
}

fn with_shout(play: Play, word: Word) -> Play {
  var later = copy play
  _ = later.shout(word)
  later
}

fn with_restart(play: Play) -> Play {
  var later = copy play
  later.restart()
  later
}

fn with_undo(play: Play) -> Play {
  var later = copy play
  _ = later.undo()
  later
}

fn with_redo(play: Play) -> Play {
  var later = copy play
  _ = later.redo()
  later
}
