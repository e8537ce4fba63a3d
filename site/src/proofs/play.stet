// Undo takes back a shout or a Restart, Redo makes the shout again, and a saved game comes back.
part of play

// The same shouts put the aerials in the same places, so these bring back the whole position.
pub proof fn steps_are_taken_back(play: Play, word: Word) {
  spec shouted = with_shout(play, word)
  claim if shouted.game.shouts != play.game.shouts {
    with_undo(shouted).game.shouts == play.game.shouts
      and with_redo(with_undo(shouted)).game.shouts == shouted.game.shouts
  }

  claim if not play.game.shouts.is_empty() {
    with_undo(with_restart(play)).game.shouts == play.game.shouts
  }
}

// A game in progress comes back as it was left, and any other street opens afresh.
pub proof fn comes_back_as_left(play: Play) {
  spec (left, back) = (play.game, Play(play.puzzle, unfinished.text_of(play.game)).game)
  claim if left.is_won() {
    back.shouts.is_empty()
  } else {
    back.shouts == left.shouts and back.aims() == left.aims()
  }
}

// Whatever was saved, there's no win to record until the player has shouted.
pub proof fn is_never_opened_won(puzzle: Puzzle, kept: Str?) {
  spec play = Play(puzzle, kept)
  claim play.game.shouts.is_empty() or play.win() is none
}

fn with_shout(play: Play, word: Word) -> Play {
  var later = copy play
  _ = later.shout(word)
  later
}

fn with_restart(play: Play) -> Play {
  var later = copy play
  later.restart()
  later
}

fn with_undo(play: Play) -> Play {
  var later = copy play
  _ = later.undo()
  later
}

fn with_redo(play: Play) -> Play {
  var later = copy play
  _ = later.redo()
  later
}
