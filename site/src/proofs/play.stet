// Undo takes back a shout or a Restart, Redo makes the shout again, and a saved game comes back.
part of play

// The same shouts put the aerials in the same places, so these bring back the whole position.
pub proof fn steps_are_taken_back(play: Play, word: Word) {
  claim if with_shout(play, word) returns shouted
      and shouted.game.shouts != play.game.shouts
      and with_undo(shouted) returns undone {
    undone.game.shouts == play.game.shouts
      and if with_redo(undone) returns redone { redone.game.shouts == shouted.game.shouts }
  }

  claim if not play.game.shouts.is_empty()
      and with_restart(play) returns restarted
      and with_undo(restarted) returns undone {
    undone.game.shouts == play.game.shouts
  }
}

// One Undo puts back the count and every aerial, however many shouts the press made.
pub proof fn keeping_going_is_one_step(play: Play, word: Word) {
  require play.picked is some(window) and play.game.is_open(window)

  claim if with_keep_going(play, word) returns pressed and with_undo(pressed) returns undone {
    undone.game.shouts == play.game.shouts and undone.game.aims() == play.game.aims()
  }

  claim if with_keep_going(play, word) returns pressed
      and with_undo(pressed) returns undone
      and with_redo(undone) returns redone {
    redone.game.shouts == pressed.game.shouts and redone.game.aims() == pressed.game.aims()
  }
}

// A game in progress comes back as it was left, and any other street opens afresh.
pub proof fn comes_back_as_left(play: Play) {
  spec left = play.game
  claim if unfinished.text_of(left) returns text and Play(play.puzzle, text) returns back {
    if left.is_won() {
      back.game.shouts.is_empty()
    } else {
      back.game.shouts == left.shouts and back.game.aims() == left.aims()
    }
  }
}

// Whatever was saved, there's no win to record until the player has shouted.
pub proof fn is_never_opened_won(puzzle: Puzzle, kept: Str?) {
  claim if Play(puzzle, kept) returns play { play.game.shouts.is_empty() or play.win() is none }
}

fn with_shout(play: Play, word: Word) -> Play {
  var later = copy play
  _ = later.shout(word)
  later
}

fn with_keep_going(play: Play, word: Word) -> Play {
  var later = copy play
  _ = later.keep_going(word)
  later
}

fn with_restart(play: Play) -> Play {
  var later = copy play
  later.restart()
  later
}

fn with_undo(play: Play) -> Play {
  var later = copy play
  _ = later.undo()
  later
}

fn with_redo(play: Play) -> Play {
  var later = copy play
  _ = later.redo()
  later
}
