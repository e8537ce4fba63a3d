// The puzzle that's on show, and everything that the player can do to it. The page keeps all of
// this in one value, so no handler can break its claims, even one that's added later.
import extra/undo
import ./echo { Echo }
import ./game { Game }
import ./hint { Hint, hint_for, is_true_of }
import ./level { Level }
import ./plans { starting_aims, wins }
import ./puzzle { Puzzle }
import ./shouting { Shout, Word }
import ./sight { notch_count }
import ./unfinished { game_from, is_opened_from }

part proofs/play

// Undo goes back this far, and forgets what came before.
const undo_steps = 1000

pub type Play {
  pub readonly puzzle: Puzzle,
  pub readonly level: Level,
  pub readonly game: Game,
  pub readonly hint: Hint? = none,
  // The window that the next shout will come from. It stays picked if it shuts.
  pub readonly picked: Int? = none,
  // A step has only the shouts, so it can't bring back a game of some other street.
  history: undo.History<List<Shout>>,
}
  claim @level == @puzzle.level() and @game.street == @level.street
  claim @hint is none or is_true_of(@hint, @game)
  // A hint lights up only a word, so the window that it's meant for has to be the picked one.
  claim if @hint is some(:next(best, _)) { @picked == best.window }
  claim @history.max_steps == undo_steps
  claim every method except [go_to] { @puzzle == old @puzzle }

// A real win of a puzzle, which is all that can be recorded.
pub type Win {
  pub readonly puzzle: Puzzle,
  pub readonly level: Level,
  pub readonly shouts: List<Shout>,
}
  claim @level == @puzzle.level() and wins(@level.street, starting_aims(@level.street), @shouts)
  claim @shouts.size >= @level.par

// `kept` is the text of the puzzle's saved game, if it has one.
pub fn Play.new(puzzle: Puzzle, kept: Str? = none) -> Play {
  claim result.puzzle == puzzle and is_opened_from(result.game, kept)
  claim result.hint is none and result.picked is none

  level = puzzle.level()
  game = game_from(level.street, kept)
  var history = undo.History<List<Shout>>.new(max_steps: undo_steps)
  for count in max(game.shouts.size - undo_steps, 0)..game.shouts.size {
    history.record(game.shouts[..count])
  }

  Play { puzzle, level, game, history }
}

// Going to the puzzle that's already on show keeps its game. Returns whether it was another.
pub fn Play.go_to(edit self, puzzle: Puzzle, kept: Str?) -> Bool {
  claim @puzzle == puzzle and result == (old @puzzle != puzzle)
  claim if result {
    is_opened_from(@game, kept) and @hint is none and @picked is none
  }

  claim if not result { identical(self, old self) }

  if puzzle == @puzzle { return false }
  self = Play(puzzle, kept)
  true
}

pub fn Play.pick(edit self, window: Int) {
  claim @picked == window and @game == old @game

  if @picked != window { @hint = none }
  @picked = window
}

// Returns none, and changes nothing, unless an open window is picked.
pub fn Play.shout(edit self, word: Word) -> Echo? {
  claim (result is not none) == (old @picked is some(window) and old @game.is_open(window))
  claim if result is none { identical(self, old self) } else { @can_undo() }
  claim if result is some(echo) {
    echo.shout.window == old @picked
      and echo.shout.word == word
      and @game.shouts == old @game.shouts + [echo.shout]
      and echo.audiences == [old @game.audience(echo.shout.window)]
  }

  window = try @picked
  if not @game.is_open(window) { return none }
  shout = Shout { window, word }
  echo = Echo { shout, extent: :a_bit, audiences: [@game.audience(window)] }
  @history.record(@game.shouts)
  _ = @game.shout(shout)
  @hint = none
  echo
}

// Shouts until the picked house has a picture, as one step. Returns none, and changes nothing,
// unless an open window is picked.
pub fn Play.keep_going(edit self, word: Word) -> Echo? {
  claim (result is not none) == (old @picked is some(window) and old @game.is_open(window))
  claim if result is none { identical(self, old self) } else { @can_undo() }
  claim if result is some(echo) {
    echo.shout.window == old @picked
      and echo.shout.word == word
      and 1 <= echo.audiences.size <= 7
      and @game.shouts == old @game.shouts + List.filled(echo.audiences.size, echo.shout)
  }

  // The picked house ends with a clear screen, and its aerial hasn't gone past a picture.
  claim if result is not none and old @picked is some(window) {
    turned = @game.turns[window] - old @game.turns[window]
    way = if turned < 0 { -1 } else { 1 }
    @game.pictures()[window] and every notches in 0..turned.abs() {
      passed = (old @game.aim(window) + notches * way).floor_mod(notch_count)
      not @game.street.receives(window, passed)
    }
  }

  window = try @picked
  if not @game.is_open(window) { return none }
  shout = Shout { window, word }
  @history.record(@game.shouts)
  audiences = @game.keep_going(shout)
  @hint = none
  Echo { shout, extent: :keep_going, audiences }
}

pub fn Play.can_undo(self) -> Bool { @history.can_undo() }

pub fn Play.can_redo(self) -> Bool { @history.can_redo() }

pub fn Play.undo(edit self) -> Bool {
  claim result == old @can_undo()
  claim result or @game == old @game

  var shouts = copy @game.shouts
  if not @history.undo(edit shouts) { return false }
  @replay(shouts)
  true
}

pub fn Play.redo(edit self) -> Bool {
  claim result == old @can_redo()
  claim result or @game == old @game

  var shouts = copy @game.shouts
  if not @history.redo(edit shouts) { return false }
  @replay(shouts)
  true
}

// This is a step like any other, so Undo brings back a game that was given up by mistake.
// Returns whether there were any shouts to drop.
pub fn Play.restart(edit self) -> ignorable Bool {
  claim result == not old @game.shouts.is_empty()
  claim @game.shouts.is_empty() and @game.aims() == starting_aims(@level.street)

  had_shouts = not @game.shouts.is_empty()
  if had_shouts { @history.record(@game.shouts) }
  @replay([])
  @picked = none
  had_shouts
}

pub fn Play.ask_for_hint(edit self) {
  claim is_true_of(@hint, @game) and @game == old @game

  @hint = hint_for(@game)
  if @hint is some(:next(best, _)) { @picked = best.window }
}

pub fn Play.win(self) -> Win? {
  claim (result is not none) == @game.is_won()
  claim if result is some(win) { win.puzzle == @puzzle and win.shouts == @game.shouts }

  if not @game.is_won() { return none }
  Win { puzzle: @puzzle, level: @level, shouts: @game.shouts }
}

fn Play.replay(edit self, shouts: [Shout]) {
  @game = Game.replayed(@level.street, shouts)
  @hint = none
}
