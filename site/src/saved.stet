// What the browser keeps between visits.
import storage
import ./play { Play, Win }
import ./progress { Progress }
import ./puzzle { Puzzle, is_same_puzzle, keys_differ }
import ./unfinished

const progress_key = "left-a-bit.progress"

live slot = storage.slot(progress_key, Progress(), from_text: Progress.read)

pub live progress = @slot.value

pub fn best(puzzle: Puzzle) -> Size? { @progress.best_of(puzzle) }

// Saved games mustn't cost a star, so if the storage is full they make way for it, one at a time.
pub fn record_win(win: Win) {
  @slot.change(it => it.record(win))
  for key in Storage.keys(:local) {
    if not @slot.has_failed { return }

    // If even an empty text is refused, making room wouldn't help, so the game is left alone.
    if key.starts_with(game_prefix) and Storage.set(:local, key, "") {
      _ = Storage.set(:local, key, none)
      @slot.change(it => it.record(win))
    }
  }
}

// Each game has a key of its own, so that neither damage nor another tab can reach the others.
pub const game_prefix = "left-a-bit.game."

fn game_key(puzzle: Puzzle) -> Text { "{game_prefix}{puzzle.key()}" }

// Saving a game can't replace the results, or another puzzle's game.
pub proof fn games_are_kept_apart(a: Puzzle, b: Puzzle) {
  claim game_key(a) != progress_key
  claim if game_key(a) == game_key(b) { is_same_puzzle(a, b) }

  keys_differ(a, b)
}

pub fn game_text(puzzle: Puzzle) -> Text? { Storage.get(:local, game_key(puzzle)) }

pub fn shouts_kept(puzzle: Puzzle) -> Size {
  // A night's street takes a search to find.
  text = game_text(puzzle) else return 0
  unfinished.game_from(puzzle.level().street, text).shouts.size
}

pub fn keep_game(play: Play) {
  claim before Storage.set(_, key, text) {
    key == game_key(play.puzzle) and (text is none or text == unfinished.text_of(play.game))
  }

  key = game_key(play.puzzle)
  is_kept = Storage.set(:local, key, unfinished.text_of(play.game))

  // An earlier position isn't the game that the player left, so it mustn't stay.
  if not is_kept { _ = Storage.set(:local, key, none) }
}
