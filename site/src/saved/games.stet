// The games in progress. Each has a key of its own, so that neither damage nor another tab can
// reach the others.
import ./results { progress_key }
import ../built { built_key }
import ../draft { Draft }
import ../listing { Listing }
import ../play { Play }
import ../puzzle { Puzzle, is_same_puzzle, keys_differ }
import ../unfinished

pub const game_prefix = "left-a-bit.game."

pub fn game_key(puzzle: Puzzle) -> Text { "{game_prefix}{puzzle.key()}" }

pub fn built_game_key(draft: Draft) -> Text { "{game_prefix}{built_key(draft)}" }

// Saving a game can't replace the results, or another puzzle's game.
pub proof fn games_are_kept_apart(a: Puzzle, b: Puzzle) {
  claim game_key(a) != progress_key
  claim if game_key(a) == game_key(b) { is_same_puzzle(a, b) }

  keys_differ(a, b)
}

pub fn text_of(puzzle: Puzzle) -> Text? { Storage.get(:local, game_key(puzzle)) }

pub fn shouts_kept(puzzle: Puzzle) -> Size {
  // A night's street takes a search to find.
  text = text_of(puzzle) else return 0
  unfinished.game_from(puzzle.level().street, text).shouts.size
}

pub fn shouts_listed(listed: Listing) -> Size {
  text = Storage.get(:local, built_game_key(listed.draft))
  unfinished.game_from(listed.draft.street, text).shouts.size
}

pub fn keep_game(play: Play) {
  claim before Storage.set(_, key, text) {
    key == game_key(play.puzzle) and (text is none or text == unfinished.text_of(play.game))
  }

  key = game_key(play.puzzle)
  is_kept = Storage.set(:local, key, unfinished.text_of(play.game))

  // An earlier position isn't the game that the player left, so it mustn't stay.
  if not is_kept { _ = Storage.set(:local, key, none) }
}

pub fn forget(draft: Draft) { _ = Storage.set(:local, built_game_key(draft), none) }

// The order in which games make way for a win: the nights' from the oldest, then the built
// streets', and last those of the twelve. Their keys sort that way, since they go on "night-" and a
// date, "player-built-" and "street-".
pub fn keys_in_dropping_order() -> List<Text> {
  Storage.keys(:local).filter(key => key.starts_with(game_prefix)).sorted()
}
