// What the browser keeps between visits.
import json
import storage
import ./built { Built, built_key }
import ./draft { Draft }
import ./listing { Listing, listing_from }
import ./play { Play, Win }
import ./progress { Progress }
import ./puzzle { Puzzle, is_same_puzzle, keys_differ }
import ./unfinished

const progress_key = "left-a-bit.progress"

live slot = storage.slot(progress_key, Progress(), from_text: Progress.read)

pub live progress = @slot.value

pub fn best(puzzle: Puzzle) -> Size? { @progress.best_of(puzzle) }

// Whether the browser refused the latest change to the results, which the slot's notice then says.
pub live has_failed = @slot.has_failed

// Saved games mustn't cost a star, so if the storage is full they make way for it. Returns whether
// the win was saved.
pub fn record_win(win: Win) -> Bool {
  if write_win(win) { return true }

  // The slot stores more than it's given, so it's kept out of the games' room until the win is in.
  if not set_in_place_of_games(texts_of(win)) { return false }

  // Only a save of its own takes its notice down, and this one needs no more room.
  @slot.read_again()
  @slot.set(copy @progress)
  true
}

// What `write_win` stores, by key. The results are last, so they never have to be put back.
fn texts_of(win: Win) -> List<(Text, Text)> {
  var texts = List<(Text, Text)>(), results = copy @progress
  if win.puzzle is :built(built) { texts.push((listing_key(built.draft), first_listing(built))) }
  if Storage.get(:local, progress_key) is some(text) and Progress.read(text) is none {
    texts.push(("{progress_key}.unread", text))
  }

  results.record(win)
  texts + [(progress_key, json.encode(results))]
}

// Drops games, one at a time, until all the texts fit. If they never do, it puts everything back,
// in reverse, so that the storage is never fuller than it has been.
fn set_in_place_of_games(texts: [(Text, Text)]) -> Bool {
  var games = Storage.keys(:local).filter(key => key.starts_with(game_prefix)).reversed()
  var replaced = List<(Text, Text?)>()
  for (key, text) in texts {
    while not set_noting(key, text, edit replaced) {
      game = games.pop() else {
        for (changed, held) in reverse replaced { _ = Storage.set(:local, changed, held) }
        return false
      }

      // If even an empty text is refused, the game couldn't be put back, so it's left alone.
      if set_noting(game, "", edit replaced) { _ = Storage.set(:local, game, none) }
    }
  }

  true
}

fn set_noting(key: Str, text: Str, edit replaced: List<(Text, Text?)>) -> Bool {
  held = Storage.get(:local, key)
  if not Storage.set(:local, key, text) { return false }
  replaced.push((key, held))
  true
}

// A built street's best is only seen, and can only be forgotten, by way of its entry in Streets.
fn write_win(win: Win) -> Bool {
  @slot.change(it => it.record(win))
  is_entered = if win.puzzle is :built(built) { list_first(built) } else { true }
  is_entered and not @slot.has_failed
}

// Each game has a key of its own, so that neither damage nor another tab can reach the others.
pub const game_prefix = "left-a-bit.game."

fn game_key(puzzle: Puzzle) -> Text { "{game_prefix}{puzzle.key()}" }

fn built_game_key(draft: Draft) -> Text { "{game_prefix}{built_key(draft)}" }

// Saving a game can't replace the results, or another puzzle's game.
pub proof fn games_are_kept_apart(a: Puzzle, b: Puzzle) {
  claim game_key(a) != progress_key
  claim if game_key(a) == game_key(b) { is_same_puzzle(a, b) }

  keys_differ(a, b)
}

pub fn game_text(puzzle: Puzzle) -> Text? { Storage.get(:local, game_key(puzzle)) }

pub fn shouts_kept(puzzle: Puzzle) -> Size {
  // A night's street takes a search to find.
  text = game_text(puzzle) else return 0
  unfinished.game_from(puzzle.level().street, text).shouts.size
}

pub fn shouts_listed(listed: Listing) -> Size {
  text = Storage.get(:local, built_game_key(listed.draft))
  unfinished.game_from(listed.draft.street, text).shouts.size
}

pub fn keep_game(play: Play) {
  claim before Storage.set(_, key, text) {
    key == game_key(play.puzzle) and (text is none or text == unfinished.text_of(play.game))
  }

  key = game_key(play.puzzle)
  is_kept = Storage.set(:local, key, unfinished.text_of(play.game))

  // An earlier position isn't the game that the player left, so it mustn't stay.
  if not is_kept { _ = Storage.set(:local, key, none) }
}

// Each built street's entry in Streets has a key of its own too.
const listing_prefix = "left-a-bit.listed."

fn listing_key(draft: Draft) -> Text { "{listing_prefix}{built_key(draft)}" }

// Listing a street can't replace a game or the results, and Forget removes the game that's its own.
pub proof fn listings_are_kept_apart(built: Built, other: Puzzle) {
  claim listing_key(built.draft) != progress_key and listing_key(built.draft) != game_key(other)
  claim built_game_key(built.draft) == game_key(:built(built))
}

// The built streets that have been shouted on, the latest first.
pub fn listings() -> List<Listing> {
  var found = List<Listing>()
  for key in Storage.keys(:local) {
    if not key.starts_with(listing_prefix) { continue }
    text = Storage.get(:local, key) else continue
    if listing_from(text) is some(it) and listing_key(it.draft) == key { found.push(it) }
  }

  found.sorted_by(it => -it.turn)
}

pub fn is_listed(built: Built) -> Bool { Storage.get(:local, listing_key(built.draft)) is not none }

// Returns false if the browser wouldn't store it.
pub fn list_first(built: Built) -> ignorable Bool {
  claim before Storage.set(_, key, _) { key == listing_key(built.draft) }

  Storage.set(:local, listing_key(built.draft), first_listing(built))
}

fn first_listing(built: Built) -> Text {
  listing.text_of(built, (listings().first()?.turn else 0) + 1)
}

pub fn forget(draft: Draft) {
  _ = Storage.set(:local, built_game_key(draft), none)
  _ = Storage.set(:local, listing_key(draft), none)
  @slot.change(it => it.forget(draft))
}
