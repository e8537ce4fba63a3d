// The built streets' entries in Streets. Each has a key of its own.
import ./games { built_game_key, game_key }
import ./results { progress_key }
import ../built { Built, built_key }
import ../draft { Draft }
import ../listing { Listing, listing_from }
import ../puzzle { Puzzle }

const listing_prefix = "left-a-bit.listed."

fn listing_key(draft: Draft) -> Text { "{listing_prefix}{built_key(draft)}" }

// Listing a street can't replace a game or the results, and Forget removes the game that's its own.
pub proof fn listings_are_kept_apart(built: Built, other: Puzzle) {
  claim listing_key(built.draft) != progress_key and listing_key(built.draft) != game_key(other)
  claim built_game_key(built.draft) == game_key(:built(built))
}

// The built streets that have been shouted on, the latest first.
pub fn listings() -> List<Listing> {
  var found = List<Listing>()
  for key in Storage.keys(:local) {
    if not key.starts_with(listing_prefix) { continue }
    text = Storage.get(:local, key) else continue
    if listing_from(text) is some(it) and listing_key(it.draft) == key { found.push(it) }
  }

  found.sorted_by(it => -it.turn)
}

pub fn is_listed(built: Built) -> Bool { Storage.get(:local, listing_key(built.draft)) is not none }

// Returns false if the browser wouldn't store it.
pub fn list_first(built: Built) -> ignorable Bool {
  claim before Storage.set(_, key, _) { key == listing_key(built.draft) }

  turn = (listings().first()?.turn else 0) + 1
  Storage.set(:local, listing_key(built.draft), listing.text_of(built, turn))
}

pub fn forget(draft: Draft) { _ = Storage.set(:local, listing_key(draft), none) }
