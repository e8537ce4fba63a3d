// A built street's entry in Streets. It keeps the par that was found when the street was played,
// since solving fifty streets would take too long, and it's sealed so that damage can't change
// that.
import json { Json }
import ./built { Built }
import ./draft { Draft }
import ./link
import ./seal

// The entry with the highest turn has had the latest shout. A clock could be set back.
pub data Listing { draft: Draft, par: Size, turn: Size }

data Entry { code: Text, par: Size, turn: Size }

Entry is Json { is_saved = true }

pub fn text_of(built: Built, turn: Size) -> Text {
  seal.sealed(json.encode(Entry { code: link.code_of(built.draft), par: built.level.par, turn }))
}

// Returns none if the text is damaged.
pub fn listing_from(text: Str) -> Listing? {
  entry = try json.try_decode<Entry>(try (try seal.unsealed(text)).utf8())
  Listing { draft: try link.draft_from(entry.code), par: entry.par, turn: entry.turn }
}
