// Which puzzle is which: how one is named in an address and in what's saved.
import time { Date }
import ./built { Built, address_of, built_key }
import ./draft { Draft }
import ./level { Level }
import ./levels { levels }
import ./link
import ./nightly

pub type StreetNumber = Int where 1 <= it <= levels.size

pub type Puzzle = street(StreetNumber) | night(Date) | built(Built)

pub fn Puzzle.level(self) -> Level {
  match self {
    :street(number) => levels[number - 1]
    :night(date) => nightly.level_for(date)
    :built(built) => built.level
  }
}

pub fn Puzzle.key(self) -> Text {
  match self {
    :street(number) => "street-{number}"
    :night(date) => "night-{date}"
    :built(built) => built_key(built.draft)
  }
}

pub fn Puzzle.address(self) -> Href {
  match self {
    :street(number) => "?street={number}"
    :night(date) => "?night={date}"
    :built(built) => address_of(built.draft)
  }
}

// What to offer once this one is won.
pub fn Puzzle.next(self) -> Puzzle? {
  match self {
    :street(number) => :street(try StreetNumber.of(number + 1))
    :night(date) => :night(try date.plus_days(-1))
    :built(_) => none
  }
}

pub fn street_named(text: Str) -> Puzzle? { :street(try StreetNumber.of(try text.to_int())) }

pub fn night_named(text: Str) -> Puzzle? { :night(try Date.parse(text)) }

pub fn built_named(code: Str) -> Puzzle? {
  claim if result is some(puzzle) {
    puzzle is :built(built) and link.code_of(built.draft) == code
  }

  :built(try Built.of(try link.draft_from(code)))
}

// An address names the same puzzle for everybody.
pub proof fn reads_back(number: StreetNumber, date: Date) {
  claim street_named("{number}") == Puzzle.street(number)
  claim night_named("{date}") == Puzzle.night(date)
}

// A built street is the same puzzle under any name. It's never one of the others, even as a copy.
pub spec fn is_same_puzzle(a: Puzzle, b: Puzzle) -> Bool {
  if a is :built(one) and b is :built(other) {
    link.is_same_street(one.draft.street, other.draft.street)
  } else {
    a == b
  }
}

// No two puzzles share a saved result.
pub proof fn keys_differ(a: Puzzle, b: Puzzle) {
  claim if a.key() == b.key() { is_same_puzzle(a, b) }

  if a is :built(one) and b is :built(other) and a.key() == b.key() {
    link.fingerprints_differ(one.draft, other.draft)
  }
}

// No built street, playable or not, has the key of one of the twelve, a night or another street.
pub proof fn built_keys_are_their_own(draft: Draft, other: Puzzle) {
  require built_key(draft) == other.key()

  claim other is :built(built) and link.is_same_street(draft.street, built.draft.street)

  if other is :built(built) { link.fingerprints_differ(draft, built.draft) }
}

// Renaming a built street keeps its best and its game.
pub proof fn names_are_ignored(a: Built, b: Built) {
  require a.draft.street == b.draft.street

  claim Puzzle.built(a).key() == Puzzle.built(b).key()
}
