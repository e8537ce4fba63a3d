// Which puzzle is which: how one is named in an address and in what's saved.
import time { Date }
import ./level { Level }
import ./levels { levels }
import ./nightly

pub type StreetNumber = Int where 1 <= it <= levels.size

pub type Puzzle = street(StreetNumber) | night(Date)

pub fn Puzzle.level(self) -> Level {
  match self {
    :street(number) => levels[number - 1]
    :night(date) => nightly.level_for(date)
  }
}

pub fn Puzzle.key(self) -> Text {
  match self {
    :street(number) => "street-{number}"
    :night(date) => "night-{date}"
  }
}

pub fn Puzzle.address(self) -> Href {
  match self {
    :street(number) => "?street={number}"
    :night(date) => "?night={date}"
  }
}

// What to offer once this one is won.
pub fn Puzzle.next(self) -> Puzzle? {
  match self {
    :street(number) => :street(try StreetNumber.of(number + 1))
    :night(date) => :night(try date.plus_days(-1))
  }
}

pub fn street_named(text: Str) -> Puzzle? { :street(try StreetNumber.of(try text.to_int())) }

pub fn night_named(text: Str) -> Puzzle? { :night(try Date.parse(text)) }

// An address names the same puzzle for everybody.
pub proof fn reads_back(number: StreetNumber, date: Date) {
  claim street_named("{number}") == Puzzle.street(number)
  claim night_named("{date}") == Puzzle.night(date)
}

// No two puzzles share a saved result.
pub proof fn keys_differ(a: Puzzle, b: Puzzle) {
  claim if a.key() == b.key() { a == b }
}
