// Which puzzle is which: how one is named in an address and in what's saved.
import time { Date }
import ./level { Level }
import ./levels { levels }
import ./nightly
import ./progress { Progress }

pub type StreetNumber = Int where 1 <= it <= levels.size

pub type Puzzle = street(StreetNumber) | night(Date)

pub fn Puzzle.level(self) -> Level {
  match self {
    :street(number) => levels[number - 1]
    :night(date) => nightly.level_for(date)
  }
}

pub fn Puzzle.key(self) -> Text {
  match self {
    :street(number) => "street-{number}"
    :night(date) => "night-{date}"
  }
}

pub fn Puzzle.address(self) -> Href {
  match self {
    :street(number) => "?street={number}"
    :night(date) => "?night={date}"
  }
}

// What to offer once this one is won.
pub fn Puzzle.next(self) -> Puzzle? {
  match self {
    :street(number) => :street(try StreetNumber.of(number + 1))
    :night(date) => :night(try date.plus_days(-1))
  }
}

pub fn street_named(text: Str) -> Puzzle? { :street(try StreetNumber.of(try text.to_int())) }

pub fn night_named(text: Str) -> Puzzle? { :night(try Date.parse(text)) }

// Where to begin when the address doesn't say. It's none once all twelve streets are won.
pub fn first_unwon(progress: Progress) -> Puzzle? {
  for number in 1..=levels.size {
    if not progress.best.has(Puzzle.street(number).key()) { return :street(number) }
  }

  none
}
