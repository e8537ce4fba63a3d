// A street: the parts of a puzzle that never change, and what each aerial can receive there.
import ./sight { Area, Coordinate, Notch, Point, notch_count, notch_toward }

// More houses than this wouldn't fit across a phone.
pub const max_houses = 6

pub const house_width = 170

// The picture has this much room beside the first house and the last.
const verge = 30

// Buildings stand on the hillside behind the roofs, at this height.
pub const terrace_y = 316

// Which way a helper faces, as the player sees him.
pub type Facing = away | toward

// `reach` is how many doors a shout carries in each direction.
pub table Voice | reach: Int {
  whisper       | 0
  ordinary      | 1
  megaphone     | 2
}

claim Voice.whisper.reach == 0 and Voice.ordinary.reach == 1 and Voice.megaphone.reach == 2

pub data House {
  facing: Facing,
  start: Notch,
  voice: Voice = :ordinary,
  aerial_y: Coordinate = 400,
}

pub data Transmitter { name: Text, lamp: Point }

pub table Landmark | title: Str         | width: Int | height: Int {
  gasholder        | "the gasholder"    | 120        | 92
  flats            | "the flats"        | 84         | 140
  church           | "the church tower" | 52         | 140
  blimp            | "the blimp"        | 150        | 56
}

pub data Obstacle { landmark: Landmark, area: Area }

pub data Street {
  houses: List<House>,
  transmitters: List<Transmitter>,
  obstacles: List<Obstacle> = [],
} where 1 <= houses.size <= max_houses

pub type Reception = clear(Transmitter) | blocked(Transmitter, Obstacle) | nothing

pub fn Reception.transmitter(self) -> Transmitter? {
  match self {
    :clear(transmitter) | :blocked(transmitter, _) => transmitter
    :nothing => none
  }
}

pub fn street_width(houses: Int) -> Int { houses * house_width + 2 * verge }

pub fn Street.width(self) -> Int { street_width(@houses.size) }

// Where a house's left wall is.
pub fn house_left(house: Int) -> Int { verge + house * house_width }

// The point that a house's aerial turns about.
pub fn Street.aerial(self, house: Int) -> Point {
  require 0 <= house < @houses.size

  Point { x: house_left(house) + house_width / 2, y: @houses[house].aerial_y }
}

// A screen is clear when its aerial points at an unblocked transmitter, and only then.
pub spec fn Street.receives(self, house: Int, aim: Int) -> Bool {
  0 <= house < @houses.size and any transmitter in @transmitters {
    notch_toward(@aerial(house), transmitter.lamp) == aim and every obstacle in @obstacles {
      not obstacle.area.blocks(@aerial(house), transmitter.lamp)
    }
  }
}

pub spec fn Street.can_receive(self, house: Int) -> Bool {
  any aim: Notch { @receives(house, aim) }
}

pub fn Street.reception(self, house: Int, aim: Notch) -> Reception {
  require 0 <= house < @houses.size
  spec from = @aerial(house)
  claim (result is :clear(_)) == @receives(house, aim)

  // A picture comes from a transmitter that's at this notch, and that nothing blocks.
  claim if result is :clear(transmitter) {
    notch_toward(from, transmitter.lamp) == aim
      and every obstacle in @obstacles { not obstacle.area.blocks(from, transmitter.lamp) }
  }

  // An obstacle that gets the blame really is in the way.
  claim if result is :blocked(transmitter, obstacle) {
    notch_toward(from, transmitter.lamp) == aim and obstacle.area.blocks(from, transmitter.lamp)
  }

  aerial = @aerial(house)
  var reception = Reception.nothing
  for transmitter in @transmitters {
    if notch_toward(aerial, transmitter.lamp) != aim { continue }
    obstacle = @obstacles.first_where(it => it.area.blocks(aerial, transmitter.lamp))
      else return :clear(transmitter)
    reception = :blocked(transmitter, obstacle)
  }

  reception
}

pub fn Street.is_clear(self, house: Int, aim: Notch) -> Bool {
  require 0 <= house < @houses.size
  claim result == @receives(house, aim)

  @reception(house, aim) is :clear(_)
}

// Whether the house has a picture at each notch.
pub fn Street.clear_notches(self, house: Int) -> List<Bool> {
  require 0 <= house < @houses.size

  List.filled_by(notch_count, notch => @is_clear(house, notch))
}
