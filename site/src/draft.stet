// A street that somebody is building, playable or not, and the edits that they can make to it.
import unicode
import ./levels { levels }
import ./limits {
  first_mast, is_name, is_within_limits, lamp_margin, lamp_near, landmark_near, max_landmarks,
  max_name_length, second_mast,
}
import ./sight { Notch, Point }
import ./street { Facing, House, Landmark, Street, Transmitter, Voice, max_houses }

pub const default_name = "My street"

const new_house = House { facing: :away, voice: :ordinary, start: 0, aerial_y: 404 }

// How far from the top a new lamp and a new blimp go. Other landmarks stand on the hillside.
const new_lamp_y = 90
const new_blimp_top = 140

// It's checked whenever one is made.
type Name = Text where is_name(it)

// `name` is as it was typed.
pub type Draft { pub readonly name: Name, pub readonly street: Street }
  claim is_within_limits(@street)

// Something in the sky, by its place in the street's list of them.
pub type Piece = transmitter(Size) | landmark(Size)

pub type Edit =
  | rename(Text)
  | add_house
  | remove_house
  | set_facing(house: Size, facing: Facing)
  | set_voice(house: Size, voice: Voice)
  | set_start(house: Size, start: Notch)
  | add_transmitter
  | add_landmark(Landmark)
  | move(piece: Piece, x: Int, y: Int)
  | remove(Piece)

// Returns none if the name or the street breaks the limits.
pub fn Draft.of(name: Str, take street: Street) -> Draft? {
  claim (result is not none) == (is_name(name) and is_within_limits(street))
  claim if result is some(draft) { draft.name == name and draft.street == street }

  if not is_name(name) or not is_within_limits(street) { return none }
  Draft { name, street }
}

pub fn Draft.first() -> Draft {
  Draft.of(default_name, levels[0].street) else panic("street 1 breaks the limits")
}

// The name that's shown.
pub fn Draft.title(self) -> Text {
  for c in @name.chars {
    if not c.is_space() and not unicode.is_default_ignorable(c) { return unicode.trim(@name) }
  }

  default_name
}

pub fn Draft.pieces(self) -> List<Piece> {
  List.filled_by(@street.transmitters.size, index => Piece.transmitter(index))
    + List.filled_by(@street.obstacles.size, index => Piece.landmark(index))
}

// Where a transmitter's lamp is, or a landmark's top left corner.
pub fn Draft.place_of(self, piece: Piece) -> Point? {
  match piece {
    :transmitter(index) => @street.transmitters.get(index)?.lamp
    :landmark(index) => {
      area = try @street.obstacles.get(index)?.area
      Point { x: area.left, y: area.top }
    }
  }
}

pub fn Draft.allows(self, change: Edit) -> Bool {
  Street { houses, transmitters, obstacles } = @street
  match change {
    :rename(_) => true
    :add_house => houses.size < max_houses
    :remove_house => houses.size > 1
    :set_facing(house, _) | :set_voice(house, _) | :set_start(house, _) => house < houses.size
    :add_transmitter => transmitters.size < 2
    :add_landmark(_) => obstacles.size < max_landmarks
    :move(:transmitter(index), _, _) => index < transmitters.size
    :remove(:transmitter(index)) => index < transmitters.size and transmitters.size > 1
    :move(:landmark(index), _, _) | :remove(:landmark(index)) => index < obstacles.size
  }
}

// An edit that isn't allowed changes nothing, and a move stops at the limits.
pub fn Draft.apply(edit self, change: Edit) {
  claim if not old @allows(change) { identical(self, old self) }
  claim if change is :rename(_) { @street == old @street }
  claim if change is not :rename(_) { @name == old @name }

  if not @allows(change) { return }
  width = @street.width()
  match change {
    :rename(text) => @name = name_from(text)
    :add_house => @street.houses.push(new_house)
    :remove_house => @street = without_last_house(@street)
    :set_facing(house, facing) => @street.houses[house].facing = facing
    :set_voice(house, voice) => @street.houses[house].voice = voice
    :set_start(house, start) => @street.houses[house].start = start
    :add_transmitter => {
      only = copy @street.transmitters[0]
      lamp = lamp_near(roomiest_x(@street, lamp_margin), new_lamp_y, width)
      @street.transmitters = if only.name == first_mast {
        [only, Transmitter { name: second_mast, lamp }]
      } else {
        [Transmitter { name: first_mast, lamp }, only]
      }
    }
    :add_landmark(landmark) => {
      left = roomiest_x(@street, landmark.width / 2) - landmark.width / 2
      @street.obstacles.push(landmark_near(landmark, left, new_blimp_top, width))
    }
    :move(:transmitter(index), x, y) => @street.transmitters[index].lamp = lamp_near(x, y, width)
    :move(:landmark(index), x, y) => {
      @street.obstacles[index] = landmark_near(@street.obstacles[index].landmark, x, y, width)
    }
    :remove(:transmitter(index)) => _ = @street.transmitters.remove(index)
    :remove(:landmark(index)) => _ = @street.obstacles.remove(index)
  }
}

// As much of the text as a name can hold. A pasted tab becomes a space.
fn name_from(text: Str) -> Name {
  var name = ""
  for c in text.chars {
    if name.char_count() == max_name_length { break }
    name.push_char(if "{c}".has_controls() { ' ' } else { c })
  }

  name
}

// Whatever would be outside the shorter street moves in.
fn without_last_house(take street: Street) -> Street {
  require street.houses.size > 1
  claim if is_within_limits(street) { is_within_limits(result) }
  claim result.houses == street.houses[..street.houses.size - 1]
  claim result.transmitters.size == street.transmitters.size
    and result.obstacles.size == street.obstacles.size

  shorter = Street { ..street, houses: street.houses[..street.houses.size - 1] }
  width = shorter.width()
  Street {
    ..shorter,
    transmitters: street.transmitters.map(it => {
      Transmitter { ..it, lamp: lamp_near(it.lamp.x, it.lamp.y, width) }
    }),
    obstacles: street.obstacles.map(it => {
      landmark_near(it.landmark, it.area.left, it.area.top, width)
    }),
  }
}

// A new piece goes where it's furthest from the others, and at least `margin` from each end.
fn roomiest_x(street: Street, margin: Int) -> Int {
  taken = street.transmitters.map(it => Int(it.lamp.x))
    + street.obstacles.map(it => (it.area.left + it.area.right) / 2)
  choices = List.filled_by((street.width() - 2 * margin) / 10 + 1, step => margin + 10 * step)
  choices.max_by(x => taken.map(other => (other - x).abs()).min() else 0)
    else panic("the street is narrower than a piece")
}
