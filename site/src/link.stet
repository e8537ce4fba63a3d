// A draft as a code of letters, digits, "-" and "_", for an address or for the browser's storage.
// People have sent these to each other, so a code's meaning must never change.
import codec
import json { Json }
import ./draft { Draft }
import ./limits { first_mast, is_within_limits, second_mast }
import ./seal
import ./sight { Area, Coordinate, Notch, Point }
import ./street { Facing, House, Landmark, Obstacle, Street, Transmitter, Voice, max_houses }

part proofs/link

// Each house, transmitter and landmark is one number, whose digits are its settings.
type Number = Int where 0 <= it < 100_000_000

type Numbers = (List<Number>, List<Number>, List<Number>)

// A draft's name, and the numbers of its street.
type Contents = (Text, Numbers)

pub fn code_of(draft: Draft) -> Text { wrapped((draft.name, numbers_of(draft.street))) }

// Returns none for anything but the very code of a draft.
pub fn draft_from(code: Str) -> Draft? {
  claim if result is some(draft) { code_of(draft) == code }

  (name, numbers) = try unwrapped(code)
  draft = try Draft.of(name, try street_from(numbers))
  if code_of(draft) == code { draft } else { none }
}

fn wrapped(contents: Contents) -> Text {
  claim unwrapped(result) == contents

  seal.sealed(codec.base64_url(json.encode(contents)))
}

fn unwrapped(code: Str) -> Contents? {
  bytes = try codec.from_base64_exact(try seal.unsealed(code), codec.base64_url_safe)
  json.try_decode<Contents>(try bytes.utf8())
}

// Two drafts have the same one just when they have the same houses and sky.
pub fn fingerprint(draft: Draft) -> Text {
  claim json.spells(result, in_order(numbers_of(draft.street)))

  json.encode(in_order(numbers_of(draft.street)))
}

fn in_order(numbers: Numbers) -> Numbers {
  claim result.0 == numbers.0 and result.1 == numbers.1 and is_permutation(result.2, numbers.2)

  (numbers.0, numbers.1, numbers.2.sorted())
}

fn numbers_of(street: Street) -> Numbers {
  (
    street.houses.map(house_number),
    street.transmitters.map(transmitter_number),
    street.obstacles.map(landmark_number),
  )
}

fn street_from(numbers: Numbers) -> Street? {
  (houses, transmitters, landmarks) = numbers
  if not (1 <= houses.size <= max_houses) { return none }
  Street {
    houses: houses.map(house_from),
    transmitters: transmitters.map(transmitter_from),
    obstacles: landmarks.map(landmark_from),
  }
}

// The readers make something of any number. One that no draft would write fails `draft_from`.

fn house_number(house: House) -> Number {
  Int(house.facing) * 100_000 + Int(house.voice) * 10_000 + house.start * 1000 + house.aerial_y
}

fn house_from(number: Number) -> House {
  House {
    facing: Facing.all[number / 100_000 % 2],
    voice: Voice.all[number / 10_000 % 10 % 3],
    start: number / 1000 % 10 % 8,
    aerial_y: number % 1000,
  }
}

fn transmitter_number(transmitter: Transmitter) -> Number {
  placed(if transmitter.name == first_mast { 0 } else { 1 }, transmitter.lamp)
}

fn transmitter_from(number: Number) -> Transmitter {
  name = if number / 10_000_000 == 0 { first_mast } else { second_mast }
  Transmitter { name, lamp: place_from(number) }
}

fn landmark_number(obstacle: Obstacle) -> Number {
  placed(Int(obstacle.landmark), Point { x: obstacle.area.left, y: obstacle.area.top })
}

fn landmark_from(number: Number) -> Obstacle {
  landmark = Landmark.all[number / 10_000_000 % 4]
  Point { x: left, y: top } = place_from(number)
  area = Area { left, top, right: left + landmark.width, bottom: top + landmark.height }
  Obstacle { landmark, area }
}

fn placed(kind: Int, place: Point) -> Number { kind * 10_000_000 + place.x * 1000 + place.y }

fn place_from(number: Number) -> Point {
  Point { x: number / 1000 % 10_000 % 1500, y: number % 1000 }
}
