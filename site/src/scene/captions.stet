// The transmitters' names. Beams only go down from a lamp, so a name goes above it.
import ../sight { Point }
import ../street { Street }

// The room that the longer name needs.
const name_width = 110

// Between lamps that are nearer than this, a beam from the higher one could cross the other's name.
const beam_spread = 320

// The middle of the line that a transmitter's name stands on.
pub fn caption_place(street: Street, index: Int) -> Point {
  lamp = street.transmitters[index].lamp
  other = street.transmitters[street.transmitters.size - 1 - index].lamp
  apart = (lamp.x - other.x).abs()
  y = (if apart < beam_spread { min(lamp.y, other.y) } else { lamp.y }) - 20
  if street.transmitters.size == 1 or apart >= name_width { return Point { x: lamp.x, y } }

  middle = ((lamp.x + other.x) / 2).clamp(name_width, street.width() - name_width)
  is_on_left = lamp.x < other.x or (lamp.x == other.x and index == 0)
  Point { x: if is_on_left { middle - name_width / 2 } else { middle + name_width / 2 }, y }
}

pub view Captions(street: Street) {
  for index, transmitter in street.transmitters key transmitter.name {
    place = caption_place(street, index)
    <text class="caption" x={place.x} y={place.y}>{transmitter.name}</text>
  }
}
