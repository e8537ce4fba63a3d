// The angles at which a roof's notches are drawn, in degrees clockwise from straight up.
//
// The rules give each transmitter to the nearest of eight even notches. The drawing then moves that
// notch onto the transmitter's true bearing, so that an aerial which is said to point at a
// transmitter is seen to.
import math { pi }
import ../sight { Notch, Point, notch_count }
import ../street { Street }

pub const dial_radius = 54.0

const notch_degrees = 45.0

// Two notches that were any nearer than this would be drawn on top of each other.
const least_degrees = 25.0

pub type Dial { angles: List<F64> } where angles.size == notch_count

pub fn Dial.new(street: Street, house: Int) -> Dial {
  aerial = street.aerial(house)
  var offsets = Map<Notch, F64>()
  for notch in 0..notch_count {
    // Of two transmitters at one notch, this is the one that the beam is drawn to.
    transmitter = street.reception(house, notch).transmitter() else continue
    offset = bearing(aerial, transmitter.lamp) - F64(notch) * notch_degrees
    offsets[notch] = offset - 360.0 * (offset / 360.0).round()
  }

  for notch in 0..notch_count {
    next = (notch + 1) % notch_count
    (some(here), some(there)) = (copy offsets.get(notch), copy offsets.get(next)) else continue
    lack = least_degrees - (notch_degrees + there - here)
    if lack > 0.0 {
      offsets[notch] = here - lack / 2.0
      offsets[next] = there + lack / 2.0
    }
  }

  // The other notches move by the average, which keeps the gaps nearly even.
  average = offsets.values().sum() / F64(max(offsets.size, 1))
  Dial {
    angles: List.filled_by(notch_count, notch => {
      F64(notch) * notch_degrees + (offsets.get(notch) else average)
    }),
  }
}

// `notches` may be below 0 or past the last notch, and each whole turn adds 360 degrees.
pub fn Dial.angle(self, notches: Int) -> F64 {
  @angles[notches.floor_mod(notch_count)] + 360.0 * F64(notches.floor_div(notch_count))
}

// An SVG transform from the dial's centre to a notch.
pub fn Dial.place(self, notches: Int, radius: F64) -> Text {
  translation(offset_at(@angle(notches), radius))
}

// How far across and down a point is from a dial's centre.
pub fn offset_at(degrees: F64, radius: F64) -> (F64, F64) {
  radians = degrees * pi / 180.0
  (radius * radians.sin(), -radius * radians.cos())
}

pub fn translation(offset: (F64, F64)) -> Text {
  "translate({offset.0.to_fixed(1)} {offset.1.to_fixed(1)})"
}

fn bearing(from: Point, to: Point) -> F64 {
  F64(to.x - from.x).atan2(F64(from.y - to.y)) * 180.0 / pi
}
