// Lines of sight across the picture: which way an aerial has to point, and what stands in the way.
// It's all in whole numbers, so no rounding can decide a game. As in SVG, y grows downward.

part proofs/sight

pub const notch_count = 8

// One of an aerial's positions. Notch 0 points straight up, and the rest follow clockwise.
pub type Notch = Int where 0 <= it < notch_count

// No street's picture is larger than this.
pub type Coordinate = Int where 0 <= it <= 2000

pub data Point { x: Coordinate, y: Coordinate }

pub data Area { left: Coordinate, top: Coordinate, right: Coordinate, bottom: Coordinate }
  where left <= right and top <= bottom

// How far a step of (dx, dy) goes in a notch's direction. 70/99 is the sine of 45 degrees.
spec fn progress(notch: Notch, dx: Int, dy: Int) -> Int {
  match notch {
    0 => -99 * dy
    1 => 70 * (dx - dy)
    2 => 99 * dx
    3 => 70 * (dx + dy)
    4 => 99 * dy
    5 => 70 * (dy - dx)
    6 => -99 * dx
    else => -70 * (dx + dy)
  }
}

pub fn notch_toward(from: Point, to: Point) -> Notch {
  // No other notch points more nearly at the target.
  claim every other: Notch {
    progress(other, to.x - from.x, to.y - from.y) <= progress(result, to.x - from.x, to.y - from.y)
  }

  (dx, dy) = (to.x - from.x, to.y - from.y)

  // 29/70 is the tangent of half a notch.
  if 70 * dx.abs() <= 29 * dy.abs() {
    return if dy <= 0 { 0 } else { 4 }
  }

  if 70 * dy.abs() <= 29 * dx.abs() {
    return if dx > 0 { 2 } else { 6 }
  }

  if dx > 0 {
    return if dy < 0 { 1 } else { 3 }
  }

  if dy < 0 { 7 } else { 5 }
}

// Whether the area holds the point that's `part / whole` of the way along the line.
spec fn holds_point(area: Area, from: Point, to: Point, part: Int, whole: Int) -> Bool {
  x = from.x * whole + (to.x - from.x) * part
  y = from.y * whole + (to.y - from.y) * part
  area.left * whole <= x <= area.right * whole and area.top * whole <= y <= area.bottom * whole
}

// Whether the straight line between two points touches the area.
pub fn Area.blocks(self, from: Point, to: Point) -> Bool {
  // A line that's called free has no point in the area.
  claim result or every whole: Int {
    every part in 0..=whole { whole == 0 or not holds_point(self, from, to, part, whole) }
  }

  // A line that's called blocked has one.
  claim if result {
    any whole in 1..=2000 {
      any part in 0..=whole { holds_point(self, from, to, part, whole) }
    }
  } by {
    first_touch(self, from, to)
  }

  if max(from.x, to.x) < @left or min(from.x, to.x) > @right { return false }
  if max(from.y, to.y) < @top or min(from.y, to.y) > @bottom { return false }

  // The line can still slip past, if all four corners are on the same side of it.
  a = side_of(from, to, @left, @top)
  b = side_of(from, to, @right, @top)
  c = side_of(from, to, @left, @bottom)
  d = side_of(from, to, @right, @bottom)
  min(min(a, b), min(c, d)) <= 0 <= max(max(a, b), max(c, d))
}

// This is positive on one side of the line, negative on the other, and 0 on it.
fn side_of(from: Point, to: Point, x: Coordinate, y: Coordinate) -> Int {
  (to.x - from.x) * (y - from.y) - (to.y - from.y) * (x - from.x)
}
