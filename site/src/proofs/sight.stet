// Finds the point at which a blocked line of sight meets the landmark.
part of sight

// How far a line goes along one axis until it comes between two edges, and until it leaves them.
spec fn stretch(from: Int, to: Int, low: Int, high: Int) -> (Int, Int) {
  if from < to { (max(low - from, 0), high - from) } else { (max(from - high, 0), from - low) }
}

proof fn within_stretch(from: Int, to: Int, low: Int, high: Int, part: Int, whole: Int) {
  spec run = stretch(from, to, low, high)

  require whole > 0 and run.0 * whole <= (to - from).abs() * part <= run.1 * whole

  claim low * whole <= from * whole + (to - from) * part <= high * whole
}

// A line that passes the tests in `blocks` meets the area as soon as it's both between its sides
// and between its top and bottom.
proof fn first_touch(area: Area, from: Point, to: Point) {
  spec a = side_of(from, to, area.left, area.top)
  spec b = side_of(from, to, area.right, area.top)
  spec c = side_of(from, to, area.left, area.bottom)
  spec d = side_of(from, to, area.right, area.bottom)

  require max(from.x, to.x) >= area.left and min(from.x, to.x) <= area.right
  require max(from.y, to.y) >= area.top and min(from.y, to.y) <= area.bottom
  require min(min(a, b), min(c, d)) <= 0 <= max(max(a, b), max(c, d))

  claim any whole in 1..=2000 {
    any part in 0..=whole { holds_point(area, from, to, part, whole) }
  }

  (width, height) = ((to.x - from.x).abs(), (to.y - from.y).abs())
  (x_in, x_out) = stretch(from.x, to.x, area.left, area.right)
  (y_in, y_out) = stretch(from.y, to.y, area.top, area.bottom)

  // With corners on both sides of it, the line can't leave one pair of edges before the other.
  prove width * (area.bottom - area.top) >= 0 and height * (area.right - area.left) >= 0
  prove y_out * width >= 0 and x_out * height >= 0

  // The cases make these two quick to prove.
  prove x_in * height <= y_out * width by {
    cases x_in == 0
    cases from.x < to.x
    cases from.y < to.y
  }

  prove y_in * width <= x_out * height by {
    cases y_in == 0
    cases from.x < to.x
    cases from.y < to.y
  }

  if x_in == 0 and y_in == 0 {
    // It starts inside.
    prove holds_point(area, from, to, 0, 1)
  } else if x_in > 0 and x_in * height >= y_in * width {
    // It comes in through a side.
    within_stretch(from.x, to.x, area.left, area.right, x_in, width)
    prove holds_point(area, from, to, x_in, width)
  } else {
    // It comes in through the top or the bottom.
    within_stretch(from.x, to.x, area.left, area.right, y_in, height)
    prove holds_point(area, from, to, y_in, height)
  }
}
