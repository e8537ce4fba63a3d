import ./model

fn at(x: Coordinate, y: Coordinate) -> Point { Point { x, y } }

test "the notches run clockwise from straight up" {
  around = [(50, 0), (99, 0), (99, 50), (99, 99), (50, 99), (0, 99), (0, 50), (0, 0)]
  for notch, (x, y) in around { expect notch_toward(at(50, 50), at(x, y)) == notch }
}

test "a target belongs to the nearer of two notches" {
  // These are 21.8 and 23.3 degrees from straight up.
  expect notch_toward(at(0, 100), at(40, 0)) == 0
  expect notch_toward(at(0, 100), at(43, 0)) == 1
}

const wall = Area { left: 10, top: 10, right: 20, bottom: 20 }

test "a wall blocks a line through it or touching it, but not one beside it or short of it" {
  expect wall.blocks(at(0, 0), at(30, 30))
  expect wall.blocks(at(0, 20), at(20, 0))
  expect not wall.blocks(at(0, 19), at(19, 0))
  expect not wall.blocks(at(0, 0), at(9, 9))
}

type Small = Int where 0 <= it <= 9

// On so small a grid, a line meets an edge only at a whole number of 2520ths of its length.
test "a line is blocked just when a walk along it steps in the area" (
  a: (Small, Small),
  b: (Small, Small),
  corner: (Small, Small),
  size: (Small, Small),
) {
  (left, top) = corner
  area = Area { left, top, right: left + size.0, bottom: top + size.1 }
  var is_hit = false
  for step in 0..=2520 {
    x = a.0 * 2520 + (b.0 - a.0) * step
    y = a.1 * 2520 + (b.1 - a.1) * step
    if left * 2520 <= x <= area.right * 2520 and top * 2520 <= y <= area.bottom * 2520 {
      is_hit = true
    }
  }

  expect area.blocks(at(a.0, a.1), at(b.0, b.1)) == is_hit
}

test "across the whole picture, a line is blocked just when the model says so" (
  area: Area,
  from: Point,
  to: Point,
) {
  expect area.blocks(from, to) == model.touches(area, from, to)
}
