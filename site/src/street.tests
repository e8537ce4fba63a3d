const near = Transmitter { name: "Near", lamp: Point { x: 115, y: 100 } }
const far = Transmitter { name: "Far", lamp: Point { x: 585, y: 100 } }

// This stands between the second house and Far.
const flats = Obstacle {
  landmark: :flats,
  area: Area { left: 400, top: 240, right: 440, bottom: 280 },
}

fn pair_of_houses(transmitters: List<Transmitter>) -> Street {
  Street {
    houses: List.filled(2, House { facing: :away, start: 0 }),
    transmitters,
    obstacles: [flats],
  }
}

test "each house has its own view of the transmitters" {
  street = pair_of_houses([near, far])
  expect street.aerial(0) == Point { x: 115, y: 400 } and street.width() == 400
  expect street.reception(0, 0) == :clear(near)
  expect street.reception(0, 1) == :clear(far)
  expect street.reception(1, 7) == :clear(near)
  expect street.reception(1, 1) == :blocked(far, flats)
  expect street.reception(1, 0) == :nothing
}

test "a blocked transmitter doesn't hide a free one at the same notch" {
  free = Transmitter { name: "Free", lamp: Point { x: 685, y: 200 } }
  expect pair_of_houses([far, free]).reception(1, 1) == :clear(free)
  expect pair_of_houses([free, far]).reception(1, 1) == :clear(free)
}

test "with no transmitter, no screen is ever clear" {
  expect not pair_of_houses([]).is_clear(each(0, 1), each(0..notch_count))
}
