import ../levels { levels }
import ../sight { Area }
import ../street { House, Obstacle, Transmitter }

test "a transmitter's notch is drawn on its true bearing" {
  // From Kick-off Close's first aerial, the lamp is 375 to the right and 334 up.
  dial = Dial(levels[0].street, 0)
  expect dial.angle(1).to_fixed(1) == "48.3"
  expect dial.angle(9).to_fixed(1) == "408.3" and dial.angle(-7).to_fixed(1) == "-311.7"
  expect dial.place(1, 100.0) == "translate(74.7 -66.5)"
}

// Two neighbouring notches that both hold a transmitter can be almost two steps apart.
test "on every roof, each notch is a visible step clockwise from the one before" {
  street = levels[each(0..levels.size)].street
  for house in 0..street.houses.size {
    dial = Dial(street, house)
    for notch in -9..9 {
      expect 25.0 < dial.angle(notch + 1) - dial.angle(notch) < 90.0
    }
  }
}

// Its only aerial is at (115, 400).
fn house_under(lamps: [Point], obstacles: List<Obstacle> = []) -> Street {
  Street {
    houses: [House { facing: :away, start: 0 }],
    transmitters: lamps.map(lamp => Transmitter { name: "Mast", lamp }),
    obstacles,
  }
}

test "a notch that two transmitters share is drawn toward the one that isn't blocked" {
  (steep, shallow) = (Point { x: 315, y: 100 }, Point { x: 515, y: 100 })
  lamps: List<Point> = each([steep, shallow], [shallow, steep])
  (left, free_bearing) = each((260, "53.1"), (440, "33.7"))
  blimp = Obstacle {
    landmark: :blimp,
    area: Area { left, top: 110, right: left + 60, bottom: 140 },
  }

  expect Dial(house_under(lamps, obstacles: [blimp]), 0).angle(1).to_fixed(1) == free_bearing
}

test "transmitters at almost one bearing, but at two notches, get notches that can be told apart" {
  // Their bearings are 21.8 and 23.4 degrees.
  dial = Dial(house_under([Point { x: 235, y: 100 }, Point { x: 245, y: 100 }]), 0)
  expect dial.angle(0).to_fixed(1) == "10.1" and dial.angle(1).to_fixed(1) == "35.1"
}

test "wherever two transmitters are, no two notches are drawn together" (a: Point, b: Point) {
  dial = Dial(house_under([a, b]), 0)
  for notch in 0..notch_count { expect dial.angle(notch + 1) - dial.angle(notch) > 22.0 }
}
