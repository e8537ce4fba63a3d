import ../levels { levels }
import ../model
import ../sight { Area }
import ../street { House, Transmitter }

type Across = Int where 60 <= it <= 1020
type Down = Int where 70 <= it <= 180

fn expect_clear_names(street: Street) {
  names = List.filled_by(street.transmitters.size, index => {
    Point { x, y } = caption_place(street, index)
    Area { left: x - 50, top: y - 14, right: x + 50, bottom: y + 4 }
  })

  for name in names {
    expect name.top >= 30 and name.right <= street.width()
    for transmitter in street.transmitters {
      for house in 0..street.houses.size {
        expect not model.touches(name, street.aerial(house), transmitter.lamp)
      }
    }
  }

  if names is [a, b] { expect a.right < b.left or b.right < a.left }
}

test "no beam crosses a name on the twelve streets" {
  expect_clear_names(levels[each(0..levels.size)].street)
}

test "wherever two transmitters are, their names are in view, apart and clear of the beams" (
  lamps: [(Across, Down); 2],
) {
  var street = Street {
    houses: List.filled(each(1, 6), House { facing: :away, start: 0, aerial_y: 392 }),
    transmitters: [],
  }

  for (x, y) in lamps {
    lamp = Point { x: min(x, street.width() - 60), y }
    street.transmitters.push(Transmitter { name: "Mast", lamp })
  }

  expect_clear_names(street)
}
