// Streets for tests.
import ./sight { Point }
import ./street { House, Street, Transmitter }

// The only transmitter is so far overhead that every screen is clear at notch 0, and at no other.
pub fn plain_street(houses: [House]) -> Street {
  Street {
    houses: houses.map(house => House { ..house, aerial_y: 2000 }),
    transmitters: [Transmitter { name: "Overhead", lamp: Point { x: 540, y: 0 } }],
  }
}
