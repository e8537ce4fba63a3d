// Where the L and R markers go. Each is beside its notch, in the best place that leaves the
// helper, the green and blocked notches and the other markers in view.
import ./aerial { pole_length }
import ./dial { Dial, dial_radius, offset_at }
import ./helper { helper_to_pole }
import ../game { Game }
import ../shouting { Word, turn_for }
import ../sight { Notch, notch_count }
import ../street { Street }

// These are the radii on a phone, where the style sheets draw them largest.
const marker_radius = 20.0
const notch_radius = 13.0

// A place for a marker: how far it is from its hub, and how many degrees out of line with its
// notch.
data Place { distance: F64, swing: F64 }

// These go from the best to the worst.
const places = [0.0, -6.0, 6.0, -12.0, 12.0, -18.0, 18.0, -24.0, 24.0, -30.0, 30.0]
  .flat_map(swing => List.filled_by(20, step => Place { distance: 42.0 + 4.0 * F64(step), swing }))
  .sorted_by(place => (place.distance - 72.0).abs() + 5.0 * place.swing.abs())

// `offset` is from the roof's hub.
pub data Marker { roof: Int, word: Word, offset: (F64, F64) }

data Disc { x: F64, y: F64, radius: F64 }

fn Disc.gap_to(self, other: Disc) -> F64 {
  (across, down) = (@x - other.x, @y - other.y)
  (across * across + down * down).sqrt() - @radius - other.radius
}

fn Disc.overlap(self, others: [Disc]) -> F64 { others.sum(other => max(-@gap_to(other), 0.0)) }

// Both markers of each roof that would hear a shout from the window.
pub fn markers_for(game: Game, window: Int) -> List<Marker> {
  (street, audience) = (game.street, game.audience(window))
  var wanted = List<(Int, Word, Notch)>()
  for roof in audience.first..=audience.last {
    for word in Word.all {
      notch = game.aim(roof) + turn_for(street.houses[roof].facing, word)
      wanted.push((roof, word, notch.floor_mod(notch_count)))
    }
  }

  // A marker for a green or blocked notch has the fewest places open to it, so it chooses first.
  wanted.sort_by(((roof, _, notch)) => street.reception(roof, notch) is :nothing)
  var taken = things_to_see(street), markers = List<Marker>()
  for (roof, word, notch) in wanted {
    angle = Dial(street, roof).angle(notch)
    offsets = places.map(place => offset_at(angle + place.swing, place.distance))

    // The best place that covers nothing wins, or else the one that covers least.
    offset = offsets.min_by(it => disc_at(street, roof, it, marker_radius).overlap(taken))
      else panic("there are no places")
    taken.push(disc_at(street, roof, offset, marker_radius))
    markers.push(Marker { roof, word, offset })
  }

  markers.sorted_by(marker => Int(marker.word))
}

fn things_to_see(street: Street) -> List<Disc> {
  (feet_x, feet_y) = (-F64(helper_to_pole), F64(pole_length))
  var discs = List<Disc>()
  for roof in 0..street.houses.size {
    // The helper's head, and then his body and gloves.
    discs.push(disc_at(street, roof, (feet_x, feet_y - 70.0), 20.0))
    discs.push(disc_at(street, roof, (feet_x, feet_y - 32.0), 38.0))
    dial = Dial(street, roof)
    for notch in 0..notch_count {
      if street.reception(roof, notch) is :nothing { continue }
      discs.push(
        disc_at(street, roof, offset_at(dial.angle(notch), dial_radius), notch_radius + 2.0)
      )
    }
  }

  discs
}

fn disc_at(street: Street, roof: Int, from_hub: (F64, F64), radius: F64) -> Disc {
  hub = street.aerial(roof)
  Disc { x: F64(hub.x) + from_hub.0, y: F64(hub.y) + from_hub.1, radius }
}
