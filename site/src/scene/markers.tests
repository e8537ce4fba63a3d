import ../levels { levels }
import ../samples { Tweak, tweaked }
import ../sight { Notch }

// The least gap between a marker and a face, a green or blocked notch, or another marker.
fn least_gap(game: Game, window: Int) -> F64 {
  street = game.street
  var others = List<Disc>(), gaps = List<F64>()
  for roof in 0..street.houses.size {
    others.push(disc_at(street, roof, (-29.0, 85.0), 15.0))
    for notch in 0..notch_count {
      if street.reception(roof, notch) is :nothing { continue }
      others.push(
        disc_at(street, roof, offset_at(Dial(street, roof).angle(notch), 54.0), 8.0 * 1.6)
      )
    }
  }

  for marker in markers_for(game, window) {
    disc = disc_at(street, marker.roof, marker.offset, 12.0 * 1.6)
    gaps.extend(others.map(other => disc.gap_to(other)))
    others.push(disc)
  }

  gaps.min() else panic("there are no markers")
}

test "on the twelve streets, wherever the aerials are, a marker covers no face, notch or marker" (
  skyline: u8,
  aims: [Notch; 6],
) {
  var street = copy levels[Int(skyline) % levels.size].street
  for index, edit house in street.houses { house.start = aims[index] }
  for window in 0..street.houses.size { expect least_gap(Game(street), window) > 0.0 }
}

test "nor does it on a built street" (tweaks: List<Tweak>, aims: [Notch; 6]) {
  var street = tweaked(tweaks).street
  for index, edit house in street.houses { house.start = aims[index] }
  for window in 0..street.houses.size { expect least_gap(Game(street), window) > 0.0 }
}

test "nor where two dials are crowded toward each other" {
  tweaks: List<Tweak> = each(
    [Tweak.copy_street(3), :add_transmitter, :move(1, 0, 170)],
    [Tweak.copy_street(8), :move(0, 0, 0), :move(1, 848, 180)],
  )

  var street = tweaked(tweaks).street
  if each(false, true) {
    for edit house in street.houses { house.start = 0 }
  }

  for window in 0..street.houses.size { expect least_gap(Game(street), window) > 0.0 }
}
