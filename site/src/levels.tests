import ./game { Game }
import ./model
import ./sight { notch_toward }
import ./solver { solve }

test "every street can be cleared in par, and in no fewer shouts" {
  set_time_limit(120s)
  for level in levels {
    var game = Game(level.street)
    for shout in solve(game) else panic("{level.name} can't be cleared") {
      expect game.shout(shout)
    }

    expect game.is_won() and game.shouts.size == level.par
  }
}

test "the model finds the same twelve pars, without the solver or the game" {
  set_time_limit(120s)
  expect levels.map(level => model.fewest_shouts(level.street)) == levels.map(it => some(it.par))
}

fn grown(area: Area, by: Int) -> Area {
  Area {
    left: area.left - by,
    top: area.top - by,
    right: area.right + by,
    bottom: area.bottom + by,
  }
}

// A landmark's drawing doesn't fill the corners of its area, so no line may depend on them.
test "no line of sight is a close call" {
  street = levels[each(0..levels.size)].street
  for house in 0..street.houses.size {
    for transmitter in street.transmitters {
      for obstacle in street.obstacles {
        (from, to) = (street.aerial(house), transmitter.lamp)
        expect grown(obstacle.area, 8).blocks(from, to)
          == grown(obstacle.area, -12).blocks(from, to)
      }
    }
  }
}

test "no roof has two transmitters at one notch, where its dial could only point at one" {
  street = levels[each(0..levels.size)].street
  for house in 0..street.houses.size {
    notches = street.transmitters.map(it => notch_toward(street.aerial(house), it.lamp))
    expect Set.of(notches).size == notches.size
  }
}

test "the streets are as their stories say" {
  expect levels[1].street.houses.map(house => house.facing) == [:away, :toward, :away]
  expect Game(levels[3].street).pictures() == [false, true, false, false]
  expect levels[5].street.houses[2].voice == :whisper
  expect levels[6].street.houses[1].voice == :megaphone
  expect Game(levels[7].street).pictures().count(is_clear => is_clear) == 2

  hobson = levels[8].street
  expect hobson.houses[0].voice == :whisper and hobson.houses[3].voice == :megaphone
  for house in 0..5 {
    expect List.filled_by(8, notch => hobson.is_clear(house, notch)).count(it => it) == 1
  }

  bedlam = levels[10].street
  expect bedlam.houses[0].voice == :megaphone and bedlam.houses[5].voice == :megaphone
}
