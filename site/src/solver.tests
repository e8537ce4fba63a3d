import ./hint { hint_for }
import ./levels { levels }
import ./model
import ./samples { facing_away, plain_street }
import ./sight { Notch, Point }
import ./street { Facing, House, Transmitter, Voice }

test "a game that's won needs no shouts" {
  expect solve(facing_away([0, 0])) == some([])
  expect hint_for(facing_away([0, 0])) is none
}

test "the solver goes the short way round, and uses relays" {
  expect solve(facing_away([7, 7, 7])) == some([Shout { window: 1, word: :right }])
  expect solve(facing_away([2, 1, 0, 7]))?.size == fewest_by_playing(facing_away([2, 1, 0, 7]))
}

test "two neighbours who always turn together can never make up a difference" {
  expect solve(facing_away([1, 2])) is none
  expect hint_for(facing_away([1, 2])) == some(:dead_end)
}

// This plays every shout in the real game, a round at a time.
fn fewest_by_playing(start: Game) -> Int? {
  var seen = Set<List<Notch>>(), round: List<Game> = [start]
  while not round.is_empty() {
    var next_round = List<Game>()
    for game in round {
      if game.is_won() { return game.shouts.size }
      aims = List.filled_by(game.turns.size, house => game.aim(house))
      if seen.has(aims) { continue }
      seen.add(aims)
      for window in 0..aims.size {
        for word in Word.all {
          var next = copy game
          if next.shout(Shout { window, word }) { next_round.push(next) }
        }
      }
    }

    round = next_round
  }

  none
}

test "a plan wins the real game, and no shorter one does" (a: House, b: House, c: House) {
  var game = Game(plain_street([a, b, c]))
  plan = solve(game)
  expect plan?.size == fewest_by_playing(game)
  for shout in plan else [] { expect game.shout(shout) }
  expect game.is_won() == (plan is not none)
}

test "a plan can pass a shout along a chain of relays, in either direction" {
  // The second transmitter keeps the four relays clear once they've turned, and only a chain
  // through all of them reaches Gran's roof with the same shout.
  var street = facing_away([7, 0, 0, 0, 0, 7]).street
  street.transmitters.push(Transmitter { name: "East", lamp: Point { x: 2000, y: 600 } })
  (window, gran) = each((0, 5), (5, 0))
  street.houses[gran].voice = :whisper
  expect solve(Game(street)) == some([Shout { window, word: :right }])
}

// Random notches on six roofs are a long way from a win, so each aerial starts at most one notch
// from a picture. That also makes chains of relays common.
type Offset = Int where -1 <= it <= 1

test "under each of the twelve skylines, the solver agrees with the model" (
  skyline: u8,
  people: [(Facing, Voice, Offset); 6],
) {
  set_time_limit(120s)
  var street = copy levels[Int(skyline) % levels.size].street
  good = model.good_notches(street)
  for index, edit house in street.houses {
    (facing, voice, offset) = people[index]
    house = House { ..house, facing, voice, start: (good[index][0] + offset).floor_mod(8) }
  }

  var game = Game(street)
  plan = solve(game)
  expect plan?.size == model.fewest_shouts(street)
  for shout in plan else [] { expect game.shout(shout) }
  expect game.is_won() == (plan is not none)
}
