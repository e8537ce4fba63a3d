import ./model
import ./samples { facing_away, plain_street }
import ./shouting { Word }
import ./street { House, max_houses }

fn aims(game: Game) -> List<Notch> { List.filled_by(game.turns.size, house => game.aim(house)) }

test "each helper turns by his own left, and an aerial goes round past the top" {
  var game = Game(plain_street([
    House { facing: :away, start: 3 },
    House { facing: :toward, start: 7 },
    House { facing: :toward, start: 3 },
    House { facing: :away, start: 3 },
  ]))

  expect game.shout(Shout { window: 1, word: :left })
  expect aims(game) == [2, 0, 4, 3]
  expect game.pictures() == [false, true, false, false]
}

test "a helper whose picture a shout clears doesn't relay that shout" {
  var game = facing_away([4, 1, 4])
  expect game.shout(Shout { window: 0, word: :left })
  expect aims(game) == [3, 0, 4]
}

test "a helper whose picture a shout spoils still relays that shout, but not the next" {
  var game = facing_away([4, 0, 4])
  expect game.shout(Shout { window: 0, word: :left })
  expect aims(game) == [3, 7, 3]
  expect game.shout(Shout { window: 0, word: :left })
  expect aims(game) == [2, 6, 3]
}

test "there's no shouting from a shut window, or from one that isn't there" {
  var game = facing_away([4, 0])
  expect not game.shout(Shout { window: each(-1, 1, 2), word: :right })
  expect game == facing_away([4, 0])
}

test "the game is won only when every screen is clear at once" {
  var game = facing_away([1, 1, 1])
  var other = copy game
  expect game.shout(Shout { window: 1, word: :left }) and game.is_won()
  expect other.shout(Shout { window: 0, word: :left }) and not other.is_won()
}

test "a game goes as it would if the helpers acted it out" (
  first: House,
  others: List<House>,
  shouts: List<(u8, Bool)>,
) {
  houses = [first] + others[..min(others.size, max_houses - 1)]
  var game = Game(plain_street(houses))
  var notches = houses.map(house => Int(house.start))
  good = List<List<Int>>.filled(houses.size, [0])
  for (window, is_left) in shouts {
    shout = Shout { window: Int(window) % houses.size, word: if is_left { :left } else { :right } }
    acted = model.act_out(game.street, good, notches, shout)
    expect game.shout(shout) == (acted is not none)
    if acted is some(turned) { notches = turned }
    expect aims(game).map(aim => Int(aim)) == notches
  }
}

test "keeping going stops at the first picture, which is from one notch away to seven" {
  start = each(1..=7)
  (word, notches) = each((Word.left, -start), (Word.right, 8 - start))
  var game = facing_away([start])
  expect game.keep_going(Shout { window: 0, word }).size == notches.abs()
  expect game.turns == [notches] and game.shouts.size == notches.abs() and game.is_won()
}

test "while he keeps going, a neighbour relays only the shout that's made as he has a picture" {
  var game = facing_away([5, 2, 4, 4])
  audiences = game.keep_going(Shout { window: 0, word: :left })
  expect audiences.map(audience => audience.last) == [1, 1, 2, 1, 1]
  expect game.turns == [-5, -5, -1, 0] and game.pictures() == [true, false, false, false]
}
