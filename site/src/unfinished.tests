import ./levels { levels }
import ./model

test "a game is saved as its shouts, and read back with every aerial wound as it was" {
  street = levels[1].street
  game = Game.replayed(street, [Shout { window: 0, word: :right }])
  expect text_of(game) == `{"shouts":[{"window":0,"word":"right"}]}`
  expect game_from(street, text_of(game)) == game and game.turns == [1, -1, 0]
}

test "a game that's won, or has no shouts, isn't saved" {
  shouts = List.filled(each(0, 2), Shout { window: 1, word: :left })
  expect text_of(Game.replayed(levels[0].street, shouts)) is none
}

test "a save is ignored whole if any of it is damaged" {
  street = levels[0].street
  start = `{"shouts":[{"window":1,"word":"right"}`
  expect game_from(street, start + "]}").shouts.size == 1
  rest = each(
    "",
    "]",
    "]}]",
    ",null]}",
    `,{"window":1}]}`,
    `,{"word":"left"}]}`,
    `,{"window":1,"word":"up"}]}`,
    `,{"window":0.5,"word":"left"}]}`,
    `,{"window":99999999999999999999,"word":"left"}]}`,
    `],"shouts":[]}`,
    "," + "[".repeat(100_000),
  )

  expect game_from(street, start + rest) == Game(street)
}

type Number = Int where 1 <= it <= 4
type Window = Int where -1 <= it <= 4

test "saved shouts are taken just when the helpers could act them all out, and not win" (
  number: Number,
  calls: List<(Window, Bool)>,
) {
  street = levels[number - 1].street
  good = model.good_notches(street)
  var notches = street.houses.map(house => Int(house.start))
  var shouts = List<Shout>(), is_playable = true
  for (window, is_left) in calls {
    shout = Shout { window, word: if is_left { :left } else { :right } }
    shouts.push(shout)
    if 0 <= window < notches.size and model.act_out(street, good, notches, shout) is some(turned) {
      notches = turned
    } else {
      is_playable = false
    }

    is_won = List.filled_by(notches.size, house => good[house].has(notches[house])).all(it => it)
    game = game_from(street, json.encode(Unfinished { shouts }))
    if is_playable and not is_won {
      expect game.shouts == shouts
      expect List.filled_by(notches.size, house => Int(game.aim(house))) == notches
    } else {
      expect game == Game(street)
    }
  }
}

test "a save that's already won is ignored" {
  street = levels[0].street
  shouts = List.filled(2, Shout { window: 1, word: :left })
  expect game_from(street, json.encode(Unfinished { shouts })) == Game(street)
}
