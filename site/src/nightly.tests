fn date(text: Str) -> Date { Date.parse(text) else panic("that's not a date") }

test "a month of nights are all different, and each is won in its par" {
  set_time_limit(120s)
  var streets = List<Street>()
  for night in date("2027-01-01").through(date("2027-01-31")) {
    level = level_for(night)
    expect not streets.has(level.street)
    streets.push(level.street)
    var game = Game(level.street)
    for shout in solve(game) else [] { expect game.shout(shout) }
    expect game.is_won() and game.shouts.size == level.par
  }
}

test "the ends of the calendar have streets too" {
  expect level_for(date(each("0001-01-01", "9999-12-31"))).street.houses.size == 5
}

test "a mirrored street has the mirrored receptions" {
  street = levels[each(0..levels.size)].street
  mirror = mirrored(street)
  last = street.houses.size - 1
  for house in 0..=last {
    for notch in 0..notch_count {
      expect street.is_clear(house, notch) == mirror.is_clear(last - house, (8 - notch) % 8)
    }
  }
}
