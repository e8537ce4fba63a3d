import codec
import sha256
import ./game { Game }
import ./model
import ./solver { solve }

fn date(text: Str) -> Date { Date.parse(text) else panic("that's not a date") }

test "a month of nights are all different, and each is won in its par" {
  set_time_limit(120s)
  var streets = List<Street>()
  for night in date("2027-01-01").through(date("2027-01-31")) {
    level = level_for(night)
    expect not streets.has(level.street)
    streets.push(level.street)
    var game = Game(level.street)
    for shout in solve(game) else [] { expect game.shout(shout) }
    expect game.is_won() and game.shouts.size == level.par
    expect model.fewest_shouts(level.street) == level.par
  }
}

test "the ends of the calendar have streets too" {
  expect level_for(date(each("0001-01-01", "9999-12-31"))).street.houses.size == 5
}

test "a mirrored street has the mirrored receptions" {
  street = levels[each(0..levels.size)].street
  mirror = mirrored(street)
  last = street.houses.size - 1
  for house in 0..=last {
    for notch in 0..notch_count {
      expect street.is_clear(house, notch) == mirror.is_clear(last - house, (8 - notch) % 8)
    }
  }
}

// Everything that a player can see of a night's street.
fn survey(level: Level) -> Text {
  var lines: List<Text> = ["{level.name}, par {level.par}"]
  for house in level.street.houses {
    lines.push("{house.facing.name} {house.voice.name}, notch {house.start} at {house.aerial_y}")
  }

  for mast in level.street.transmitters { lines.push("{mast.name} at {mast.lamp.x} {mast.lamp.y}") }
  for obstacle in level.street.obstacles {
    Area { left, top, right, bottom } = obstacle.area
    lines.push("{obstacle.landmark.name} from {left} {top} to {right} {bottom}")
  }

  lines.join("\n")
}

// Links and saved results depend on the next two tests. If they fail, past nights have changed for
// everybody, perhaps by an edit to a five-house street in levels.stet.
test "a date always gives the same houses and skyline" {
  expect survey(level_for(date("2027-01-08"))) == """
    Penalty Close, par 6
    away megaphone, notch 7 at 416
    toward whisper, notch 3 at 404
    away ordinary, notch 2 at 416
    away ordinary, notch 0 at 392
    away ordinary, notch 7 at 416
    Crow Moor at 690 70
    Beacon Hill at 200 70
    flats from 736 176 to 820 316
    """
}

test "no night of 2027 has changed" {
  set_time_limit(120s)
  var surveys = List<Text>(), skylines = Set<List<Obstacle>>()
  for night in date("2027-01-01").through(date("2027-12-31")) {
    level = level_for(night)
    surveys.push(survey(level))
    skylines.add(level.street.obstacles)
  }

  expect codec.hex(sha256.sha256(surveys.join("\n\n")))[..16] == "c71aee29da7aabd5"

  // The year has each of the three skylines both ways round, so an edit to any of them shows.
  expect skylines.size == 6
}
