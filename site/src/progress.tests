import time { Date }

test "par earns three stars, and up to three more shouts earn two" {
  expect [5, 6, 8, 9, 90].map(shouts => stars_for(shouts, 5)) == [3, 2, 2, 1, 1]
}

// Wins the first street, whose par is 2, after some detours of two shouts each.
fn win_after(detours: Int) -> Win {
  var play = Play(:street(1))
  play.pick(1)
  for _ in 0..detours {
    _ = play.shout(:right)
    _ = play.shout(:left)
  }

  _ = play.shout(:left)
  _ = play.shout(:left)
  play.win() else panic("that should have won")
}

test "only a better result replaces the best" {
  var progress = Progress()
  for detours in [3, 1, 4] { progress.record(win_after(detours)) }
  expect progress.best_of(:street(1)) == 4 and progress.best_of(:street(2)) is none
}

test "a night's result counts only from that night's own par" {
  night = Puzzle.night(Date.parse("2027-01-08") else panic("that's not a date"))
  expect Progress.read(`{"best":{"night-2027-01-08":5}}`)?.best_of(night) is none
  expect Progress.read(`{"best":{"night-2027-01-08":6}}`)?.best_of(night) == 6
}

test "whatever JSON one result turns into, the others are still read" (damage: json.Sample) {
  text = `{"best":{"street-1":4,"street-2":` + damage.tree().json() + `,"street-3":3}}`
  progress = Progress.read(text) else panic("nothing was read")
  expect progress.best_of(:street(1)) == 4 and progress.best_of(:street(3)) == 3
}

type Number = Int where 1 <= it <= 4
type Depth = Int where 0 <= it <= 300
type Entry = count(u16) | count_with_point(u16) | anything(json.Sample) | nested(Depth)

fn text_of(entries: [(Number, Entry)]) -> Text {
  members = entries.map(
    ((number, entry)) => `"street-` + "{number}" + `":` + match entry {
      :count(shouts) => "{shouts}"
      :count_with_point(shouts) => "{shouts}.0"
      :anything(sample) => sample.tree().json()
      :nested(depth) => "[".repeat(depth) + "null" + "]".repeat(depth)
    }
  )

  `{"best":{` + members.join(",") + "}}"
}

test "each street gets what its last entry would give alone, whatever the others are" (
  entries: List<(Number, Entry)>,
) {
  together = Progress.read(text_of(entries)) else panic("nothing was read")
  for number in 1..=4 {
    key = "street-{number}"
    expect together.best.get(key) == match entries.last_where(it => it.0 == number) {
      none | some((_, :nested(_))) => none
      some((_, :count(shouts) | :count_with_point(shouts))) => Size(shouts)
      some(last) => Progress.read(text_of([last]))?.best.get(key)
    }
  }
}

test "a repeated or deeply nested entry doesn't take the others with it" {
  damage = each(`3,"street-2":3`, "[".repeat(200) + "]".repeat(200))
  text = `{"best":{"street-1":4,"street-2":` + damage + `,"street-3":3}}`
  progress = Progress.read(text) else panic("nothing was read")
  expect progress.best_of(:street(1)) == 4 and progress.best_of(:street(3)) == 3
}

test "a result that's written as 4.0 counts, whether or not another is damaged" {
  other = each("2", "-1")
  progress = Progress.read(`{"best":{"street-1":4.0,"street-2":` + other + "}}")
  expect progress?.best_of(:street(1)) == 4
}

test "a result under a name that this version doesn't know is kept" {
  var progress = Progress.read(`{"best":{"street-13":1,"street-2":-1}}`) else panic("it's unread")
  progress.record(win_after(0))
  expect json.encode(progress) == `{"best":{"street-13":1,"street-1":2}}`
}
