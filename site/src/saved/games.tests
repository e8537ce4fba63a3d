import test_tabs { BrowserTab, css, open_tab, wait }
import ../driving {
  advice, angle, choose, games_listed, houses_with, pars_listed, play, score, stars_won,
}
import ../storage_keys { key_of_game }

with test_tabs

fn key_of(number: Int) -> Text { key_of_game("street-{number}") }

// The text of a saved game, from shouts that are written as in "2L 3R".
fn written(shouts: Str) -> Text {
  entries = shouts.words().list().map(shout => {
    word = if shout[1] == 'L' { "left" } else { "right" }
    `{"window":` + "{shout[0] - '1'}" + `,"word":"` + word + `"}`
  })

  `{"shouts":[` + entries.join(",") + "]}"
}

test "a game outlasts a reload, and so does each Undo" {
  tab = open_tab("/?street=12")
  play(tab, "2R 1L 4L")
  expect score(tab) == ["3", "9", "2/6"] and tab.stored(:local, key_of(12)) == written("2R 1L 4L")
  tab.reload()
  expect score(tab) == ["3", "9", "2/6"]
  tab.click("Hint")
  expect advice(tab).ends_with("You can finish in 6 shouts.")
  tab.click("Undo")
  tab.reload()
  expect score(tab) == ["2", "9", "2/6"] and tab.is_disabled("Redo")
  tab.click("Undo")
  tab.click("Undo")
  expect score(tab) == ["0", "9", "1/6"] and tab.is_disabled("Undo")
  tab.click("Redo")
  tab.reload()
  expect score(tab)[0] == "1"
}

test "however the player comes back, the aerials are as they were, and all is quiet" {
  set_time_limit(120s)
  tab = open_tab("/?street=3")
  play(tab, "1R 4R")
  tab.click("Hint")
  angles = [1, 2, 3, 4].map(number => angle(tab, number))
  expect tab.count(css(".bubble")) > 0 and tab.count(css(".hinted")) == 1
  match each("reload", "Streets", "Back", "address") {
    "reload" => tab.reload()
    "Streets" => for street in ["Hearsay Lane", "Earshot Terrace"] { choose(tab, street) }
    "Back" => {
      choose(tab, "Hearsay Lane")
      tab.back()
    }
    else => for address in ["/?street=4", "/?street=3"] { tab.visit(address) }
  }

  expect score(tab) == ["2", "3", "1/4"]
  expect [1, 2, 3, 4].map(number => angle(tab, number)) == angles
  expect advice(tab) == "Pick a window to shout from."
  expect houses_with(tab, "[aria-pressed='true']") == []
  expect tab.count(css(".bubble")) == 0 and tab.count(css(".hinted")) == 0
}

test "each street keeps its own game, and a win counts the shouts from before the break" {
  tab = open_tab("/?street=3")
  play(tab, "1R 4R")
  choose(tab, "Hearsay Lane")
  play(tab, "1L")
  tab.click("Streets")
  expect games_listed(tab) == ["3: 2 shouts in", "4: 1 shout in"]
  tab.click("Close")
  tab.back()
  expect score(tab) == ["2", "3", "1/4"]
  play(tab, "2R")
  wait(2s)
  expect stars_won(tab) == 3
  tab.reload()
  expect score(tab)[0] == "0"
  tab.click("Streets")
  expect pars_listed(tab)[2] == "Par 3, best 3" and games_listed(tab) == ["4: 1 shout in"]
  tab.visit("/?street=4")
  expect score(tab) == ["1", "3", "2/4"]
}

test "a game that's restarted isn't kept" {
  tab = open_tab("/?street=4")
  play(tab, "1L")
  tab.click("Restart")
  tab.reload()
  expect score(tab) == ["0", "3", "1/4"] and tab.is_disabled("Undo")
  expect tab.stored_keys(:local) == []
  tab.click("Streets")
  expect tab.count(css(".shouts-in")) == 0
}

test "a win that's undone is in progress again, until it's redone" {
  tab = open_tab("/?street=1")
  play(tab, "2L 2L")
  tab.click("Undo")
  is_redone = each(false, true)
  if is_redone { tab.click("Redo") }
  tab.reload()
  expect score(tab)[0] == if is_redone { "0" } else { "1" }
}

test "a saved game that's refused, won or damaged is ignored, and nothing else is lost" {
  tab = open_tab("/?street=2")
  play(tab, "2R 2R")
  tab.visit("/?street=12")
  play(tab, "2R")
  tab.store(:local, key_of(4), written("2L"))
  tab.store(:local, key_of(1), written("2L 2L"))
  tab.store(:local, key_of(3), written("1R 4R").first_bytes(45))
  for number in [4, 1, 3] {
    tab.visit("/?street={number}")
    wait(2s)
    expect score(tab)[0] == "0" and tab.is_disabled("Undo")
  }

  tab.click("Streets")
  expect [1, 2, 3, 4].map(n => tab.count(css("li:nth-child({n}) .lit"))) == [0, 3, 0, 0]
  expect games_listed(tab) == ["12: 1 shout in"]
  tab.visit("/?street=12")
  expect score(tab)[0] == "1"
}

test "a street and a night in two tabs are both kept" {
  (street, night) = (open_tab("/?street=3"), open_tab("/?night=2027-01-08"))
  play(street, "1R")
  night.click("Hint")
  night.click(css(".hinted"))
  street.reload()
  night.reload()
  expect score(street)[0] == "1" and score(night)[..2] == ["1", "6"]
  night.click("Hint")
  expect advice(night).ends_with("You can finish in 5 shouts.")
  night.visit("/?night=2027-01-07")
  expect score(night)[0] == "0"
}

test "two tabs on one street don't change each other, and the last to move is kept" {
  (one, other) = (open_tab("/?street=3"), open_tab("/?street=3"))
  play(one, "1R 4R")
  expect score(other)[0] == "0"

  // None of these is a move.
  for key in ["z", "y", "r", "left", "1", "h"] { other.press(key) }
  choose(other, "Earshot Terrace")
  expect score(other)[0] == "0" and score(open_tab("/?street=3"))[0] == "2"

  play(other, "1L")
  expect score(one) == ["2", "3", "1/4"]
  one.close()
  expect other.stored(:local, key_of(3)) == written("1L")
}

test "just opening a street saves nothing, even over a damaged game" {
  tab = open_tab("/?street=1")
  tab.store(:local, key_of(2), "nonsense")
  choose(tab, "Contrary Row")
  tab.reload()
  expect tab.stored_keys(:local) == [key_of(2)] and tab.stored(:local, key_of(2)) == "nonsense"
}

test "if the browser won't store anything, the game still plays, and no other is lost" {
  tab = open_tab("/?street=1")
  tab.store(:local, key_of(12), written("2R"))
  tab.set_storage_full(true)
  play(tab, "2R")
  tab.click("Undo")
  play(tab, "2L 2L")
  wait(2s)
  expect stars_won(tab) == 3 and tab.stored(:local, key_of(12)) == written("2R")
}

test "a move that can't be saved doesn't leave an earlier position to come back to" {
  tab = open_tab("/?street=3")
  play(tab, "1R")
  tab.set_storage_full(true)
  play(tab, "4R")
  expect score(tab)[0] == "2"
  tab.reload()
  expect score(tab)[0] == "0"
}
