import test_tabs { css, open_blank_tab, open_tab, role, wait }
import time
import ./driving { choose, games_listed, houses, play, score, title }
import ./levels { levels }

with test_tabs

test "a screen reader is told a street's par, best and stars" {
  tab = open_tab("/?street=1")
  play(tab, "2R 2L 2L 2L")
  tab.click("Streets")
  name = tab.name_of(css("li:first-child a"))
  for part in ["1. Kick-off Close", "Par 2, best 4", "2 of 3 stars"] { expect name.contains(part) }
}

test "a game in progress is listed beside its street's best and stars, and a won one isn't" {
  tab = open_tab("/?street=1")
  play(tab, "2R 2L 2L 2L")
  tab.click("Streets")
  expect games_listed(tab) == []
  tab.click("Close")
  tab.press("r")
  play(tab, "2R")
  tab.click("Streets")
  name = tab.name_of(css("li:first-child a"))
  for part in ["Par 2, best 4", "2 of 3 stars", "1 shout in"] { expect name.contains(part) }
}

test "tonight's game in progress is listed, and another night's isn't taken for it" {
  tab = open_tab("/?night=2027-01-08")
  play(tab, "1L")
  tab.click("Streets")
  expect tab.count(css(".shouts-in")) == 0
  tab.click(css(".tonight"))
  for _ in 0..2 {
    tab.click("Hint")
    tab.click(css(".hinted"))
  }

  tab.visit("/?street=1")
  tab.click("Streets")
  expect tab.texts(css(".tonight .shouts-in")) == ["2 shouts in"] and games_listed(tab) == []
}

test "the list follows another tab's games, except on the street that this one has open" {
  (tab, other) = (open_tab("/?street=3"), open_tab("/?street=3"))
  play(tab, "1R")
  tab.click("Streets")
  play(other, "1R 4R")
  choose(other, "Hearsay Lane")
  play(other, "1L")
  expect games_listed(tab) == ["3: 1 shout in", "4: 1 shout in"]
  other.click("Restart")
  expect games_listed(tab) == ["3: 1 shout in"]
}

test "any street can be chosen from the list, and Back returns to the one before" {
  tab = open_tab("/?street=3")
  play(tab, "1L")
  choose(tab, "Parade Road")
  expect tab.count(role(:dialog)) == 0
  expect tab.is_visible("7. Parade Road") and score(tab) == ["0", "5", "0/5"]
  tab.back()
  expect tab.is_visible("3. Earshot Terrace")
}

test "choosing the street that's being played keeps its game" {
  tab = open_tab("/")
  play(tab, "1L")
  choose(tab, "Kick-off Close")
  expect score(tab)[0] == "1"
}

test "every street's link leads to that street" {
  tab = open_tab("/")
  for index, level in levels {
    choose(tab, level.name)
    expect tab.address() == "/?street={index + 1}"
    expect title(tab) == "{index + 1}. {level.name}"
    expect score(tab)[..2] == ["0", "{level.par}"] and houses(tab) == level.street.houses.size
  }
}

test "tonight's street goes by the player's own date, and is kept apart from the twelve" {
  tab = open_blank_tab()
  tab.set_time_zone("Pacific/Honolulu")
  tab.visit("/")
  choose(tab, "Tonight's street")
  expect tab.address() == "/?night={time.date(Clock.now() - 10h)}"
  par = score(tab)[1]
  for _ in 0..(par.to_int() else 0) {
    tab.click("Hint")
    tab.click(css(".hinted"))
  }

  wait(2s)
  tab.click("The night before")
  expect tab.address() == "/?night={time.date(Clock.now() - 34h)}"
  tab.click("Streets")
  expect tab.is_visible("Cleared in {par} shouts. There's another tomorrow.")
  expect tab.is_visible("0 of 36 stars")
}
