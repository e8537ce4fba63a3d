import test_tabs { css, open_blank_tab, open_tab, role, wait }
import time
import ./driving {
  advice, angle, choose, games_listed, houses, houses_with, pars_listed, play, score, stars_won,
  title,
}
import ./levels { levels }
import ./storage_keys { progress_key }

with test_tabs

test "a win at par earns three stars, and leads on to the next street" {
  tab = open_tab("/")
  play(tab, "2L 2L")
  expect not tab.is_visible("Next street")
  wait(2s)
  expect tab.is_visible("Every screen clear in 2 shouts. It can't be done in fewer.")
  expect tab.is_visible(role(:img, "3 of 3 stars")) and tab.is_focused("Next street")
  tab.click("Next street")
  expect tab.is_visible("2. Contrary Row") and score(tab) == ["0", "2", "0/3"]
  expect tab.is_disabled("Undo") and advice(tab) == "Pick a window to shout from."
  tab.back()
  expect tab.is_visible("1. Kick-off Close")
}

test "a worse win is scored as it was played, and leaves the best alone" {
  tab = open_tab("/")
  play(tab, "2R 2L 2L 2L")
  wait(2s)
  expect tab.is_visible("Every screen clear in 4 shouts. Par is 2.")
  expect stars_won(tab) == 2
  tab.click("Play again")
  play(tab, "2R 2R 2R 2R 2R 2R")
  wait(2s)
  expect tab.is_visible("Every screen clear in 6 shouts. Par is 2. Your best is 4.")
  expect stars_won(tab) == 1
}

test "a win that's undone at once shows no result" {
  tab = open_tab("/")
  play(tab, "2L 2L")
  tab.click("Undo")
  wait(2s)
  expect tab.count(css(".result")) == 0
  tab.click("Redo")
  wait(2s)
  expect tab.count(css(".result")) == 1
}

test "wins from two tabs are both kept, and a new visit begins at the first street left" {
  (one, other) = (open_tab("/?street=1"), open_tab("/?street=2"))
  play(one, "2L 2L")
  play(other, "2L 2R 2R 2R")
  tab = open_tab("/")
  expect tab.is_visible("3. Earshot Terrace")
  tab.click("Streets")
  expect tab.is_visible("5 of 36 stars")
  expect pars_listed(tab)[..3] == ["Par 2, best 2", "Par 2, best 4", "Par 3"]
  expect [1, 2, 3].map(n => tab.count(css("li:nth-child({n}) .lit"))) == [3, 2, 0]
}

test "a screen reader is told a street's par, best and stars" {
  tab = open_tab("/?street=1")
  play(tab, "2R 2L 2L 2L")
  tab.click("Streets")
  name = tab.name_of(css("li:first-child a"))
  for part in ["1. Kick-off Close", "Par 2, best 4", "2 of 3 stars"] { expect name.contains(part) }
}

test "a game in progress is listed beside its street's best and stars, and a won one isn't" {
  tab = open_tab("/?street=1")
  play(tab, "2R 2L 2L 2L")
  tab.click("Streets")
  expect games_listed(tab) == []
  tab.click("Close")
  tab.press("r")
  play(tab, "2R")
  tab.click("Streets")
  name = tab.name_of(css("li:first-child a"))
  for part in ["Par 2, best 4", "2 of 3 stars", "1 shout in"] { expect name.contains(part) }
}

test "tonight's game in progress is listed, and another night's isn't taken for it" {
  tab = open_tab("/?night=2027-01-08")
  play(tab, "1L")
  tab.click("Streets")
  expect tab.count(css(".shouts-in")) == 0
  tab.click(css(".tonight"))
  for _ in 0..2 {
    tab.click("Hint")
    tab.click(css(".hinted"))
  }

  tab.visit("/?street=1")
  tab.click("Streets")
  expect tab.texts(css(".tonight .shouts-in")) == ["2 shouts in"] and games_listed(tab) == []
}

test "the list follows another tab's games, except on the street that this one has open" {
  (tab, other) = (open_tab("/?street=3"), open_tab("/?street=3"))
  play(tab, "1R")
  tab.click("Streets")
  play(other, "1R 4R")
  choose(other, "Hearsay Lane")
  play(other, "1L")
  expect games_listed(tab) == ["3: 1 shout in", "4: 1 shout in"]
  other.click("Restart")
  expect games_listed(tab) == ["3: 1 shout in"]
}

test "any street can be chosen from the list, and Back returns to the one before" {
  tab = open_tab("/?street=3")
  play(tab, "1L")
  choose(tab, "Parade Road")
  expect tab.count(role(:dialog)) == 0
  expect tab.is_visible("7. Parade Road") and score(tab) == ["0", "5", "0/5"]
  tab.back()
  expect tab.is_visible("3. Earshot Terrace")
}

test "choosing the street that's being played keeps its game" {
  tab = open_tab("/")
  play(tab, "1L")
  choose(tab, "Kick-off Close")
  expect score(tab)[0] == "1"
}

test "the last street leads to the list" {
  tab = open_tab("/?street=12")
  play(tab, "3L 2R 2R 1L 6L 6L 4R 6L 4R")
  wait(2s)
  tab.click("See your stars")
  expect tab.is_visible("3 of 36 stars")
}

test "an address that names no street, or damaged saved data, gives the first street" {
  tab = open_tab("/")
  tab.store(:local, progress_key, each("nonsense", `{"best":{"street-1":-4}}`))
  tab.visit("/?street={each("0", "13", "two", "99999999999999999999")}")
  expect tab.is_visible("1. Kick-off Close") and tab.address() == "/?street=1"
}

test "the bare address becomes the street's own, so a reload or a friend gets the same street" {
  tab = open_tab(each("/", "/?night=2027-02-30"))
  expect tab.address() == "/?street=1"
  play(tab, "2L 2L")
  tab.reload()
  expect tab.is_visible("1. Kick-off Close")

  tab.visit("/")
  expect tab.is_visible("2. Contrary Row")
  expect open_tab(tab.address(), browser: "friend").is_visible("2. Contrary Row")
}

test "Back gets past the bare address" {
  tab = open_tab("/?street=3")
  tab.visit("/")
  tab.back()
  expect tab.is_visible("3. Earshot Terrace")
}

test "every street's link leads to that street" {
  tab = open_tab("/")
  for index, level in levels {
    choose(tab, level.name)
    expect tab.address() == "/?street={index + 1}"
    expect title(tab) == "{index + 1}. {level.name}"
    expect score(tab)[..2] == ["0", "{level.par}"] and houses(tab) == level.street.houses.size
  }
}

test "tonight's street goes by the player's own date, and is kept apart from the twelve" {
  tab = open_blank_tab()
  tab.set_time_zone("Pacific/Honolulu")
  tab.visit("/")
  choose(tab, "Tonight's street")
  expect tab.address() == "/?night={time.date(Clock.now() - 10h)}"
  par = score(tab)[1]
  for _ in 0..(par.to_int() else 0) {
    tab.click("Hint")
    tab.click(css(".hinted"))
  }

  wait(2s)
  tab.click("The night before")
  expect tab.address() == "/?night={time.date(Clock.now() - 34h)}"
  tab.click("Streets")
  expect tab.is_visible("Cleared in {par} shouts. There's another tomorrow.")
  expect tab.is_visible("0 of 36 stars")
}

// nightly.tests pins this night too, but only a page test runs the generator as JavaScript.
test "a date gives the same street to everybody, whatever their clock and their results" {
  tab = open_blank_tab()
  tab.set_time_zone(each("Pacific/Honolulu", "Pacific/Kiritimati"))
  tab.visit("/?street=1")
  if each(false, true) { play(tab, "2L 2L") }
  tab.visit("/?night=2027-01-08")
  expect title(tab) == "Penalty Close Jan 8, 2027" and score(tab) == ["0", "6", "2/5"]
  expect houses_with(tab, ".helper.toward") == [2]
  expect houses_with(tab, ".megaphone") == [1] and houses_with(tab, ".whisper") == [2]
  expect tab.attribute(role(:img, "the flats"), "transform") == "translate(736 176)"
  expect [1, 2, 3, 4, 5].map(number => (angle(tab, number) + 22) / 45) == [7, 3, 2, 0, 7]
}

test "with all twelve won, the page opens on tonight's street" {
  tab = open_tab("/")
  wins = List.filled_by(12, index => `"street-` + "{index + 1}" + `":20`).join(",")
  tab.store(:local, progress_key, `{"best":{` + wins + "}}")
  tab.visit("/")
  expect tab.address() == "/?night={time.date(Clock.now())}"
  expect tab.has_text(css(".story"), "a new street every night")
}

test "a damaged result doesn't take the others with it" {
  set_time_limit(120s)
  tab = open_tab("/?street=1")
  damage = each(
    "-1",
    `2.5,"street-5":"four","street-6":null,"street-7":[5],"street-8":99999999999999999999`,
  )
  tab.store(:local, progress_key, `{"best":{"street-2":2,"street-3":` + damage + `,"street-4":5}}`)
  tab.reload()
  play(tab, "2L 2L")
  tab.reload()
  tab.click("Streets")
  expect pars_listed(tab)[..4] == ["Par 2, best 2", "Par 2, best 2", "Par 3", "Par 3, best 5"]
  expect tab.stored(:local, progress_key) == `{"best":{"street-2":2,"street-4":5,"street-1":2}}`
}

test "a saved result that's under par earns nothing, and a real win replaces it" {
  tab = open_tab("/?street=2")
  tab.store(:local, progress_key, `{"best":{"street-1":` + each("0", "1") + "}}")
  tab.visit("/")
  expect tab.is_visible("1. Kick-off Close")
  tab.click("Streets")
  expect pars_listed(tab)[0] == "Par 2" and tab.is_visible("0 of 36 stars")
  tab.press("escape")
  play(tab, "2R 2L 2L 2L")
  wait(2s)
  expect tab.is_visible("Every screen clear in 4 shouts. Par is 2.")
  tab.click("Streets")
  expect pars_listed(tab)[0] == "Par 2, best 4" and tab.is_visible("2 of 36 stars")
}

test "text that can't be read at all is put aside, and not written over" {
  tab = open_tab("/?street=1")
  tab.store(:local, progress_key, `{"best":{"street-2":2,`)
  play(tab, "2L 2L")
  expect tab.stored(:local, progress_key) == `{"best":{"street-1":2}}`
  expect tab.stored(:local, "{progress_key}.unread") == `{"best":{"street-2":2,`
}

test "a win is saved under the street that was won, and no other move saves a result" {
  tab = open_tab("/?street=1")
  play(tab, "2L")
  choose(tab, "Contrary Row")
  play(tab, "2R")
  for button in ["Hint", "Undo", "Redo", "Restart", "Undo"] { tab.click(button) }
  expect tab.stored(:local, progress_key) is none
  play(tab, "2R")
  expect tab.stored(:local, progress_key) == `{"best":{"street-2":2}}`
}
