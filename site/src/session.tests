// Which puzzle an address opens.
import test_tabs { css, open_blank_tab, open_tab, role }
import time
import ./driving { angle, houses_with, play, score, title }
import ./storage_keys { results_key }

with test_tabs

test "an address that names no street, or damaged saved data, gives the first street" {
  tab = open_tab("/")
  tab.store(:local, results_key, each("nonsense", `{"best":{"street-1":-4}}`))
  tab.visit("/?street={each("0", "13", "two", "99999999999999999999")}")
  expect tab.is_visible("1. Kick-off Close") and tab.address() == "/?street=1"
}

test "the bare address becomes the street's own, so a reload or a friend gets the same street" {
  tab = open_tab(each("/", "/?night=2027-02-30"))
  expect tab.address() == "/?street=1"
  play(tab, "2L 2L")
  tab.reload()
  expect tab.is_visible("1. Kick-off Close")

  tab.visit("/")
  expect tab.is_visible("2. Contrary Row")
  expect open_tab(tab.address(), browser: "friend").is_visible("2. Contrary Row")
}

test "Back gets past the bare address" {
  tab = open_tab("/?street=3")
  tab.visit("/")
  tab.back()
  expect tab.is_visible("3. Earshot Terrace")
}

// nightly.tests pins this night too, but only a page test runs the generator as JavaScript.
test "a date gives the same street to everybody, whatever their clock and their results" {
  tab = open_blank_tab()
  tab.set_time_zone(each("Pacific/Honolulu", "Pacific/Kiritimati"))
  tab.visit("/?street=1")
  if each(false, true) { play(tab, "2L 2L") }
  tab.visit("/?night=2027-01-08")
  expect title(tab) == "Penalty Close Jan 8, 2027" and score(tab) == ["0", "6", "2/5"]
  expect houses_with(tab, ".helper.toward") == [2]
  expect houses_with(tab, ".megaphone") == [1] and houses_with(tab, ".whisper") == [2]
  expect tab.attribute(role(:img, "the flats"), "transform") == "translate(736 176)"
  expect [1, 2, 3, 4, 5].map(number => (angle(tab, number) + 22) / 45) == [7, 3, 2, 0, 7]
}

test "with all twelve won, the page opens on tonight's street" {
  tab = open_tab("/")
  wins = List.filled_by(12, index => `"street-` + "{index + 1}" + `":20`).join(",")
  tab.store(:local, results_key, `{"best":{` + wins + "}}")
  tab.visit("/")
  expect tab.address() == "/?night={time.date(Clock.now())}"
  expect tab.has_text(css(".story"), "a new street every night")
}

test "an address that names no street leads to the first one unwon, whatever is in progress" {
  tab = open_tab("/?street=1")
  play(tab, "2R")
  tab.visit("/?street=4")
  play(tab, "1L")
  tab.visit("/")
  expect tab.address() == "/?street=1" and score(tab)[0] == "1"
}

test "of several things in an address, the builder comes first, then a street, then a night" {
  (address, name) = each(
    ("/?street=3&night=2027-01-08", "3. Earshot Terrace"),
    ("/?street=13&night=2027-01-08", "Penalty Close Jan 8, 2027"),
    ("/?street=3&builder", "My street"),
  )

  tab = open_tab(address)
  expect title(tab) == name and tab.address() == address
  expect tab.is_visible("Add a house") == (name == "My street")
}

test "a link that's refused doesn't fall back on a street in the same address" {
  tab = open_tab("/?built=x&street=3")
  expect tab.is_visible("That link doesn't hold a playable street")
    and tab.address() == "/?street=1"
}
