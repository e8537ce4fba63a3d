import test_tabs { BrowserTab, css, open_tab, wait }
import ./built { address_of }
import ./driving { open_builder, play, score, verdict }
import ./samples { grans_street }

with test_tabs

const change_this = "Change this street"

fn houses(tab: BrowserTab) -> Int { tab.count(css(".house")) }

fn is_asking_about(tab: BrowserTab, name: Str) -> Bool {
  tab.is_visible("Replace your draft “{name}”?")
}

fn five_house_builder() -> BrowserTab {
  tab = open_tab("/?builder")
  for _ in 0..2 { tab.click("Add a house") }
  expect verdict(tab) == "Par 4"
  tab
}

fn say_replace(tab: BrowserTab) {
  wait(1s)
  tab.click("Replace")
}

test "Change this street asks first, Cancel changes nothing, and Undo takes back a Replace" {
  set_time_limit(120s)
  tab = five_house_builder()
  tab.visit("/?street=3")
  play(tab, "1R")
  before = tab.screen()
  tab.click(change_this)
  expect is_asking_about(tab, "My street") and tab.is_focused("Cancel")
  if each(false, true) { tab.click("Cancel") } else { tab.press("escape") }
  expect tab.screen() == before and score(tab)[0] == "1"
  tab.reload()
  open_builder(tab)
  expect houses(tab) == 5
  tab.back()
  tab.click(change_this)
  say_replace(tab)
  expect tab.texts(css("header h2")) == ["Earshot Terrace"]
  expect houses(tab) == 4 and verdict(tab) == "Par 3"
  tab.click("Undo")
  expect houses(tab) == 5
}

test "Enter twice, after winning a friend's street, asks and then cancels" {
  set_time_limit(120s)
  tab = five_house_builder()
  tab.visit("/{address_of(grans_street())}")
  play(tab, "1L 3L 1L 2R")
  wait(2s)
  tab.press("enter")
  expect is_asking_about(tab, "My street")
  tab.press("enter")
  expect not is_asking_about(tab, "My street") and tab.is_visible("Play again")
  tab.visit("/?builder")
  expect houses(tab) == 5
}

test "there's no question about the first draft, or about the street that's on show" {
  tab = open_tab("/?street=3")
  tab.click(change_this)
  expect tab.address() == "/?builder" and houses(tab) == 4
  tab.click("Add a house")
  _ = verdict(tab)
  tab.click("Play")
  tab.click(change_this)
  expect tab.address() == "/?builder" and houses(tab) == 5
}

test "a second tab asks about the draft that the first has made, and Cancel leaves its Undo" {
  other = open_tab("/?street=3")
  tab = five_house_builder()
  other.click(change_this)
  expect is_asking_about(other, "My street")
  other.click("Cancel")
  expect houses(tab) == 5
  tab.click("Undo")
  expect houses(tab) == 4
}
