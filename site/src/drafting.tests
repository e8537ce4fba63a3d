import json
import test_tabs { BrowserTab, css, open_tab, wait }
import ./built { address_of }
import ./driving { change_this, choose, houses, open_builder, play, say_yes, score, title, verdict }
import ./samples { copy_of, grans_street }
import ./storage_keys { draft_key }

with test_tabs

fn is_asking_about(tab: BrowserTab, name: Str) -> Bool {
  tab.is_visible("Replace your draft “{name}”?")
}

fn five_house_builder() -> BrowserTab {
  tab = open_tab("/?builder")
  for _ in 0..2 { tab.click("Add a house") }
  expect verdict(tab) == "Par 4"
  tab
}

fn save_elsewhere(tab: BrowserTab, draft: Draft, is_heard: Bool = true) {
  tab.store(:local, draft_key, json.encode(link.code_of(draft)), is_heard: is_heard)
}

test "Change this street asks first, Cancel changes nothing, and Undo takes back a Replace" {
  set_time_limit(120s)
  tab = five_house_builder()
  tab.visit("/?street=3")
  play(tab, "1R")
  before = tab.screen()
  tab.click(change_this)
  expect is_asking_about(tab, "My street") and tab.is_focused("Cancel")
  if each(false, true) { tab.click("Cancel") } else { tab.press("escape") }
  expect tab.screen() == before and score(tab)[0] == "1"
  tab.reload()
  open_builder(tab)
  expect houses(tab) == 5
  tab.back()
  tab.click(change_this)
  say_yes(tab)
  expect title(tab) == "Earshot Terrace"
  expect houses(tab) == 4 and verdict(tab) == "Par 3"
  tab.click("Undo")
  expect houses(tab) == 5
}

test "Enter twice, after winning a friend's street, asks and then cancels" {
  set_time_limit(120s)
  tab = five_house_builder()
  tab.visit("/{address_of(grans_street())}")
  play(tab, "1L 3L 1L 2R")
  wait(2s)
  tab.press("enter")
  expect is_asking_about(tab, "My street")
  tab.press("enter")
  expect not is_asking_about(tab, "My street") and tab.is_visible("Play again")
  tab.visit("/?builder")
  expect houses(tab) == 5
}

test "there's no question about the first draft, or about the street that's on show" {
  tab = open_tab("/?street=3")
  tab.click(change_this)
  expect tab.address() == "/?builder" and houses(tab) == 4
  tab.click("Add a house")
  _ = verdict(tab)
  tab.click("Play")
  tab.click(change_this)
  expect tab.address() == "/?builder" and houses(tab) == 5
}

test "a second tab asks about the draft that the first has made, and Cancel leaves its Undo" {
  other = open_tab("/?street=3")
  tab = five_house_builder()
  other.click(change_this)
  expect is_asking_about(other, "My street")
  other.click("Cancel")
  expect houses(tab) == 5
  tab.click("Undo")
  expect houses(tab) == 4
  other.click(change_this)
  say_yes(other)
  expect tab.value("Name") == "Earshot Terrace"
  other.click("Undo")
  expect tab.value("Name") == "My street" and houses(tab) == 4
}

test "a tab that missed another's edit still asks, and its Undo brings that draft back" {
  tab = open_tab("/?street=3")
  save_elsewhere(tab, copy_of(12), is_heard: false)
  tab.click(change_this)
  expect is_asking_about(tab, "Cup Final Way")
  say_yes(tab)
  tab.click("Undo")
  expect houses(tab) == 6
}

test "a yes is never taken for a draft that the question didn't name" {
  tab = five_house_builder()
  tab.visit("/?street=3")
  tab.click(change_this)
  is_heard = each(true, false)
  save_elsewhere(tab, copy_of(12), is_heard: is_heard)
  if not is_heard { say_yes(tab) }
  expect is_asking_about(tab, "Cup Final Way") and tab.is_focused("Cancel")
  expect tab.texts(css("#notices")).all(text => text.is_blank())
  say_yes(tab)
  expect houses(tab) == 4
  tab.click("Undo")
  expect houses(tab) == 6
}

test "nothing is replaced unasked when another tab changes the draft under the question" {
  tab = five_house_builder()
  other = open_tab("/?street=3")
  other.click(change_this)
  save_elsewhere(tab, each(Draft.first(), copy_of(3)))
  wait(1s)
  expect other.address() == "/?street=3" and other.is_focused("Cancel")
}

test "a draft that the browser wouldn't store is asked about too" {
  tab = open_tab("/?street=3")
  tab.set_storage_full(true)
  open_builder(tab)
  tab.type("Name", "Unsaved")
  tab.back()
  tab.click(change_this)
  expect is_asking_about(tab, "Unsaved")
  say_yes(tab)
  tab.click("Undo")
  expect tab.value("Name") == "Unsaved"
}

test "Back declines the question, and a result that comes up behind it leaves Cancel the focus" {
  set_time_limit(120s)
  tab = five_house_builder()
  choose(tab, "Kick-off Close")
  play(tab, "2L 2L")
  tab.click(change_this)
  wait(2s)
  expect tab.is_focused("Cancel")
  tab.back()
  expect tab.count(css("dialog")) == 0 and houses(tab) == 5
}
