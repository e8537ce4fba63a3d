import test_tabs { BrowserTab, css, open_tab, role, wait }
import ../built { address_of }
import ../driving { built_listed, choose, games_listed, play, say_yes, score }
import ../samples { grans_street }
import ../storage_keys { is_entry_key, results_key }

with test_tabs

// This is Gran's street with No. 1's helper turned round. Its par is 6.
fn turned_street() -> Draft {
  var draft = grans_street(name: "Turned")
  draft.apply(:set_facing(0, :toward))
  draft
}

fn shout_on(tab: BrowserTab, draft: Draft, shouts: Str) {
  tab.visit("/{address_of(draft)}")
  play(tab, shouts)
}

fn ask_and_forget(tab: BrowserTab, name: Str) {
  tab.click("Forget {name}")
  say_yes(tab)
}

test "a built street is listed once it's been shouted on, under the name that it had then" {
  tab = open_tab("/{address_of(grans_street())}")
  tab.click("Streets")
  expect built_listed(tab) == []
  shout_on(tab, grans_street(), "1L 3L")
  tab.visit("/{address_of(grans_street(name: "Gran's Row"))}")
  tab.click("Streets")
  expect built_listed(tab) == ["<b>Zoë & Co? #1 | Par 4 | 2 shouts in"] and games_listed(tab) == []
  tab.click("Close")
  play(tab, "1L 2R")
  tab.click("Streets")
  expect built_listed(tab) == ["Gran's Row | Par 4, best 4"] and tab.count(css(".built .lit")) == 3
  expect tab.is_visible("0 of 36 stars")
}

test "the latest shout comes first, and opening a street or an Undo doesn't change the order" {
  tab = open_tab("/")
  shout_on(tab, grans_street(name: "Gran's Row"), "1L 3L")
  shout_on(tab, turned_street(), "1L")
  choose(tab, "Gran's Row")
  tab.click("Undo")
  tab.click("Streets")
  expect built_listed(tab) == ["Turned | Par 6 | 1 shout in", "Gran's Row | Par 4 | 1 shout in"]
  tab.click("Close")
  play(tab, "3L")
  tab.click("Streets")
  expect built_listed(tab) == ["Gran's Row | Par 4 | 2 shouts in", "Turned | Par 6 | 1 shout in"]
}

test "Forget asks first, and removes just that street, its best and its game" {
  tab = open_tab("/?street=1")
  play(tab, "2L 2L")
  shout_on(tab, grans_street(name: "Gran's Row"), "1L 3L 1L 2R")
  shout_on(tab, grans_street(name: "Gran's Row"), "1L")
  shout_on(tab, turned_street(), "1L")
  tab.click("Streets")
  tab.click("Forget Turned")
  tab.click("Cancel")
  expect built_listed(tab).size == 2
  ask_and_forget(tab, "Turned")
  expect built_listed(tab) == ["Gran's Row | Par 4, best 4 | 1 shout in"]

  // That was the street on show, so an Undo mustn't bring its game back.
  expect score(tab)[0] == "0" and tab.is_disabled("Undo")
  ask_and_forget(tab, "Gran's Row")
  expect built_listed(tab) == [] and tab.stored_keys(:local) == [results_key]
  expect tab.stored(:local, results_key) == `{"best":{"street-1":2}}`
  tab.visit("/{address_of(grans_street())}")
  expect score(tab) == ["0", "4", "0/3"]
}

test "two tabs share the list, and a tab keeps its game of a street that the other forgets" {
  (one, other) = (open_tab("/?street=1"), open_tab("/?street=1"))
  shout_on(one, grans_street(name: "Gran's Row"), "1L")
  one.click("Streets")
  shout_on(other, turned_street(), "1L 1L")
  expect built_listed(one) == ["Turned | Par 6 | 2 shouts in", "Gran's Row | Par 4 | 1 shout in"]
  ask_and_forget(one, "Turned")
  expect score(other)[0] == "2" and built_listed(one).size == 1
  other.click("Undo")
  expect built_listed(one)[0] == "Turned | Par 6 | 1 shout in"
}

test "a damaged entry is left out, and nothing else is lost" {
  tab = open_tab("/")
  shout_on(tab, turned_street(), "1L")
  key = tab.stored_keys(:local).first_where(it => is_entry_key(it)) else panic("it's unlisted")
  text = tab.stored(:local, key) else panic("it has no text")
  shout_on(tab, grans_street(name: "Gran's Row"), "1L")
  tab.store(:local, key, each("", "nonsense", text.replace(`"par":6`, `"par":5`)))
  tab.store(:local, "{key}-copied", text)
  tab.click("Streets")
  expect built_listed(tab) == ["Gran's Row | Par 4 | 1 shout in"]
  shout_on(tab, turned_street(), "1L")
  tab.click("Streets")
  expect built_listed(tab)[0] == "Turned | Par 6 | 2 shouts in"
}
