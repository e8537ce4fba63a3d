import test_tabs { BrowserTab, css, open_tab, role, wait }
import ../driving {
  advice, built_listed, change_this, choose, houses, houses_with, open_builder, pars_listed, play,
  say_yes, score, set_house, stars_won, title, verdict,
}
import ../storage_keys { draft_key, key_of_game }

with test_tabs

fn is_playable(tab: BrowserTab) -> Bool {
  expect tab.is_visible("Play") == tab.is_visible("Copy link")
  expect tab.is_visible("Play") == tab.is_visible("Link")
  tab.is_visible("Play")
}

test "the verdict follows each edit, Undo, Redo and a reload" {
  set_time_limit(120s)
  tab = open_tab("/")
  open_builder(tab)
  expect title(tab) == "My street" and verdict(tab) == "Par 2" and is_playable(tab)
  expect tab.stored_keys(:local) == [] and tab.is_disabled("Undo")
  set_house(tab, 2, "Helper faces", "Toward you")
  expect verdict(tab) == "Par 10" and houses_with(tab, ".helper.toward") == [2]
  set_house(tab, 1, "Voice", "Megaphone")
  expect verdict(tab) == "This street can't be cleared" and not is_playable(tab)
  tab.click("Undo")
  expect verdict(tab) == "Par 10" and tab.value("Voice") == "ordinary"
  tab.click("Redo")
  expect verdict(tab) == "This street can't be cleared"
  tab.reload()
  expect verdict(tab) == "This street can't be cleared" and tab.is_disabled("Undo")
  set_house(tab, 1, "Voice", "Ordinary")
  expect verdict(tab) == "Par 10"
  for number in [1, 2] {
    set_house(tab, number, "Aerial starts", "Pointing up and right")
  }

  set_house(tab, 3, "Aerial starts", "Pointing up")
  expect verdict(tab) == "Every screen is clear already" and not is_playable(tab)
  expect houses_with(tab, ".shut") == [1, 2, 3] and tab.count(css(".firework")) == 0
}

test "Undo goes back over a removed house, and over the copying of a street" {
  set_time_limit(120s)
  tab = open_tab("/?street=2")
  tab.click(change_this)
  tab.click("Add a house")
  expect verdict(tab) == "Par 4" and title(tab) == "Contrary Row"
  choose(tab, "Cup Final Way")
  tab.click(change_this)
  say_yes(tab)
  expect verdict(tab) == "Par 9" and tab.is_disabled("Add a house") and tab.is_disabled("Add Blimp")
  tab.click("Remove the last")
  expect verdict(tab) == "Par 8"
  expect tab.attribute(role(:img, "the flats"), "transform") == "translate(826 176)"
  tab.click("Undo")
  expect verdict(tab) == "Par 9"
  expect tab.attribute(role(:img, "the flats"), "transform") == "translate(868 176)"
  tab.click("Undo")
  expect verdict(tab) == "Par 4" and houses(tab) == 4
}

test "a house that's added is chosen, and is again when Redo brings it back" {
  tab = open_tab("/?builder")
  chosen = css("[role='tab'][aria-selected='true']")
  tab.click("Add a house")
  expect houses(tab) == 4 and tab.texts(chosen) == ["No. 4"]
  tab.press("z")
  expect houses(tab) == 3 and tab.texts(chosen) == ["No. 3"]
  tab.press("y")
  expect houses(tab) == 4 and tab.texts(chosen) == ["No. 4"]
}

test "on a list, each change that a held key makes is a step" {
  tab = open_tab("/?builder")
  choice = css(".start option:checked")
  tab.focus("Aerial starts")
  tab.key_down("down")
  for _ in 0..3 { tab.key_repeat("down") }
  tab.key_up("down")
  expect tab.texts(choice) == ["Pointing up and left"]
  tab.click("Undo")
  expect tab.texts(choice) == ["Pointing left"]
}

test "an earlier draft's verdict is never shown while a long street is being solved" {
  set_time_limit(120s)
  tab = open_tab("/?street=12")
  tab.click(change_this)
  expect verdict(tab) == "Par 9"
  always(
    () => tab.texts(css(".verdict")) != ["Par 9"] or houses(tab) == 6,
    () => {
      tab.click("Remove the last")
      expect tab.is_visible("Working out the par…") and not is_playable(tab)
      expect verdict(tab) == "Par 8"
    },
  )

  // A name makes no difference, so it needs no new search.
  tab.type("Name", "Shorter")
  expect tab.texts(css(".verdict")) == ["Par 8"]
}

test "a street goes to a friend by its link, and comes back to be renamed and changed" {
  set_time_limit(120s)
  builder = open_tab("/?builder")
  set_house(builder, 2, "Voice", "Gran")
  builder.type("Name", "<b>Zoë & Co? #1")
  builder.click("Copy link")
  link = builder.value("Link")
  expect link.starts_with("http") and builder.copied() == link and builder.is_visible("Copied.")

  tab = open_tab("/?{link.cut('?').1 else ""}", browser: "friend")
  expect title(tab) == "<b>Zoë & Co? #1" and score(tab) == ["0", "4", "0/3"]
  play(tab, "1L 3L 1L 2R")
  wait(2s)
  tab.click(css(".result button", text: change_this))
  tab.type("Name", "Gran's Row")
  tab.click("Play")
  play(tab, "1L")
  tab.click("Streets")
  expect built_listed(tab) == ["Gran's Row | Par 4, best 4 | 1 shout in"]
  tab.click("Close")
  tab.click(change_this)
  set_house(tab, 1, "Helper faces", "Toward you")
  tab.click("Play")
  play(tab, "1L")
  tab.click("Streets")
  expect built_listed(tab)
    == ["Gran's Row | Par 6 | 1 shout in", "Gran's Row | Par 4, best 4 | 1 shout in"]
}

test "the first draft is a puzzle of its own, and opens afresh after a win" {
  tab = open_tab("/")
  play(tab, "2L 2L")
  open_builder(tab)
  tab.click("Play")
  play(tab, "2R 2L 2L 2L")
  wait(2s)
  expect stars_won(tab) == 2
  tab.click("Streets")
  expect tab.is_visible("3 of 36 stars") and pars_listed(tab)[0] == "Par 2, best 2"
  expect built_listed(tab) == ["My street | Par 2, best 4"]
  tab.click("Build a street")
  tab.click("Play")
  expect score(tab) == ["0", "2", "0/3"]
}

test "building changes no game, and the game's keys don't reach it" {
  tab = open_tab("/?street=3")
  play(tab, "1R 4R")
  tab.click(change_this)
  expect verdict(tab) == "Par 3" and houses_with(tab, ".shut") == []
  tab.click("Add a house")
  for key in ["1", "left", "r", "h", "z"] { tab.press(key) }
  expect houses(tab) == 4
  expect tab.stored_keys(:local).sorted() == [draft_key, key_of_game("street-3")]
  tab.back()
  expect score(tab) == ["2", "3", "1/4"] and advice(tab) == "Pick a window to shout from."
}

test "a night can be changed too, under its own name" {
  tab = open_tab("/?night=2027-01-08")
  tab.click(change_this)
  expect title(tab) == "Penalty Close" and verdict(tab) == "Par 6"
}

test "a name stops at 30 characters, a blank one is My street, and typing one is one step" {
  tab = open_tab("/?street=2")
  tab.click(change_this)
  tab.type("Name", "zy".repeat(16))
  expect title(tab) == "zy".repeat(15) and tab.value("Name") == "zy".repeat(15)
  tab.click("Undo")
  expect tab.value("Name") == "Contrary Row"
  tab.type("Name", "  ")
  tab.reload()
  tab.click("Play")
  expect title(tab) == "My street" and score(tab)[1] == "2"
}

test "a damaged draft starts afresh" {
  tab = open_tab("/?street=5")
  tab.click(change_this)
  text = tab.stored(:local, draft_key) else panic("it wasn't saved")
  tab.visit("/?street=1")
  tab.store(:local, draft_key, each("", "[]", text.first_bytes(40), text.replace("Wy", "Wz")))
  tab.visit("/?builder")
  expect title(tab) == "My street" and verdict(tab) == "Par 2"
}

test "two tabs share the one draft, and neither's Undo erases the other's work" {
  (one, other) = (open_tab("/?builder"), open_tab("/?builder"))
  one.click("Add a house")
  expect houses(other) == 4
  set_house(other, 4, "Voice", "Gran")
  expect houses_with(one, ".whisper") == [4] and one.is_disabled("Undo")
  other.click("Undo")
  expect houses_with(one, ".whisper") == [] and houses(one) == 4
}

test "if the browser won't store anything, a street can still be built, played and changed" {
  tab = open_tab("/?builder")
  tab.set_storage_full(true)
  set_house(tab, 2, "Voice", "Gran")
  expect tab.has_text(css(".alert"), "won't keep the draft")
  tab.hide()
  tab.show()
  tab.store(:local, "another", none)
  tab.click("Play")
  expect score(tab) == ["0", "4", "0/3"]
  tab.back()
  expect verdict(tab) == "Par 4"
  tab.click("Undo")
  expect verdict(tab) == "Par 2"
}

test "nothing that someone clicks or presses breaks the builder" {
  set_time_limit(120s)
  open_tab("/?builder").run_random_steps(60)
}
