import test_tabs { BrowserTab, css, open_tab, role, wait }
import ../driving {
  angle, change_this, games_listed, houses_with, places, play, set_house, stars_won, title, verdict,
}

with test_tabs

fn building_on(number: Int) -> BrowserTab {
  tab = open_tab("/?street={number}")
  tab.click(change_this)
  tab
}

test "removing a transmitter and a landmark makes a street of its own" {
  set_time_limit(120s)
  tab = open_tab("/?street=5")
  play(tab, "1L")
  tab.click(change_this)
  expect verdict(tab) == "Par 4"
  tab.click("Remove Beacon Hill")
  expect verdict(tab) == "No. 4 can't get a picture" and tab.is_disabled("Remove Crow Moor")
  expect houses_with(tab, ".notch.bad") == [4] and houses_with(tab, ".notch.good") == [1, 2, 3]
  tab.click("Remove Gasholder")
  expect verdict(tab) == "Par 5" and houses_with(tab, ".notch.bad") == []
  tab.click("Play")
  play(tab, "2L 3L 4R 4R 4R")
  wait(2s)
  expect stars_won(tab) == 3
  tab.click("Streets")
  expect tab.is_visible("0 of 36 stars") and games_listed(tab) == ["5: 1 shout in"]
}

// Presses Tab until the control has the focus, and then presses the keys.
fn by_keyboard(tab: BrowserTab, target: Str, keys: Str, times: Int = 1) {
  for _ in 0..60 {
    if not tab.is_focused(target) { tab.press("tab") }
  }

  expect tab.is_focused(target)
  for _ in 0..times { tab.press(keys) }
}

test "by the keyboard, two transmitters share a notch, and the aerial finds the unblocked one" {
  set_time_limit(3m)
  tab = open_tab("/?builder")
  by_keyboard(tab, "Add Transmitter", "enter")
  by_keyboard(tab, "Move Crow Moor", "right", times: 22)
  by_keyboard(tab, "Add Blimp", "space")
  expect places(tab) == ["280, 90", "490, 70", "0, 140"]
  set_house(tab, 1, "Aerial starts", "Pointing up and right")

  // No. 1's aerial is at (115, 404), so the bearings are 27.7 and 48.3 degrees.
  by_keyboard(tab, "Move Blimp right", "enter", times: 15)
  expect tab.attribute(css(".house-1 .beam .good"), "d") == "M 490 70 L 115 404"
  expect angle(tab, 1) == 48 and houses_with(tab, ".shut") == [1]
  by_keyboard(tab, "Move Blimp", "right", times: 20)
  expect tab.attribute(css(".house-1 .beam .good"), "d") == "M 280 90 L 115 404"
  expect angle(tab, 1) == 28 and houses_with(tab, ".shut") == [1]
  by_keyboard(tab, "Move Blimp", "left", times: 12)
  expect verdict(tab) == "No. 1 can't get a picture" and houses_with(tab, ".shut") == []
}

test "a held key is one step, Shift moves a piece finely, and a building doesn't rise" {
  tab = building_on(5)
  tab.focus("Move Gasholder")
  for key in ["up", "shift+left"] { tab.press(key) }
  tab.key_down("right")
  for _ in 0..3 { tab.key_repeat("right") }
  tab.key_up("right")
  expect places(tab)[2] == "407, 224" and not tab.is_visible("Move Gasholder up")
  tab.press("z")
  expect places(tab)[2] == "367, 224"
  tab.press("z")
  expect places(tab)[2] == "368, 224"
}

const picture = css(".stage > svg")

test "a drag by the mouse shows as it goes, stops at the limits, and is one step" {
  set_time_limit(120s)
  tab = building_on(5)
  tab.resize(each(320, 1280), 720)
  tab.point_at(picture, 420.0, 270.0)
  tab.pointer_down()
  tab.point_at(picture, 300.0, 100.0)
  x = places(tab)[2].cut(',').0.to_int() else panic("it has no place")
  expect (x - 248).abs() <= 3 and places(tab)[2].ends_with(", 224")
  tab.point_at(picture, 20.0, 400.0)
  expect tab.attribute(role(:img, "the gasholder"), "transform") == "translate(0 224)"
  expect houses_with(tab, ".notch.bad") == [1]
  tab.pointer_up()
  tab.point_at(picture, 300.0, 100.0)
  expect places(tab)[2] == "0, 224"
  tab.click("Undo")
  expect places(tab)[2] == "368, 224" and title(tab) == "Gasworks Street"
}

test "a finger drags a transmitter on a phone, and the drag outlasts an interruption and a reload" {
  set_time_limit(120s)
  tab = building_on(1)
  tab.resize(320, 568)
  tab.finger_down(picture, 490.0, 120.0)
  tab.finger_move(picture, 20.0, 500.0)
  if each(false, true) { tab.cancel_touch() } else { tab.finger_up() }
  expect places(tab) == ["60, 180"]
  tab.tap("Undo")
  expect places(tab) == ["490, 70"]
  tab.tap("Redo")
  tab.reload()
  expect places(tab) == ["60, 180"]
}

test "landmarks of one kind are told apart, and only the one that's named is removed" {
  tab = open_tab("/?builder")
  for _ in 0..3 { tab.click("Add Gasholder") }
  expect places(tab) == ["490, 70", "0, 224", "210, 224", "320, 224"]
  tab.click("Remove Gasholder 2")
  expect places(tab) == ["490, 70", "0, 224", "320, 224"] and tab.count(css(".landmark")) == 2
}

test "typing a name straight after a move is a step of its own" {
  tab = open_tab("/?builder")
  tab.click("Move Beacon Hill left")
  tab.type("Name", "Mine")
  tab.click("Undo")
  expect tab.value("Name") == "My street" and places(tab) == ["480, 70"]
}
