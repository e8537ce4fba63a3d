import test_tabs { css, open_tab, role, wait }
import ./driving { advice, open_builder, places, play, score, set_house, stars_won, verdict }
import ./storage_keys { draft_key }

with test_tabs

test "a street can be played by keys alone" {
  tab = open_tab("/?street=2")
  for key in ["2", "left", "z", "right", "z", "y"] { tab.press(key) }
  tab.press("h")
  expect advice(tab) == "Try “Right a bit!” from No. 2. You can finish in 1 shout."
  tab.press("right")
  expect score(tab) == ["2", "2", "3/3"]
  wait(2s)
  tab.press("r")
  expect score(tab) == ["0", "2", "0/3"]
}

test "a held key shouts once" {
  tab = open_tab("/")
  tab.press("2")
  tab.key_down("right")
  tab.key_repeat("right")
  tab.key_up("right")
  expect score(tab)[0] == "1"
}

test "a held Shift and arrow doesn't keep going from the next window that's picked" {
  tab = open_tab("/?street=2")
  tab.press("1")
  for key in ["shift", "right"] { tab.key_down(key) }
  tab.click(role(:button, "No. 3"))
  tab.key_repeat("right")
  for key in ["right", "shift"] { tab.key_up(key) }
  expect score(tab)[0] == "2"
}

test "Shift with an arrow keeps going, and the hint then counts single shouts" {
  tab = open_tab("/?street=3")
  for key in ["2", "shift+right"] { tab.press(key) }
  expect score(tab) == ["2", "3", "3/4"]
  tab.press("h")
  expect advice(tab).ends_with("You can finish in 2 shouts.") and advice(tab).contains(" a bit!")
  play(tab, "4R 2L")
  wait(2s)
  expect tab.is_visible("Every screen clear in 4 shouts. Par is 3.")
  expect stars_won(tab) == 2
}

test "Shift with an arrow moves a transmitter in the builder, and keeps going once it's played" {
  set_time_limit(120s)
  tab = open_tab("/?street=2")
  tab.press("1")
  open_builder(tab)
  set_house(tab, 2, "Voice", "Gran")
  tab.click("Add Transmitter")
  for (name, moved) in [("Crow Moor", "61, 90 | 490, 70"), ("Beacon Hill", "60, 90 | 491, 70")] {
    tab.press_in("Move {name}", "shift+right")
    expect places(tab).join(" | ") == moved
    tab.click("Undo")
    expect places(tab) == ["60, 90", "490, 70"]
  }

  expect tab.stored_keys(:local) == [draft_key]
  tab.click("Undo")
  expect verdict(tab) == "Par 4"
  tab.click("Play")
  for key in ["2", "shift+left"] { tab.press(key) }
  expect score(tab) == ["2", "4", "1/3"]
}

test "the help explains Keep going, and its keys don't reach the street from there" {
  tab = open_tab("/")
  tab.press("2")
  tab.click("How to play")
  expect tab.has_text(role(:dialog), "or Shift with ← or →, repeats a shout until the picked house")
  expect tab.has_text(css(".sheet"), "Keep going left") and tab.has_text(css(".sheet"), "Shift")
  for key in ["shift+left", "escape"] { tab.press(key) }
  expect score(tab)[0] == "0"
}

test "the number of a door that isn't there picks nothing" {
  tab = open_tab("/")
  for key in ["4", "0", "left"] { tab.press(key) }
  expect score(tab)[0] == "0" and advice(tab) == "Pick a window to shout from."
}

test "keys don't reach the street while the help is open" {
  tab = open_tab("/")
  tab.press("2")
  tab.click("How to play")
  expect tab.has_text(role(:dialog), "Shout left") and tab.count(css("dialog li")) == 4
  tab.press("left")
  tab.press("escape")
  expect score(tab)[0] == "0"
  tab.press("left")
  expect score(tab)[0] == "1"
}
