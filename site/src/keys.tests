import test_tabs { css, open_tab, role, wait }
import ./driving { advice, score }

with test_tabs

test "a street can be played by keys alone" {
  tab = open_tab("/?street=2")
  for key in ["2", "left", "z", "right", "z", "y"] { tab.press(key) }
  tab.press("h")
  expect advice(tab) == "Try “Right a bit!” from No. 2. You can finish in 1 shout."
  tab.press("right")
  expect score(tab) == ["2", "2", "3/3"]
  wait(2s)
  tab.press("r")
  expect score(tab) == ["0", "2", "0/3"]
}

test "the result goes when Undo or Redo leaves the win" {
  tab = open_tab("/?street=1")
  for key in ["2", "left", "left", "r", "z"] { tab.press(key) }
  wait(2s)
  expect tab.count(css(".result")) == 1
  (key, shouts) = each(("z", "1"), ("y", "0"))
  tab.press(key)
  expect tab.count(css(".result")) == 0 and score(tab)[0] == shouts
}

test "a held key shouts once" {
  tab = open_tab("/")
  tab.press("2")
  tab.key_down("right")
  tab.key_repeat("right")
  tab.key_up("right")
  expect score(tab)[0] == "1"
}

test "the number of a door that isn't there picks nothing" {
  tab = open_tab("/")
  for key in ["4", "0", "left"] { tab.press(key) }
  expect score(tab)[0] == "0" and advice(tab) == "Pick a window to shout from."
}

test "keys don't reach the street while the help is open" {
  tab = open_tab("/")
  tab.press("2")
  tab.click("How to play")
  expect tab.has_text(role(:dialog), "Shout left") and tab.count(css("dialog li")) == 4
  tab.press("left")
  tab.press("escape")
  expect score(tab)[0] == "0"
  tab.press("left")
  expect score(tab)[0] == "1"
}
