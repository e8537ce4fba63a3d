import test_tabs { css, open_tab, role, wait }
import ./driving { advice, play, score, stars_won }

with test_tabs

test "a win at par earns three stars, and leads on to the next street" {
  tab = open_tab("/")
  play(tab, "2L 2L")
  expect not tab.is_visible("Next street")
  wait(2s)
  expect tab.is_visible("Every screen clear in 2 shouts. It can't be done in fewer.")
  expect tab.is_visible(role(:img, "3 of 3 stars")) and tab.is_focused("Next street")
  tab.click("Next street")
  expect tab.is_visible("2. Contrary Row") and score(tab) == ["0", "2", "0/3"]
  expect tab.is_disabled("Undo") and advice(tab) == "Pick a window to shout from."
  tab.back()
  expect tab.is_visible("1. Kick-off Close")
}

test "a worse win is scored as it was played, and leaves the best alone" {
  tab = open_tab("/")
  play(tab, "2R 2L 2L 2L")
  wait(2s)
  expect tab.is_visible("Every screen clear in 4 shouts. Par is 2.")
  expect stars_won(tab) == 2
  tab.click("Play again")
  play(tab, "2R 2R 2R 2R 2R 2R")
  wait(2s)
  expect tab.is_visible("Every screen clear in 6 shouts. Par is 2. Your best is 4.")
  expect stars_won(tab) == 1
}

test "a win that's undone at once shows no result" {
  tab = open_tab("/")
  play(tab, "2L 2L")
  tab.click("Undo")
  wait(2s)
  expect tab.count(css(".result")) == 0
  tab.click("Redo")
  wait(2s)
  expect tab.count(css(".result")) == 1
}

test "the last street leads to the list" {
  tab = open_tab("/?street=12")
  play(tab, "3L 2R 2R 1L 6L 6L 4R 6L 4R")
  wait(2s)
  tab.click("See your stars")
  expect tab.is_visible("3 of 36 stars")
}

test "the result goes when Undo or Redo leaves the win" {
  tab = open_tab("/?street=1")
  for key in ["2", "left", "left", "r", "z"] { tab.press(key) }
  wait(2s)
  expect tab.count(css(".result")) == 1
  (key, shouts) = each(("z", "1"), ("y", "0"))
  tab.press(key)
  expect tab.count(css(".result")) == 0 and score(tab)[0] == shouts
}

test "the headline goes by the stars" {
  tab = open_tab("/?street=1")
  for (shouts, expected) in [
    ("2L 2L", "In time for kick-off!"),
    ("2R 2L 2L 2L", "Only missed the first goal."),
    ("2R 2R 2R 2R 2R 2R", "There's still the second half."),
  ] {
    play(tab, shouts)
    wait(2s)
    expect tab.texts(css(".result h2")) == [expected]
    tab.click("Play again")
  }
}
