import test_tabs { BrowserTab, css, open_tab, role, wait }
import ./driving {
  advice, angle, built_listed, games_listed, houses_with, keep_going, open_builder, play, score,
  set_house, stars_won, verdict,
}
import ./storage_keys { key_of_game }

with test_tabs

fn points(tab: BrowserTab, number: Int, direction: Str) -> Bool {
  description = tab.attribute(role(:button, "No. {number}"), "aria-description") else ""
  description.contains("The aerial points {direction}, ")
}

test "nothing is shouted until a window is picked" {
  tab = open_tab("/")
  tab.press_in("Left a bit!", "enter")
  expect score(tab)[0] == "0" and advice(tab) == "Pick a window to shout from."
  tab.press_in(role(:button, "No. 1"), "space")
  expect advice(tab) == "No. 1 will be heard on roofs 1 and 2."
  expect houses_with(tab, "[aria-pressed='true']") == [1]
}

test "a window that has shut can't be shouted from" {
  tab = open_tab("/")
  play(tab, "1L 1L")
  expect advice(tab) == "No. 1 has a picture and has shut its window. Pick another."
  expect tab.is_disabled("Left a bit!")
  tab.press_in("Left a bit!", "enter")
  expect score(tab) == ["2", "2", "2/3"]
}

test "Undo and Redo step through the shouts, and a new shout drops the ones undone" {
  tab = open_tab("/")
  expect tab.is_disabled("Undo") and tab.is_disabled("Redo") and tab.is_disabled("Restart")
  play(tab, "1L 1L")
  tab.click("Undo")
  expect score(tab) == ["1", "2", "0/3"] and tab.count(css(".bubble")) == 0
  tab.click("Redo")
  expect score(tab) == ["2", "2", "2/3"]
  tab.click("Undo")
  play(tab, "3R")
  expect score(tab) == ["2", "2", "0/3"] and tab.is_disabled("Redo")
}

test "a shout that's refused is nothing to undo" {
  tab = open_tab("/?street=4")
  tab.press_in(role(:button, "No. 2"), "enter")
  tab.press_in("Left a bit!", "enter")
  expect tab.is_disabled("Undo")
}

test "Restart puts the street back, and can be undone" {
  tab = open_tab("/")
  play(tab, "1L 1L")
  tab.click("Restart")
  expect score(tab) == ["0", "2", "0/3"] and advice(tab) == "Pick a window to shout from."
  tab.click("Undo")
  expect score(tab) == ["2", "2", "2/3"]
}

test "a hint is for the position as it stands, and goes when that changes" {
  tab = open_tab("/")
  play(tab, "2R")
  tab.click("Hint")
  expect advice(tab) == "Try “Left a bit!” from No. 2. You can finish in 3 shouts."
  expect tab.texts(css(".hinted")) == ["Left a bit!"]
  tab.click("Undo")
  expect advice(tab) == "No. 2 will be heard on roofs 1 to 3." and tab.count(css(".hinted")) == 0
  tab.click("Hint")
  tab.click(role(:button, "No. 1"))
  expect tab.count(css(".hinted")) == 0
}

test "following the hints clears the last street in par" {
  set_time_limit(120s)
  tab = open_tab("/?street=12")
  for _ in 0..9 {
    tab.click("Hint")
    tab.click(css(".hinted"))
  }

  expect score(tab) == ["9", "9", "6/6"]
}

test "keeping going wins street 1 the short way or the long, and counts every notch" {
  tab = open_tab("/?street=1")
  keep_going(tab, 2, "left")
  expect score(tab) == ["2", "2", "3/3"]
  wait(2s)
  expect tab.is_visible("Every screen clear in 2 shouts. It can't be done in fewer.")
  expect stars_won(tab) == 3
  tab.click("Play again")
  keep_going(tab, 2, "right")
  wait(2s)
  expect tab.is_visible("Every screen clear in 6 shouts. Par is 2. Your best is 2.")
  expect stars_won(tab) == 1
}

test "keeping going needs an open window, and is one step for Undo and Redo" {
  tab = open_tab("/?street=2")
  buttons = ["Keep going left!", "Keep going right!"]
  for button in buttons { tab.press_in(button, "enter") }
  expect score(tab) == ["0", "2", "0/3"] and tab.is_disabled("Undo")
  expect buttons.all(button => tab.is_disabled(button)) and tab.stored_keys(:local) == []
  keep_going(tab, 1, "right")
  expect score(tab) == ["2", "2", "2/3"]
  for button in buttons { tab.press_in(button, "enter") }
  expect score(tab) == ["2", "2", "2/3"] and buttons.all(button => tab.is_disabled(button))
  tab.click("Undo")
  expect score(tab) == ["0", "2", "0/3"] and tab.is_disabled("Undo")
  tab.click("Redo")
  expect score(tab) == ["2", "2", "2/3"]
}

test "after a break, Undo takes a press's shouts back one at a time" {
  tab = open_tab("/?street=2")
  keep_going(tab, 1, "right")
  for button in ["Undo", "Redo"] { tab.click(button) }
  tab.reload()
  expect score(tab) == ["2", "2", "2/3"]
  tab.click("Streets")
  expect games_listed(tab) == ["2: 2 shouts in"]
  tab.press("escape")
  tab.click("Undo")
  expect score(tab) == ["1", "2", "0/3"]
}

test "of two green notches, keeping going stops at the first that it comes to" {
  tab = open_tab("/?street=11")
  expect tab.count(css(".house-3 .notch.good")) == 2
  keep_going(tab, 3, "right")
  expect score(tab) == ["2", "8", "3/6"] and points(tab, 3, "up and right")
  tab.click("Undo")
  keep_going(tab, 3, "left")
  expect score(tab) == ["5", "8", "3/6"] and points(tab, 3, "up")
}

test "keeping going passes a blocked notch, and goes the long way round" {
  tab = open_tab("/?street=12")
  expect tab.count(css(".house-5 [data-notch='7'] .bad")) == 1
  before = [1, 2, 3, 4, 5, 6].map(number => angle(tab, number))
  keep_going(tab, 5, "right")
  expect score(tab) == ["6", "9", "2/6"] and points(tab, 5, "up")

  // Beacon Hill's bearing is 14 degrees short of a whole turn.
  expect before[4] == 73 and angle(tab, 5) == 346
  expect [1, 2, 3, 4, 6].all(number => angle(tab, number) == before[number - 1])
}

test "keeping going lists a built street, and saves its game" {
  set_time_limit(120s)
  tab = open_tab("/")
  open_builder(tab)
  set_house(tab, 2, "Voice", "Gran")
  expect verdict(tab) == "Par 4"
  tab.click("Play")
  keep_going(tab, 2, "left")
  expect score(tab) == ["2", "4", "1/3"]
  tab.click("Streets")
  expect built_listed(tab) == ["My street | Par 4 | 2 shouts in"]
}

test "on a night, a press is saved just as the shouts that it stands for would be" {
  set_time_limit(120s)
  address = "/?night=2027-01-08"
  (tab, other) = (open_tab(address), open_tab(address, browser: "other"))
  keep_going(tab, 1, "left")
  while not houses_with(other, ".shut").has(1) { play(other, "1L") }
  key = key_of_game("night-2027-01-08")
  expect score(tab) == score(other) and (score(tab)[0].to_int() else 0) > 1
  expect tab.stored(:local, key) is some(text) and other.stored(:local, key) == text
}

test "a hint lights up only a single shout, and goes when the player keeps going" {
  tab = open_tab("/?street=2")
  tab.click("Hint")
  expect tab.texts(css(".hinted")) == ["Right a bit!"]
  tab.click("Keep going left!")
  expect tab.count(css(".hinted")) == 0
}
