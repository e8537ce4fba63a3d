import math { pi }
import test_tabs { css, open_tab, role, wait }
import ./driving { advice, angle, houses_with, play, score }

with test_tabs

test "the street's transmitters and landmarks are drawn" {
  tab = open_tab("/?street=12")
  expect tab.texts(css(".caption")) == ["Crow Moor", "Beacon Hill"]
  expect tab.count(css(".landmark")) == 3
}

test "each dial marks the notches that work, and those that are blocked" {
  tab = open_tab("/?street=12")
  expect tab.count(css(".house-1 .notch.good")) == 1
  expect tab.count(css(".house-1 [data-notch='0'] .good")) == 1
  expect tab.count(css(".house-1 [data-notch='1'] .bad")) == 1
}

test "two shouts from the middle window clear the first street" {
  tab = open_tab("/")
  expect score(tab) == ["0", "2", "0/3"]
  play(tab, "2L")
  expect score(tab) == ["1", "2", "0/3"] and houses_with(tab, ".shut") == []
  expect tab.count(css(".firework")) == 0
  tab.click("Left a bit!")
  expect tab.count(css(".firework")) == 5
  expect score(tab) == ["2", "2", "3/3"] and advice(tab) == "Every screen is clear!"
  expect houses_with(tab, ".shut") == [1, 2, 3] and houses_with(tab, ".beam .good") == [1, 2, 3]

  // These are the bearings of the lamp at (490, 70) from the three aerials.
  expect [1, 2, 3].map(number => angle(tab, number)) == [48, 32, 6]
}

test "a helper who faces you wears his gloves, and turns his aerial, the other way round" {
  tab = open_tab("/?street=2")
  expect houses_with(tab, ".helper.toward") == [2]
  expect tab.attribute(css(".house-1 .left.glove"), "transform") == "translate(-29 -38)"
  expect tab.attribute(css(".house-2 .left.glove"), "transform") == "translate(29 -38)"
  before = [1, 2, 3].map(number => angle(tab, number))
  play(tab, "1R")

  // The first aerial goes on past the top, and doesn't spin back the long way.
  expect [1, 2, 3].map(number => angle(tab, number) - before[number - 1]) == [45, -45, 0]
}

test "nothing is shouted until a window is picked" {
  tab = open_tab("/")
  tab.press_in("Left a bit!", "enter")
  expect score(tab)[0] == "0" and advice(tab) == "Pick a window to shout from."
  tab.press_in(role(:button, "No. 1"), "space")
  expect advice(tab) == "No. 1 will be heard on roofs 1 and 2."
  expect houses_with(tab, "[aria-pressed='true']") == [1]
}

test "a window that has shut can't be shouted from" {
  tab = open_tab("/")
  play(tab, "1L 1L")
  expect advice(tab) == "No. 1 has a picture and has shut its window. Pick another."
  expect tab.is_disabled("Left a bit!")
  tab.press_in("Left a bit!", "enter")
  expect score(tab) == ["2", "2", "2/3"]
}

test "an aerial that points at a blocked transmitter gets no picture" {
  tab = open_tab("/?street=5")
  expect houses_with(tab, ".beam .stop") == [2] and houses_with(tab, ".shut") == []
  expect tab.attribute(css(".house-2 .beam .bad"), "d") == "M 660 90 L 285 392"
  expect tab.attribute(role(:button, "No. 2"), "aria-description")
    == "Snow, with Beacon Hill behind the gasholder. The aerial points up and right, and works "
      + "pointing up and left. The helper has his back to you. A shout from here reaches next door."
}

test "picking a window shows who would hear it, and who only by a relay" {
  tab = open_tab("/?street=8")
  expect houses_with(tab, ".shut") == [3, 5] and houses_with(tab, ".forecast") == []
  tab.click(role(:button, "No. 2"))
  expect advice(tab) == "No. 2 will be heard on roofs 1 to 4."
  expect houses_with(tab, ".direct") == [1, 2, 3] and houses_with(tab, ".relayed") == [4]
}

test "Gran is heard on her own roof, and the megaphone two doors away" {
  tab = open_tab("/?street=12")
  expect houses_with(tab, ".whisper") == [5] and houses_with(tab, ".megaphone") == [3]
  tab.click(role(:button, "No. 5"))
  expect advice(tab) == "No. 5 will be heard on its own roof only."
  tab.click(role(:button, "No. 3"))
  expect houses_with(tab, ".direct") == [1, 2, 3, 4, 5]
}

test "an aerial turns to where its L or R was shown" {
  tab = open_tab("/?street=2")
  (word, shout) = each(("left", "1L"), ("right", "1R"))
  number = each(1, 2)
  tab.click(role(:button, "No. 1"))
  place = tab.attribute(css(".house-{number} .marker.{word}"), "transform") else ""
  (x, some(y)) = place.replace("translate(", "").replace(")", "").cut(' ') else panic("{place}")
  shown = (x.to_float() else 0.0).atan2(-(y.to_float() else 0.0)) * 180.0 / pi
  play(tab, shout)
  expect angle(tab, number).floor_mod(360) == shown.round().to_int()?.floor_mod(360)
}

test "a relay is repeated aloud, and turns the relay's own aerial too" {
  tab = open_tab("/?street=4")
  expect houses_with(tab, ".shut") == [2]
  before = [1, 2, 3, 4].map(number => angle(tab, number))
  play(tab, "1L")
  expect tab.texts(css(".first-hand text")) == ["Left a bit!"]
  expect tab.texts(css(".repeat text")) == ["Left a bit!"]
  expect [1, 2, 3, 4].map(number => angle(tab, number) - before[number - 1]) == [-45, -45, 45, 0]
  expect houses_with(tab, ".shut") == [1, 3]
}

test "Undo and Redo step through the shouts, and a new shout drops the ones undone" {
  tab = open_tab("/")
  expect tab.is_disabled("Undo") and tab.is_disabled("Redo") and tab.is_disabled("Restart")
  play(tab, "1L 1L")
  tab.click("Undo")
  expect score(tab) == ["1", "2", "0/3"] and tab.count(css(".bubble")) == 0
  tab.click("Redo")
  expect score(tab) == ["2", "2", "2/3"]
  tab.click("Undo")
  play(tab, "3R")
  expect score(tab) == ["2", "2", "0/3"] and tab.is_disabled("Redo")
}

test "a shout that's refused is nothing to undo" {
  tab = open_tab("/?street=4")
  tab.press_in(role(:button, "No. 2"), "enter")
  tab.press_in("Left a bit!", "enter")
  expect tab.is_disabled("Undo")
}

test "Restart puts the street back, and can be undone" {
  tab = open_tab("/")
  play(tab, "1L 1L")
  tab.click("Restart")
  expect score(tab) == ["0", "2", "0/3"] and advice(tab) == "Pick a window to shout from."
  tab.click("Undo")
  expect score(tab) == ["2", "2", "2/3"]
}

test "a hint is for the position as it stands, and goes when that changes" {
  tab = open_tab("/")
  play(tab, "2R")
  tab.click("Hint")
  expect advice(tab) == "Try “Left a bit!” from No. 2. You can finish in 3 shouts."
  expect tab.texts(css(".hinted")) == ["Left a bit!"]
  tab.click("Undo")
  expect advice(tab) == "No. 2 will be heard on roofs 1 to 3." and tab.count(css(".hinted")) == 0
  tab.click("Hint")
  tab.click(role(:button, "No. 1"))
  expect tab.count(css(".hinted")) == 0
}

test "following the hints clears the last street in par" {
  set_time_limit(120s)
  tab = open_tab("/?street=12")
  for _ in 0..9 {
    tab.click("Hint")
    tab.click(css(".hinted"))
  }

  expect score(tab) == ["9", "9", "6/6"]
}

test "the sound stays muted after a reload" {
  tab = open_tab("/")
  tab.click("Mute")
  tab.reload()
  tab.click("Unmute")
  expect tab.is_visible("Mute")
}

// A screen reader says a control's label in place of what's written in it.
test "on every screen, only a control with no words of its own has a label" {
  tab = open_tab("/")
  if each(false, true) {
    play(tab, "2L 2L")
    wait(2s)
  }

  if each(none, some("Streets"), some("How to play")) is some(popup) { tab.click(popup) }
  labelled = tab.texts(css("a[aria-label], button[aria-label], [role='button'][aria-label]"))
  expect not labelled.is_empty() and labelled.filter(words => not words.is_blank()) == []
}

test "nothing that someone clicks or presses breaks the page" {
  set_time_limit(120s)
  tab = open_tab(each("/", "/?street=8", "/?night=2027-01-08"))
  tab.run_random_steps(60)
}
