// These read the drawing back. The places that they expect were worked out by hand.
import math { pi }
import test_tabs { css, open_tab, role }
import ../driving { advice, angle, houses_with, keep_going, play }

with test_tabs

test "each landmark is drawn where the rules have it" {
  tab = open_tab("/?street=12")
  expect tab.attribute(role(:img, "the gasholder"), "transform") == "translate(318 224)"
  expect tab.attribute(role(:img, "the blimp"), "transform") == "translate(470 112)"
  expect tab.attribute(role(:img, "the flats"), "transform") == "translate(868 176)"
}

test "a green notch lies on the line to its transmitter" {
  // Crow Moor is 825 to the left of the last aerial and 292 above it, and a dial's radius is 54.
  tab = open_tab("/?street=12")
  expect tab.attribute(css(".house-6 .aerial"), "transform") == "translate(965 392)"
  expect tab.attribute(css(".house-6 [data-notch]:has(.good)"), "transform")
    == "translate(-50.9 -18.0)"
}

test "a clear house's beam comes from the transmitter that it points at" {
  tab = open_tab("/?street=8")
  expect tab.attribute(css(".house-3 .beam .good"), "d") == "M 720 80 L 455 392"
}

test "a blocked beam is crossed out on the landmark that blocks it" {
  // The line goes into the gasholder at (488, 229), and comes out at (379, 316).
  tab = open_tab("/?street=5")
  expect tab.attribute(css(".house-2 .stop"), "transform") == "translate(432 274)"
}

test "a relay to the left starts from the helper on the right" {
  // The third helper's feet are at (426, 544).
  tab = open_tab("/?street=8")
  tab.click(role(:button, "No. 4"))
  expect tab.attribute(css(".house-2 .relayed"), "d")?.starts_with("M 402 478 ") == true
  play(tab, "4R")
  expect tab.attribute(css(".repeat"), "transform") == "translate(426 458) scale(0.72)"
  expect tab.texts(css(".bubble text")) == ["Right a bit!", "Right a bit!"]
}

test "the letters on the markers and the gloves match their colors" {
  tab = open_tab("/")
  tab.click(role(:button, "No. 1"))
  expect tab.texts(css(".house-1 .left text")) == ["L", "L"]
  expect tab.texts(css(".house-1 .right text")) == ["R", "R"]
}

test "every bubble says to keep going, and a helper who relays once says it once" {
  // No. 2 has a picture only for the first of the seven notches.
  tab = open_tab("/?street=4")
  keep_going(tab, 1, "right")
  expect tab.texts(css(".first-hand text")) == ["Keep going right!"]
  expect tab.texts(css(".repeat text")) == ["Keep going right!"]
  play(tab, "4L")
  expect tab.texts(css(".first-hand text")) == ["Left a bit!"]
}

test "the street's transmitters and landmarks are drawn" {
  tab = open_tab("/?street=12")
  expect tab.texts(css(".caption")) == ["Crow Moor", "Beacon Hill"]
  expect tab.count(css(".landmark")) == 3
}

test "each dial marks the notches that work, and those that are blocked" {
  tab = open_tab("/?street=12")
  expect tab.count(css(".house-1 .notch.good")) == 1
  expect tab.count(css(".house-1 [data-notch='0'] .good")) == 1
  expect tab.count(css(".house-1 [data-notch='1'] .bad")) == 1
}

test "a helper who faces you wears his gloves, and turns his aerial, the other way round" {
  tab = open_tab("/?street=2")
  expect houses_with(tab, ".helper.toward") == [2]
  expect tab.attribute(css(".house-1 .left.glove"), "transform") == "translate(-29 -38)"
  expect tab.attribute(css(".house-2 .left.glove"), "transform") == "translate(29 -38)"
  before = [1, 2, 3].map(number => angle(tab, number))
  play(tab, "1R")

  // The first aerial goes on past the top, and doesn't spin back the long way.
  expect [1, 2, 3].map(number => angle(tab, number) - before[number - 1]) == [45, -45, 0]
}

test "an aerial that points at a blocked transmitter gets no picture" {
  tab = open_tab("/?street=5")
  expect houses_with(tab, ".beam .stop") == [2] and houses_with(tab, ".shut") == []
  expect tab.attribute(css(".house-2 .beam .bad"), "d") == "M 660 90 L 285 392"
  expect tab.attribute(role(:button, "No. 2"), "aria-description")
    == "Snow, with Beacon Hill behind the gasholder. The aerial points up and right, and works "
      + "pointing up and left. The helper has his back to you. A shout from here reaches next door."
}

test "picking a window shows who would hear it, and who only by a relay" {
  tab = open_tab("/?street=8")
  expect houses_with(tab, ".shut") == [3, 5] and houses_with(tab, ".forecast") == []
  tab.click(role(:button, "No. 2"))
  expect advice(tab) == "No. 2 will be heard on roofs 1 to 4."
  expect houses_with(tab, ".direct") == [1, 2, 3] and houses_with(tab, ".relayed") == [4]
}

test "Gran is heard on her own roof, and the megaphone two doors away" {
  tab = open_tab("/?street=12")
  expect houses_with(tab, ".whisper") == [5] and houses_with(tab, ".megaphone") == [3]
  tab.click(role(:button, "No. 5"))
  expect advice(tab) == "No. 5 will be heard on its own roof only."
  tab.click(role(:button, "No. 3"))
  expect houses_with(tab, ".direct") == [1, 2, 3, 4, 5]
}

test "an aerial turns to where its L or R was shown" {
  tab = open_tab("/?street=2")
  (word, shout) = each(("left", "1L"), ("right", "1R"))
  number = each(1, 2)
  tab.click(role(:button, "No. 1"))
  place = tab.attribute(css(".house-{number} .marker.{word}"), "transform") else ""
  (x, some(y)) = place.replace("translate(", "").replace(")", "").cut(' ') else panic("{place}")
  shown = (x.to_float() else 0.0).atan2(-(y.to_float() else 0.0)) * 180.0 / pi
  play(tab, shout)
  expect angle(tab, number).floor_mod(360) == shown.round().to_int()?.floor_mod(360)
}

test "a relay is repeated aloud, and turns the relay's own aerial too" {
  tab = open_tab("/?street=4")
  expect houses_with(tab, ".shut") == [2]
  before = [1, 2, 3, 4].map(number => angle(tab, number))
  play(tab, "1L")
  expect tab.texts(css(".first-hand text")) == ["Left a bit!"]
  expect tab.texts(css(".repeat text")) == ["Left a bit!"]
  expect [1, 2, 3, 4].map(number => angle(tab, number) - before[number - 1]) == [-45, -45, 45, 0]
  expect houses_with(tab, ".shut") == [1, 3]
}
