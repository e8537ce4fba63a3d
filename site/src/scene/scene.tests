// These read the drawing back, and compare it with places that were worked out by hand.
import test_tabs { css, open_tab, role }
import ../driving { keep_going, play }

with test_tabs

test "each landmark is drawn where the rules have it" {
  tab = open_tab("/?street=12")
  expect tab.attribute(role(:img, "the gasholder"), "transform") == "translate(318 224)"
  expect tab.attribute(role(:img, "the blimp"), "transform") == "translate(470 112)"
  expect tab.attribute(role(:img, "the flats"), "transform") == "translate(868 176)"
}

test "a green notch lies on the line to its transmitter" {
  // Crow Moor is 825 to the left of the last aerial and 292 above it, and a dial's radius is 54.
  tab = open_tab("/?street=12")
  expect tab.attribute(css(".house-6 .aerial"), "transform") == "translate(965 392)"
  expect tab.attribute(css(".house-6 [data-notch]:has(.good)"), "transform")
    == "translate(-50.9 -18.0)"
}

test "a clear house's beam comes from the transmitter that it points at" {
  tab = open_tab("/?street=8")
  expect tab.attribute(css(".house-3 .beam .good"), "d") == "M 720 80 L 455 392"
}

test "a blocked beam is crossed out on the landmark that blocks it" {
  // The line goes into the gasholder at (488, 229), and comes out at (379, 316).
  tab = open_tab("/?street=5")
  expect tab.attribute(css(".house-2 .stop"), "transform") == "translate(432 274)"
}

test "a relay to the left starts from the helper on the right" {
  // The third helper's feet are at (426, 544).
  tab = open_tab("/?street=8")
  tab.click(role(:button, "No. 4"))
  expect tab.attribute(css(".house-2 .relayed"), "d")?.starts_with("M 402 478 ") == true
  play(tab, "4R")
  expect tab.attribute(css(".repeat"), "transform") == "translate(426 458) scale(0.72)"
  expect tab.texts(css(".bubble text")) == ["Right a bit!", "Right a bit!"]
}

test "the letters on the markers and the gloves match their colors" {
  tab = open_tab("/")
  tab.click(role(:button, "No. 1"))
  expect tab.texts(css(".house-1 .left text")) == ["L", "L"]
  expect tab.texts(css(".house-1 .right text")) == ["R", "R"]
}

test "every bubble says to keep going, and a helper who relays once says it once" {
  // No. 2 has a picture only for the first of the seven notches.
  tab = open_tab("/?street=4")
  keep_going(tab, 1, "right")
  expect tab.texts(css(".first-hand text")) == ["Keep going right!"]
  expect tab.texts(css(".repeat text")) == ["Keep going right!"]
  play(tab, "4L")
  expect tab.texts(css(".first-hand text")) == ["Left a bit!"]
}
