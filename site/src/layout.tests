import json { Json }
import test_tabs { css, open_tab, role, wait }
import ./built { address_of }
import ./driving { change_this, play, verdict }
import ./samples { grans_street }

with test_tabs

test "the widest street and all its controls fit the window, whatever its shape" {
  (width, height) = each((360, 640), (390, 800), (844, 390), (820, 1100), (1280, 720))
  tab = open_tab("/?street=12")
  tab.resize(width, height)
  expect not tab.overflows_horizontally(css("html"))
  for box in tab.bounding_boxes(css("button, .window")) {
    expect box.x >= 0.0 and box.x + box.width <= F64(width)
    expect box.y >= 0.0 and box.y + box.height <= F64(height)
  }

  expect tab.bounding_box(role(:button, "No. 6")).width >= 44.0
}

test "both shouts and Hint are in view on a large phone that's on its side" {
  tab = open_tab("/")
  tab.resize(960, 480)
  box = tab.bounding_box(each("Left a bit!", "Right a bit!", "Hint"))
  expect box.x + box.width <= 960.0
}

// test/windows.mjs sweeps these too.
const window_sizes: Str = embed "window_sizes.json"

data Sizes is Json { widths: List<Int>, heights: List<Int> }

test "at every size, the controls and the result fit across, and down if there's room" {
  set_time_limit(3m)
  tab = open_tab("/?street=1")
  tab.set_reduced_motion(true)
  if each(false, true) {
    play(tab, "2L 2L")
    wait(2s)
    expect tab.is_visible("Next street")
  } else {
    tab.click("Hint")
  }

  sizes = json.decode<Sizes>(window_sizes)
  for width in sizes.widths {
    for height in sizes.heights {
      tab.resize(width, height)
      has_room = height >= 568 or (width >= 568 and height >= 320)
      for box in tab.bounding_boxes(css("a, button, .window, .advice, .score")) {
        expect box.x >= 0.0 and box.x + box.width <= F64(width)
        if has_room { expect box.y >= 0.0 and box.y + box.height <= F64(height) }
      }
    }
  }
}

test "Keep going is under its own shout, smaller, and in view under the longest story" {
  set_time_limit(120s)
  tab = open_tab("/?street=4")
  for (width, height) in [(320, 568), (568, 320), (568, 512), (800, 512), (1280, 720)] {
    tab.resize(width, height)
    expect not tab.overflows_horizontally(css(".shouts > button"))
    for word in ["left", "right"] {
      shout = tab.bounding_box(css(".shout.{word}"))
      box = tab.bounding_box("Keep going {word}!")
      expect box.x == shout.x and box.y > shout.y + shout.height
      expect 32.0 <= box.height < shout.height and box.y + box.height <= F64(height)
    }
  }
}

test "the street stays still while the advice changes and the result comes up" {
  set_time_limit(120s)
  (width, height) = each((320, 568), (390, 800), (568, 512), (800, 512), (1280, 720))
  tab = open_tab("/")
  tab.resize(width, height)
  before = tab.bounding_box(css(".stage"))
  tab.click("Hint")
  expect tab.bounding_box(css(".stage")) == before
  play(tab, "2L 2L")
  wait(2s)
  expect tab.bounding_box(css(".stage")) == before
}

test "on a phone, street 12's markers and notches are large enough to read, and cover no face" {
  tab = open_tab("/?street=12")
  tab.resize(390, 800)
  tab.click(role(:button, "No. 2"))
  wait(1s)
  markers = tab.bounding_boxes(css(".marker circle"))
  expect markers.size == 6 and markers.all(box => box.width >= 13.5)
  expect tab.bounding_boxes(css(".notch.good")).all(box => box.width >= 9.0)
  expect tab.bounding_boxes(css(".notch.bad")).all(box => box.width >= 6.0)
  for face in tab.bounding_boxes(css(".helper.toward .skin[r='15']")) {
    expect not markers.any(box => box.overlaps(face))
  }
}

test "at every size, the builder fits across, and its picture and verdict stay in view" {
  set_time_limit(3m)
  tab = open_tab("/?street=12")
  tab.set_reduced_motion(true)
  tab.click(change_this)
  tab.type("Name", "W".repeat(30))
  expect verdict(tab) == "Par 9"
  for (width, height) in [
    (320, 568), (390, 800), (568, 320), (799, 1100), (844, 390), (1280, 720),
  ] {
    tab.resize(width, height)
    expect not tab.overflows_horizontally(css("html, .settings"))
    for box in tab.bounding_boxes(css("a, button, input, select, h2, .stage")) {
      expect box.x >= 0.0 and box.x + box.width <= F64(width)
    }

    for box in tab.bounding_boxes(css(".stage, .verdict, .sharing, .history")) {
      expect box.y >= 0.0 and box.y + box.height <= F64(height)
    }
  }
}

test "the builder's picture stays still as the verdict changes" {
  set_time_limit(120s)
  (width, height) = each((320, 568), (1280, 720))
  tab = open_tab("/?street=5")
  tab.resize(width, height)
  tab.click(change_this)
  before = tab.bounding_box(css(".stage"))
  tab.click("Remove Beacon Hill")
  expect verdict(tab) == "No. 4 can't get a picture" and tab.bounding_box(css(".stage")) == before
}

test "the longest name, its result and its entry in Streets fit the smallest phone" {
  set_time_limit(120s)
  tab = open_tab("/{address_of(grans_street(name: "W".repeat(30)))}")
  tab.set_reduced_motion(true)
  tab.resize(320, 568)
  play(tab, "1L 3L 1L 2R")
  wait(2s)
  for box in tab.bounding_boxes(css("a, button, h2")) {
    expect box.x >= 0.0 and box.x + box.width <= 320.0 and box.y + box.height <= 568.0
  }

  tab.click("Streets")
  expect not tab.overflows_horizontally(css("dialog"))
}

test "street 12 is large enough to play in a small window that's wider than it's tall" {
  set_time_limit(120s)
  tab = open_tab("/?street=12")
  for (width, height) in [(360, 340), (320, 256), (412, 400)] {
    tab.resize(width, height)
    expect tab.bounding_boxes(css(".window")).all(box => box.width >= 36.0)
    expect not tab.overflows_horizontally(css("html"))
  }
}

test "the builder fits across a small window that's wider than it's tall" {
  tab = open_tab("/?builder")
  tab.resize(320, 300)
  expect verdict(tab) == "Par 2" and not tab.overflows_horizontally(css("html"))
}
