import test_tabs { css, open_tab, role, wait }
import ./driving { play }

with test_tabs

test "the widest street and all its controls fit the window, whatever its shape" {
  (width, height) = each((360, 640), (390, 800), (844, 390), (820, 1100), (1280, 720))
  tab = open_tab("/?street=12")
  tab.resize(width, height)
  expect not tab.overflows_horizontally(css("html"))
  for box in tab.bounding_boxes(css("button, .window")) {
    expect box.x >= 0.0 and box.x + box.width <= F64(width)
    expect box.y >= 0.0 and box.y + box.height <= F64(height)
  }

  expect tab.bounding_box(role(:button, "No. 6")).width >= 44.0
}

test "both shouts and Hint are in view on a large phone that's on its side" {
  tab = open_tab("/")
  tab.resize(960, 480)
  box = tab.bounding_box(each("Left a bit!", "Right a bit!", "Hint"))
  expect box.x + box.width <= 960.0
}

test "the street stays still while the advice changes and the result comes up" {
  (width, height) = each((390, 800), (1280, 720))
  tab = open_tab("/")
  tab.resize(width, height)
  before = tab.bounding_box(css(".stage"))
  tab.click("Hint")
  expect tab.bounding_box(css(".stage")) == before
  play(tab, "2L 2L")
  wait(2s)
  expect tab.bounding_box(css(".stage")) == before
}
