import test_tabs { css, open_tab }

with test_tabs

test "the street's transmitters and landmarks are drawn" {
  tab = open_tab("/")
  expect tab.texts(css(".transmitter text")) == ["Crow Moor", "Beacon Hill"]
  expect tab.count(css(".landmark")) == 3
}

test "each dial marks the notches that work, and those that are blocked" {
  tab = open_tab("/")
  expect tab.count(css(".house-1 .notch.good")) == 1
  expect tab.count(css(".house-1 [data-notch='0'] .good")) == 1
  expect tab.count(css(".house-1 [data-notch='1'] .bad")) == 1
}
