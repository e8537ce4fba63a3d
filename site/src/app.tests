import test_tabs { css, open_tab }

with test_tabs

test "the street's transmitters and landmarks are drawn" {
  tab = open_tab("/")
  expect tab.texts(css(".transmitter text")) == ["Crow Moor", "Beacon Hill"]
  expect tab.count(css(".landmark")) == 3
}
