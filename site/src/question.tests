import test_tabs { BrowserTab, css, open_tab, wait }
import ./driving { built_listed, play }

with test_tabs

const long_name = "Llanfairpwllgwyngyllgogerychwy"

fn yes() -> Text { css("dialog.confirm .danger") }

// The draft has a name of its own, and a game that's listed in Streets.
fn with_work_to_lose() -> BrowserTab {
  tab = open_tab("/?builder")
  tab.type("Name", long_name)
  tab.click("Play")
  play(tab, "2L")
  tab
}

test "a slow double tap doesn't get past Forget's question" {
  set_time_limit(120s)
  tab = with_work_to_lose()
  tab.resize(320, 568)
  tab.click("Streets")
  tab.tap("Forget {long_name}")
  wait(350ms)
  tab.tap(yes())
  expect tab.is_visible("Forget “{long_name}”?") and built_listed(tab).size == 1
  wait(650ms)
  tab.tap(yes())
  expect built_listed(tab) == []
}
