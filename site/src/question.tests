import test_tabs { BrowserTab, css, open_tab, wait }
import ./driving { built_listed, change_this, choose, play }

with test_tabs

const long_name = "Llanfairpwllgwyngyllgogerychwy"

fn yes() -> Text { css("dialog.confirm .danger") }

// The draft has a name of its own, and a game that's listed in Streets.
fn with_work_to_lose() -> BrowserTab {
  tab = open_tab("/?builder")
  tab.type("Name", long_name)
  tab.click("Play")
  play(tab, "2L")
  tab
}

test "a slow double tap doesn't get past Forget's question" {
  set_time_limit(120s)
  tab = with_work_to_lose()
  tab.resize(320, 568)
  tab.click("Streets")
  tab.tap("Forget {long_name}")
  wait(350ms)
  tab.tap(yes())
  expect tab.is_visible("Forget “{long_name}”?") and built_listed(tab).size == 1
  wait(650ms)
  tab.tap(yes())
  expect built_listed(tab) == []
}

type Question = forget | replace

fn bring_up(tab: BrowserTab, question: Question) {
  if question is :replace { choose(tab, "Earshot Terrace") } else { tab.click("Streets") }
  tab.click(if question is :replace { change_this } else { "Forget {long_name}" })
}

fn all_saved(tab: BrowserTab) -> List<Text?> {
  tab.stored_keys(:local).map(key => tab.stored(:local, key))
}

test "each question, each time it's asked, takes no tap or click for 0.6 seconds, and then does" {
  set_time_limit(3m)
  tab = with_work_to_lose()
  (question, by_finger) = (each(Question.all), each(false, true))
  before = all_saved(tab)
  bring_up(tab, question)
  wait(1s)
  tab.click("Cancel")
  if question is :forget { tab.click("Close") }
  bring_up(tab, question)
  for pause in [0ms, 200ms, 200ms, 150ms] {
    wait(pause)
    if by_finger { tab.tap(yes()) } else { tab.click(yes()) }
    expect tab.is_visible(yes()) and tab.is_focused("Cancel") and all_saved(tab) == before
  }

  wait(100ms)
  if by_finger { tab.tap(yes()) } else { tab.click(yes()) }
  expect not tab.is_visible(yes()) and all_saved(tab) != before
}

test "Cancel, and a yes by the keyboard, needn't wait" {
  set_time_limit(120s)
  tab = with_work_to_lose()
  before = all_saved(tab)
  bring_up(tab, each(Question.all))
  is_sure = each(false, true)
  if is_sure { tab.press_in(yes(), "enter") } else { tab.click("Cancel") }
  expect not tab.is_visible(yes()) and (all_saved(tab) != before) == is_sure
}

test "a question shows the whole of a long name on the smallest phone" {
  set_time_limit(120s)
  tab = with_work_to_lose()
  tab.resize(320, 568)
  bring_up(tab, each(Question.all))
  expect tab.has_text(css("dialog.confirm"), long_name)
  expect not tab.overflows_horizontally(css("dialog.confirm"))
}
