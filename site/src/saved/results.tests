import test_tabs { css, open_tab, wait }
import ../driving { choose, pars_listed, play }
import ../storage_keys { results_key }

with test_tabs

test "wins from two tabs are both kept, and a new visit begins at the first street left" {
  (one, other) = (open_tab("/?street=1"), open_tab("/?street=2"))
  play(one, "2L 2L")
  play(other, "2L 2R 2R 2R")
  tab = open_tab("/")
  expect tab.is_visible("3. Earshot Terrace")
  tab.click("Streets")
  expect tab.is_visible("5 of 36 stars")
  expect pars_listed(tab)[..3] == ["Par 2, best 2", "Par 2, best 4", "Par 3"]
  expect [1, 2, 3].map(n => tab.count(css("li:nth-child({n}) .lit"))) == [3, 2, 0]
}

test "a damaged result doesn't take the others with it" {
  set_time_limit(120s)
  tab = open_tab("/?street=1")
  damage = each(
    "-1",
    `2.5,"street-5":"four","street-6":null,"street-7":[5],"street-8":99999999999999999999`,
  )
  tab.store(:local, results_key, `{"best":{"street-2":2,"street-3":` + damage + `,"street-4":5}}`)
  tab.reload()
  play(tab, "2L 2L")
  tab.reload()
  tab.click("Streets")
  expect pars_listed(tab)[..4] == ["Par 2, best 2", "Par 2, best 2", "Par 3", "Par 3, best 5"]
  expect tab.stored(:local, results_key) == `{"best":{"street-2":2,"street-4":5,"street-1":2}}`
}

test "a saved result that's under par earns nothing, and a real win replaces it" {
  tab = open_tab("/?street=2")
  tab.store(:local, results_key, `{"best":{"street-1":` + each("0", "1") + "}}")
  tab.visit("/")
  expect tab.is_visible("1. Kick-off Close")
  tab.click("Streets")
  expect pars_listed(tab)[0] == "Par 2" and tab.is_visible("0 of 36 stars")
  tab.press("escape")
  play(tab, "2R 2L 2L 2L")
  wait(2s)
  expect tab.is_visible("Every screen clear in 4 shouts. Par is 2.")
  tab.click("Streets")
  expect pars_listed(tab)[0] == "Par 2, best 4" and tab.is_visible("2 of 36 stars")
}

test "text that can't be read at all is put aside, and not written over" {
  tab = open_tab("/?street=1")
  tab.store(:local, results_key, `{"best":{"street-2":2,`)
  play(tab, "2L 2L")
  expect tab.stored(:local, results_key) == `{"best":{"street-1":2}}`
  expect tab.stored(:local, "{results_key}.unread") == `{"best":{"street-2":2,`
}

test "a win is saved under the street that was won, and no other move saves a result" {
  tab = open_tab("/?street=1")
  play(tab, "2L")
  choose(tab, "Contrary Row")
  play(tab, "2R")
  for button in ["Hint", "Undo", "Redo", "Restart", "Undo"] { tab.click(button) }
  expect tab.stored(:local, results_key) is none
  play(tab, "2R")
  expect tab.stored(:local, results_key) == `{"best":{"street-2":2}}`
}

test "wins that the browser won't store count for this visit, and are saved with a later one" {
  tab = open_tab("/?street=1")
  tab.set_storage_full(true)
  play(tab, "2L 2L")
  choose(tab, "Contrary Row")
  play(tab, "2R 2R")
  expect tab.has_text(css("#notices"), "Your changes couldn't be saved on this device.")
  expect tab.count(css("header [role='alert']")) == 0 and tab.stored_keys(:local) == []
  tab.set_storage_full(false)
  choose(tab, "Earshot Terrace")
  play(tab, "1R 4R 2R")
  expect tab.stored(:local, results_key) == `{"best":{"street-1":2,"street-2":2,"street-3":3}}`
  expect not tab.has_text(css("body"), "couldn't be saved")
}
