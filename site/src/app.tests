import test_tabs { css, open_tab, wait }
import ./driving { advice, angle, houses_with, play, score }

with test_tabs

test "two shouts from the middle window clear the first street" {
  tab = open_tab("/")
  expect score(tab) == ["0", "2", "0/3"]
  play(tab, "2L")
  expect score(tab) == ["1", "2", "0/3"] and houses_with(tab, ".shut") == []
  expect tab.count(css(".firework")) == 0
  tab.click("Left a bit!")
  expect tab.count(css(".firework")) == 5
  expect score(tab) == ["2", "2", "3/3"] and advice(tab) == "Every screen is clear!"
  expect houses_with(tab, ".shut") == [1, 2, 3] and houses_with(tab, ".beam .good") == [1, 2, 3]

  // These are the bearings of the lamp at (490, 70) from the three aerials.
  expect [1, 2, 3].map(number => angle(tab, number)) == [48, 32, 6]
}

test "the sound stays muted after a reload" {
  tab = open_tab("/")
  tab.click("Mute")
  tab.reload()
  tab.click("Unmute")
  expect tab.is_visible("Mute")
}

// A screen reader says a control's label in place of what's written in it.
test "on every screen, only a control with no words of its own has a label" {
  tab = open_tab("/")
  if each(false, true) {
    play(tab, "2L 2L")
    wait(2s)
  }

  if each(none, some("Streets"), some("How to play")) is some(popup) { tab.click(popup) }
  labelled = tab.texts(css("a[aria-label], button[aria-label], [role='button'][aria-label]"))
  expect not labelled.is_empty() and labelled.filter(words => not words.is_blank()) == []
}

test "nothing that someone clicks or presses breaks the page" {
  set_time_limit(120s)
  tab = open_tab(each("/", "/?street=8", "/?night=2027-01-08"))
  tab.run_random_steps(60)
}
