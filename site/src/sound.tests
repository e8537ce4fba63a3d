import test_tabs { open_tab, wait }
import ./driving { score }

// `heard` has the notes of each shout that reached the player's ears.
shared type FakeSpeaker { heard: List<List<Note>> = [] }

FakeSpeaker is Speaker {
  fn play(edit self, notes: [Note]) { @heard.push(notes) }
}

with test_tabs, Speaker = FakeSpeaker {}

test "a muted page plays no note, even after a reload, until it's unmuted" {
  tab = open_tab("/?street=1")
  tab.click("Mute")
  driving.play(tab, "2L")
  expect score(tab)[0] == "1"
  tab.reload()
  driving.play(tab, "2L 2L")
  wait(2s)
  expect tab.is_visible("Every screen clear in 2 shouts. It can't be done in fewer.")
  expect Speaker.heard.is_empty()

  tab.click("Unmute")
  tab.click("Play again")
  driving.play(tab, "2L")
  wait(2s)
  expect Speaker.heard.map(notes => notes.size) == [6]
}
