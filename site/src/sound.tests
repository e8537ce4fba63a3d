import test_tabs { css, open_tab, wait }
import ./driving { pars_listed, score, stars_won }
import ./shouting { Word }

// Like Web Audio, it holds the notes that it's given while it's suspended, and plays them when it
// runs again. `heard` has the notes of each shout that reached the player's ears.
shared type FakeSpeaker {
  is_awake: Bool = true,
  agrees: Bool = true,
  held: List<List<Note>> = [],
  heard: List<List<Note>> = [],
}

fn FakeSpeaker.suspend(edit self) { @is_awake = false }

fn FakeSpeaker.wake(edit self) {
  @is_awake = true
  @heard += replace(edit @held, [])
}

fn FakeSpeaker.answer(edit self, agrees: Bool) { @agrees = agrees }

FakeSpeaker is Speaker {
  fn is_running(self) -> Bool { @is_awake }

  fn ask_to_run(edit self) {
    if @agrees { @wake() }
  }

  fn play(edit self, notes: [Note]) {
    if @is_awake { @heard.push(notes) } else { @held.push(notes) }
  }

  fn cut_off(edit self) { @held.clear() }
}

with test_tabs, Speaker = FakeSpeaker {}

test "a muted page plays no note, even after a reload, until it's unmuted" {
  if each(false, true) { Speaker.suspend() }
  tab = open_tab("/?street=1")
  tab.click("Mute")
  driving.play(tab, "2L")
  expect score(tab)[0] == "1"
  tab.reload()
  driving.play(tab, "2L")
  wait(2s)
  expect tab.is_visible("Every screen clear in 2 shouts. It can't be done in fewer.")
  expect Speaker.heard.is_empty() and Speaker.ask_to_run.calls.is_empty()

  tab.click("Unmute")
  tab.click("Play again")
  driving.play(tab, "2L")
  wait(2s)
  expect Speaker.heard.map(notes => notes.size) == [6]
}

test "if the browser refuses the sound, the game goes on, and each shout asks again" {
  Speaker.suspend()
  Speaker.answer(false)
  tab = open_tab("/?street=1")
  driving.play(tab, "2L")
  expect score(tab)[0] == "1"
  driving.play(tab, "2L")
  wait(2s)
  expect stars_won(tab) == 3 and Speaker.ask_to_run.calls.size == 2
  Speaker.wake()
  wait(2s)
  expect Speaker.heard.is_empty()
  tab.reload()
  tab.click("Streets")
  expect pars_listed(tab)[0] == "Par 2, best 2"
}

test "coming back to a game plays nothing" {
  tab = open_tab("/?street=3")
  driving.play(tab, "1R")
  driving.choose(tab, "Hearsay Lane")
  tab.back()
  tab.reload()
  wait(2s)
  expect score(tab)[0] == "1" and Speaker.heard.size == 1
}

// `agrees` is whether the browser would give the sound back at once. One that doesn't may `wake` it
// at any time, with a late answer or of its own accord.
type Step = shout(Word, agrees: Bool) | suspend | wake | pause | toggle

// Each takes 25 ms, so only a `pause` lets half a second go by.
type Steps = List<Step> where it.size <= 16

test "whatever the browser does, a shout counts, and is heard then or never" (steps: Steps) {
  set_time_limit(120s)
  tab = open_tab("/?street=1")
  tab.press("3")
  var is_awake = true, is_muted = false, wanted = List<Word>()

  // The latest shout that was made in the silence, until the moment for it has passed.
  var waiting: Word? = none
  for step in steps {
    match step {
      :shout(word, agrees) => {
        Speaker.answer(agrees)
        tab.press(word.name)
        expect score(tab)[0] == "1"
        tab.press("z")
        if not is_muted { (waiting, is_awake) = (word, is_awake or agrees) }
      }
      :suspend => {
        Speaker.suspend()
        is_awake = false
      }
      :wake => {
        Speaker.wake()
        is_awake = true
      }
      :pause => {
        wait(600ms)
        waiting = none
      }
      :toggle => {
        tab.click(if is_muted { "Unmute" } else { "Mute" })
        (waiting, is_muted) = (none, not is_muted)
      }
    }

    if is_awake and waiting.take() is some(word) { wanted.push(word) }
    wait(25ms)
    expect Speaker.heard.map(word_of) == wanted
  }
}

// A shout's tune falls for left, and rises for right.
fn word_of(notes: List<Note>) -> Word {
  if notes[0].pitch > notes[2].pitch { :left } else { :right }
}
