// The page's state, and the handlers that change it. The rules that it keeps are in play.stet.
import locale
import router
import ./built { built_key }
import ./draft { Draft }
import ./echo { Echo }
import ./play { Play }
import ./puzzle { Puzzle, built_named, night_named, street_named }
import ./saved/entries
import ./saved/games
import ./saved/results
import ./saved/saved { Unsaved }
import ./shouting { Extent, Word }
import ./sound
import ./tune

// This is a live value so that a built street is solved just once for each address.
live puzzle_in_address = if router.query("built") is some(code) {
  built_named(code)
} else {
  street_named(router.query("street") else "") else night_named(router.query("night") else "")
}

pub var play = resumed(@puzzle_in_address else suggestion())
pub live puzzle = @play.puzzle
pub live level = @play.level
pub live game = @play.game
pub live hint = @play.hint
pub live picked = @play.picked

// The picked window, as long as it's open.
pub live shouter = if @picked is some(window) and @game.is_open(window) { window } else { none }

// The shout that has just been made, for the picture to act out.
pub var echo: Echo? = none

pub var shows_result = false

// What the browser wouldn't store of the win that's on show.
pub var unsaved: Unsaved? = none

// The builder hides the puzzle, and leaves it as it is.
pub var is_building = asks_for_builder()

// The puzzle that's on show in place of a link that was refused.
pub var stand_in: Puzzle? = none

var times_reopened = 0

// The picture is drawn afresh whenever this changes, so no aerial is seen to turn from where
// another game had it.
pub live picture_key = "{@puzzle.key()} {@times_reopened}"

// What's said and acted out is about the game on show.
tested claim if @shows_result { @play.game.is_won() }
tested claim if @echo is some(last) { @play.game.shouts.last() == last.shout }

pub fn tonight() -> Puzzle {
  :night(locale.local_date(Clock.now()) else panic("the clock is outside the calendar"))
}

fn suggestion() -> Puzzle { results.progress.first_unwon() else tonight() }

fn resumed(wanted: Puzzle) -> Play { Play(wanted, games.text_of(wanted)) }

fn asks_for_builder() -> Bool { router.query("builder") is not none }

task follow_address {
  restart on router.url

  if asks_for_builder() {
    (@is_building, @stand_in) = (true, none)
    return
  }

  wanted = @puzzle_in_address else {
    // A suggestion depends on the player, so it goes in the address, for a reload or a friend.
    suggested = suggestion()
    @stand_in = if router.query("built") is none { none } else { suggested }
    return router.replace(suggested.address())
  }

  if @stand_in != wanted { @stand_in = none }
  if @is_building {
    @is_building = false
    reopen(wanted)
  } else if @play.go_to(wanted, games.text_of(wanted)) {
    hush()
  }
}

// A browser may keep the whole page for Back, and its game may have moved on in a later one.
task follow_return {
  loop {
    await Window.wait_for(["pagehide"])
    await Window.wait_for(["pageshow"])
    reopen(@puzzle)
  }
}

// The result waits for the last aerial to turn, and for any extra click that was meant as a shout.
task reveal_result {
  run while @game.is_won()

  await sleep(1.2s)
  @shows_result = true
}

pub fn is_on_show(key: Str) -> Bool { not @is_building and @puzzle.key() == key }

pub fn pick(window: Int) { @play.pick(window) }

pub fn shout(word: Word, extent: Extent) {
  outcome = match extent {
    :a_bit => @play.shout(word)
    :keep_going => @play.keep_going(word)
  }

  made = outcome else return
  @echo = made
  if @play.puzzle is :built(built) { entries.list_first(built) }
  games.keep_game(@play)
  if @play.win() is some(win) { @unsaved = saved.record_win(win) }
  sound.play(tune.notes_for(@play.game, made))
}

pub fn step_back() {
  if @play.undo() { keep_move() }
}

pub fn step_forward() {
  if @play.redo() { keep_move() }
}

pub fn start_over() {
  if @play.restart() { keep_move() }
}

pub fn ask_for_hint() { @play.ask_for_hint() }

pub fn forget(draft: Draft) {
  saved.forget(draft)
  if is_on_show(built_key(draft)) { reopen(@puzzle) }
}

// Drops the game that's on show for the saved one, even if they're of the same puzzle.
fn reopen(wanted: Puzzle) {
  @play = resumed(wanted)
  @times_reopened += 1
  hush()
}

// Saves the game after an Undo, a Redo or a Restart. Only a move saves one, so a tab that's just
// looking can't replace another tab's.
fn keep_move() {
  // If another tab has forgotten this street, its game mustn't be saved where nobody can see it.
  if @puzzle is :built(built) and @game.is_in_progress() and not entries.is_listed(built) {
    entries.list_first(built)
  }

  games.keep_game(@play)
  hush()
}

// Drops what was said about a position that's gone.
fn hush() {
  @echo = none
  @shows_result = false
  @unsaved = none
}
