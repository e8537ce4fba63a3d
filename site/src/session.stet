// The state of the street that's being played, and everything that the player can do to it.
import locale
import router
import extra/undo
import ./echo { Echo }
import ./game { Game }
import ./puzzle { Puzzle, first_unwon, night_named, street_named }
import ./saved
import ./shouting { Shout, Word }
import ./hint { Hint, hint_for }
import ./sound
import ./tune

// The puzzle at the bare address. It's chosen once, so that Back returns to the same one.
var home = first_unwon(saved.progress) else tonight()

pub var puzzle = puzzle_in_address()
pub var level = @puzzle.level()
pub var game = Game(@level.street)
pub var history = undo.History<Game>.new()
pub var hint: Hint? = none

// The window that the next shout will come from. It stays picked if it shuts.
pub var picked: Int? = none

// The picked window, as long as it's open.
pub live shouter = if @picked is some(window) and @game.is_open(window) { window } else { none }

// The shout that has just been made, for the picture to act out.
pub var echo: Echo? = none

pub var shows_result = false

pub fn tonight() -> Puzzle {
  :night(locale.local_date(Clock.now()) else panic("the clock is outside the calendar"))
}

fn puzzle_in_address() -> Puzzle {
  street = street_named(router.query("street") else "")
  night = night_named(router.query("night") else "")
  street else night else @home
}

task follow_address {
  restart on router.url

  wanted = puzzle_in_address()
  if wanted == @puzzle { return }
  @puzzle = wanted
  @level = wanted.level()
  @game = Game(@level.street)
  @history.clear()
  @picked = none
  hush()
}

// The result waits for the last aerial to turn, and for any extra click that was meant as a shout.
task reveal_result {
  run while @game.is_won()

  await sleep(1.2s)
  @shows_result = true
}

pub fn pick(window: Int) {
  if @picked != window { @hint = none }
  @picked = window
}

pub fn shout(word: Word) {
  window = @picked else return
  made = Echo { shout: Shout { window, word }, audience: @game.audience(window) }
  before = copy @game
  if not @game.shout(made.shout) { return }
  @history.record(before)
  @hint = none
  @echo = made
  if @game.is_won() { saved.record_win(@puzzle, @game.shouts.size) }
  sound.play(tune.notes_for(@game, made))
}

pub fn step_back() {
  if @history.undo(edit @game) { hush() }
}

pub fn step_forward() {
  if @history.redo(edit @game) { hush() }
}

// This is a step like any other, so Undo brings back a game that was given up by mistake.
pub fn start_over() {
  @history.change(edit @game, it => it = Game(it.street))
  @picked = none
  hush()
}

pub fn ask_for_hint() {
  @hint = hint_for(@game)
  if @hint is some(:next(best, _)) { @picked = best.window }
}

// Drops what was said about a position that's gone.
fn hush() {
  @echo = none
  @hint = none
  @shows_result = false
}
