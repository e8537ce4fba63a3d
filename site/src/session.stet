// The state of the street that's being played, and everything that the player can do to it.
import router
import ./echo { Echo }
import ./game { Game }
import ./levels { levels }
import ./shouting { Shout, Word }

pub var level = levels[street_in_address() - 1]
pub var game = Game(@level.street)

// The window that the next shout will come from. It stays picked if it shuts.
pub var picked: Int? = none

// The picked window, as long as it's open.
pub live shouter = if @picked is some(window) and @game.is_open(window) { window } else { none }

// The shout that has just been made, for the picture to act out.
pub var echo: Echo? = none

fn street_in_address() -> Int {
  number = router.query("street")?.to_int() else 1
  if 1 <= number <= levels.size { number } else { 1 }
}

pub fn pick(window: Int) { @picked = window }

pub fn shout(word: Word) {
  window = @picked else return
  made = Echo { shout: Shout { window, word }, audience: @game.audience(window) }
  if not @game.shout(made.shout) { return }
  @echo = made
}
