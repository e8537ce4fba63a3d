// The two changes that involve the results, the games and the entries in Streets together.
import ./entries
import ./games
import ./rehearsal { Rehearsal }
import ./results
import ./room
import ../draft { Draft }
import ../play { Win }

// The part of a win that the browser refused. If it refused both, it's the best.
pub type Unsaved = best | entry

// Saved games mustn't cost a star, so if the storage is full they make way for it. Returns none if
// the whole win was saved.
pub fn record_win(win: Win) -> Unsaved? {
  unsaved = write_win(win) else return none

  // Before a slot saves, Stet stores a note of its own, which could take a dropped game's room for
  // good. So the win is only rehearsed, and its texts are then stored directly.
  var rehearsal = Rehearsal()
  with Storage = edit rehearsal { _ = write_win(win) }
  if not room.store_in_place_of(games.keys_in_dropping_order(), rehearsal.needed()) {
    return unsaved
  }

  results.save_again()
  none
}

// A built street's best is only seen, and can only be forgotten, by way of its entry in Streets.
fn write_win(win: Win) -> Unsaved? {
  is_recorded = results.record(win)
  is_entered = if win.puzzle is :built(built) { entries.list_first(built) } else { true }
  if not is_recorded { :best } else if not is_entered { :entry } else { none }
}

pub fn forget(draft: Draft) {
  games.forget(draft)
  entries.forget(draft)
  results.forget(draft)
}
