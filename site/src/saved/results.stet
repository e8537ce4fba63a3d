// The best results, which the browser keeps under one key.
import storage
import ../draft { Draft }
import ../play { Win }
import ../progress { Progress }
import ../puzzle { Puzzle }

pub const progress_key = "left-a-bit.progress"

live slot = storage.slot(progress_key, Progress(), from_text: Progress.read)

pub live progress = @slot.value

pub fn best(puzzle: Puzzle) -> Size? { @progress.best_of(puzzle) }

// Returns false if the browser wouldn't store it. The slot then puts up a notice, and keeps the win
// for this visit.
pub fn record(win: Win) -> Bool {
  @slot.change(it => it.record(win))
  not @slot.has_failed
}

// This is for results that have been stored directly. It needs no more room, but only a save of its
// own takes the slot's notice down.
pub fn save_again() {
  @slot.read_again()
  @slot.set(copy @progress)
}

pub fn forget(draft: Draft) { @slot.change(it => it.forget(draft)) }
