// The best results, which the browser keeps under one key.
import storage
import ../draft { Draft }
import ../play { Win }
import ../progress { Progress }
import ../puzzle { Puzzle }

pub const progress_key = "left-a-bit.progress"

live slot = storage.slot(progress_key, Progress(), from_text: Progress.read)

pub live progress = @slot.value

// Whether the browser refused the latest change to the results, which the slot's notice then says.
pub live has_failed = @slot.has_failed

pub fn best(puzzle: Puzzle) -> Size? { @progress.best_of(puzzle) }

pub fn record(win: Win) { @slot.change(it => it.record(win)) }

// Only a save of its own takes the slot's notice down.
pub fn save_again() {
  @slot.read_again()
  @slot.set(copy @progress)
}

pub fn forget(draft: Draft) { @slot.change(it => it.forget(draft)) }
