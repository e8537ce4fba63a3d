// What the browser keeps between visits.
import storage
import ./play { Win }
import ./progress { Progress }
import ./puzzle { Puzzle }

live slot = storage.slot("left-a-bit.progress", Progress(), from_text: Progress.read)

pub live progress = @slot.value

pub fn best(puzzle: Puzzle) -> Size? { @progress.best_of(puzzle) }

pub fn record_win(win: Win) { @slot.change(it => it.record(win)) }
