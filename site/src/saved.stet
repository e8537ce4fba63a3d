// What the browser keeps between visits.
import storage
import ./play { Win }
import ./progress { Progress }
import ./puzzle { Puzzle }

live slot = storage.slot("left-a-bit.progress", Progress())

pub live progress = @slot.value

pub fn best(puzzle: Puzzle) -> Size? { @progress.best.get(puzzle.key()) }

pub fn record_win(win: Win) {
  (key, shouts) = (win.puzzle.key(), win.shouts.size)
  @slot.change(it => it.record(key, shouts))
}
