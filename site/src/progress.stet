// The player's best results, and the stars that they earn.
import json { Json }
import ./built { built_key }
import ./draft { Draft }
import ./levels { levels }
import ./listing { Listing }
import ./play { Play, Win }
import ./puzzle { Puzzle }

pub type Stars = Int where 1 <= it <= 3

// A win within this many shouts of par still earns two stars.
pub const leeway = 3

pub fn stars_for(shouts: Size, par: Size) -> Stars {
  claim (result == 3) == (shouts <= par)
  claim (result == 1) == (shouts > par + 3)

  if shouts <= par { 3 } else if shouts - par <= leeway { 2 } else { 1 }
}

// The fewest shouts in which each puzzle has been won, by its key. It comes from the browser's
// storage, where anything may have been written, so other files only get it through `best_of`.
pub type Progress { best: Map<Text, Size> = Map() }

pub Progress is Json

pub fn Progress.new() -> Progress { Progress {} }

// Each entry is left unread, so that nothing in one of them can spoil the rest.
data Damaged is Json { best: Map<Text, json.RawJson> }

// Reads what was saved. If some of its results are damaged, it keeps the rest.
pub fn Progress.read(text: Str) -> Progress? {
  claim every saved: Progress {
    if json.means(text, saved) { result == saved }
  }

  claim if json.try_decode<Progress>(text) is none
      and json.try_decode<Damaged>(text) is some(damaged) {
    result is some(kept) and every key, entry in damaged.best {
      kept.best.get(key) == json.try_decode<Size>(entry.text())
    }
  }

  if json.try_decode<Progress>(text) is some(sound) { return sound }
  damaged = json.try_decode<Damaged>(text) else (last_of_each_name(text) catch _ { return none })
  salvage(damaged)
}

// Decoding refuses a whole text if a name is repeated in it.
fn last_of_each_name(text: Str) -> Damaged {
  saved = json.parse_with(text, json.Options { allow_duplicates: true, keep_deeper_raw: true })
  var best = Map<Text, json.RawJson>()
  for entry in saved.at("best").entries() { best[entry.name] = entry.value.raw() }
  Damaged { best }
}

fn salvage(damaged: Damaged) -> Progress {
  claim every key, entry in damaged.best {
    result.best.get(key) == json.try_decode<Size>(entry.text())
  }

  claim every key, _ in result.best { damaged.best.has(key) }

  var best = Map<Text, Size>()
  for key, entry in damaged.best {
    if json.try_decode<Size>(entry.text()) is some(shouts) { best[key] = shouts }
  }

  Progress { best }
}

// Nobody can beat par, so a saved number that does is no result.
fn Progress.best_given(self, key: Str, par: Size) -> Size? {
  shouts = try @best.get(key)
  if shouts >= par { shouts } else { none }
}

pub fn Progress.best_of(self, puzzle: Puzzle) -> Size? {
  spec saved = @best.get(puzzle.key())
  claim result == if saved is some(shouts) and shouts >= puzzle.level().par { saved } else { none }

  // A night's par takes a search to find.
  if not @best.has(puzzle.key()) { return none }
  @best_given(puzzle.key(), puzzle.level().par)
}

// The same for the puzzle on show, which needs no search.
pub fn Progress.best_in(self, play: Play) -> Size? {
  claim result == @best_of(play.puzzle)

  @best_given(play.puzzle.key(), play.level.par)
}

// The same for a built street in Streets, by the par that it's listed with.
pub fn Progress.best_listed(self, listing: Listing) -> Size? {
  @best_given(built_key(listing.draft), listing.par)
}

pub fn Progress.record(edit self, win: Win) {
  spec shouts = win.shouts.size
  claim @best_of(win.puzzle) == min(shouts, (old self).best_of(win.puzzle) else shouts)
  claim every key, _ in @best {
    key == win.puzzle.key() or @best.get(key) == (old @best).get(key)
  }

  // No win is ever forgotten, or replaced by a worse one.
  claim every key, fewest in old @best {
    @best.get(key) is some(now)
      and (now <= fewest or (key == win.puzzle.key() and fewest < win.level.par))
  }

  earlier = @best_given(win.puzzle.key(), win.level.par)
  @best[win.puzzle.key()] = min(win.shouts.size, earlier else win.shouts.size)
}

// Only a built street's result can be forgotten.
pub fn Progress.forget(edit self, draft: Draft) {
  claim every key: Text {
    @best.get(key) == if key == built_key(draft) { none } else { (old @best).get(key) }
  }

  _ = @best.swap_remove(built_key(draft))
}

// What's saved is read back with every result in it.
pub proof fn survives_a_reload(progress: Progress) {
  claim Progress.read(json.encode(progress)) == progress
}

// Where to begin when the address doesn't say. It's none once all twelve streets are won.
pub fn Progress.first_unwon(self) -> Puzzle? {
  for number in 1..=levels.size {
    if @best_of(:street(number)) is none { return :street(number) }
  }

  none
}
