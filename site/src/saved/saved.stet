// The two changes that involve the results, the games and the entries in Streets together.
import json
import ./entries
import ./games
import ./results { progress_key }
import ./room
import ../draft { Draft }
import ../play { Win }
import ../progress { Progress }

// Saved games mustn't cost a star, so if the storage is full they make way for it. Returns whether
// the win was saved.
pub fn record_win(win: Win) -> Bool {
  if write_win(win) { return true }

  // The slot stores more than it's given, so it's kept out of the games' room until the win is in.
  if not room.store_in_place_of(games.keys_in_dropping_order(), texts_of(win)) { return false }
  results.save_again()
  true
}

// What `write_win` stores, by key. The results are last, so they never have to be put back.
fn texts_of(win: Win) -> List<(Text, Text)> {
  var texts = List<(Text, Text)>(), progress = copy results.progress
  if win.puzzle is :built(built) {
    texts.push((entries.listing_key(built.draft), entries.first_listing(built)))
  }

  if Storage.get(:local, progress_key) is some(text) and Progress.read(text) is none {
    texts.push(("{progress_key}.unread", text))
  }

  progress.record(win)
  texts + [(progress_key, json.encode(progress))]
}

// A built street's best is only seen, and can only be forgotten, by way of its entry in Streets.
fn write_win(win: Win) -> Bool {
  results.record(win)
  is_entered = if win.puzzle is :built(built) { entries.list_first(built) } else { true }
  is_entered and not results.has_failed
}

pub fn forget(draft: Draft) {
  games.forget(draft)
  entries.forget(draft)
  results.forget(draft)
}
