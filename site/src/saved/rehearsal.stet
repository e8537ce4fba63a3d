// A stand-in for the browser's storage, which notes the texts that it's given and stores none.
import page { StorageArea }
import ./results { progress_key }

pub type Rehearsal { texts: Map<Text, Text> = Map() }

pub fn Rehearsal.new() -> Rehearsal { Rehearsal {} }

pub Rehearsal is Storage {
  forward get, keys, get_file, set_file, files

  fn set(edit self, _area: StorageArea, key: Str, text: Str?) -> Bool {
    // Removing a key takes no room.
    @note(key, text else return true)
  }

  // What the key holds is ignored, so unreadable results replace any that were put aside before.
  fn set_if_unchanged(edit self, _area: StorageArea, key: Str, _held: Str?, text: Str) -> Bool {
    @note(key, text)
  }
}

// It says no to the results, or their slot would take them for saved.
fn Rehearsal.note(edit self, key: Str, text: Str) -> Bool {
  @texts[key] = text
  key != progress_key
}

// The texts that are worth making room for, by key. That leaves out the copy of damaged results
// that a slot keeps if it can. The results go last, so they never have to be put back.
pub fn Rehearsal.needed(self) -> List<(Text, Text)> {
  @texts
    .map((key, text) => (key, text))
    .filter(((key, _)) => not key.ends_with(".replaced"))
    .sorted_by(((key, _)) => key.starts_with(progress_key))
}
