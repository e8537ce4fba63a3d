// Making room in a full storage.

// A key that has been changed, and what it held.
data Change { key: Text, held: Text? }

// Stores all the texts, by key, dropping as few of the `spare` keys as it can from the first on. If
// they never fit, it leaves everything as it was and returns false.
pub fn store_in_place_of(spare: [Text], texts: [(Text, Text)]) -> Bool {
  var changes = List<Change>(), dropped = 0
  for (key, text) in texts {
    while not store(key, text, edit changes) {
      if dropped == spare.size {
        put_back(changes)
        return false
      }

      drop(spare[dropped], edit changes)
      dropped += 1
    }
  }

  true
}

fn store(key: Str, text: Str, edit changes: List<Change>) -> Bool {
  held = Storage.get(:local, key)
  if not Storage.set(:local, key, text) { return false }
  changes.push(Change { key, held })
  true
}

// If even an empty text is refused, this key's couldn't be put back, so it's left alone.
fn drop(key: Str, edit changes: List<Change>) {
  if store(key, "", edit changes) { _ = Storage.set(:local, key, none) }
}

// It goes in reverse, so that the storage is never fuller than it has been.
fn put_back(changes: [Change]) {
  for change in reverse changes { _ = Storage.set(:local, change.key, change.held) }
}
