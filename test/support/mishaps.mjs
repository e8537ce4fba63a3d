// Ways for a browser to let the page down. Each runs in the page, by way of `tab.run`.

// Fills the storage with other data, until there's room for just this many more characters.
export function fill_up(room) {
  let text = ""
  for (let size = 1 << 22; size > 0; size >>= 1) {
    try {
      localStorage.setItem("other", text + "x".repeat(size))
      text += "x".repeat(size)
    } catch {}
  }

  localStorage.setItem("other", text.slice(room))
}

// Fills the storage with the games of past nights, of which the oldest is the largest.
export function fill_with_nights() {
  for (let size = 1 << 22, year = 2000; size > 0; year += 1) {
    try {
      localStorage.setItem(`left-a-bit.game.night-${year}-01-01`, "x".repeat(size))
    } catch {
      size >>= 1
    }
  }
}

// Refuses to store anything under a key that starts with this.
export function refuse_storing(prefix = "") {
  const store = Storage.prototype.setItem
  Storage.prototype.setItem = function (key, text) {
    if (key.startsWith(prefix)) throw new DOMException("no", "QuotaExceededError")
    store.call(this, key, text)
  }
}

export function refuse_clipboard() {
  navigator.clipboard.writeText = () => Promise.reject(new DOMException("no", "NotAllowedError"))
  document.execCommand = () => false
}
