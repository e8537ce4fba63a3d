// Asks before something of the player's is lost.
import browser
import widgets/dialog

// A yes can come up under the finger that asked for it, in time for the rest of a slow double tap.
const time_to_read = 600ms

var asked_at = Clock.monotonic()

pub fn ask(title: Str, accept: Str, detail: Str = "") -> Bool {
  @asked_at = Clock.monotonic()
  await dialog.confirm(title, detail: detail, accept: accept, is_destructive: true)
}

pub view Questions() {
  <div class="questions" on.mount={hold_back_yes(element)}><dialog.ConfirmDialog/></div>
}

// These hear a press before the button does. Without the first, it would still take the focus.
fn hold_back_yes(frame: HTMLElement) {
  frame.on_mousedown(event => ignore_if_hasty(event), capture: true)
  frame.on_click(event => ignore_if_hasty(event), capture: true)
}

fn ignore_if_hasty(event: MouseEvent) {
  // A click that's made by a key has a count of 0.
  if event.detail == 0 or Clock.monotonic() - @asked_at >= time_to_read { return }
  if event.target?.as<Element>()?.closest(".danger") is none { return }
  event.prevent_default()
  event.stop_propagation()
}
