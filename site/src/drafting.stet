// The builder's state, and the handlers that change it. None of them touches a game or a result.
import router
import storage
import widgets/shortcuts { Command, Listener }
import ./draft { Draft, Edit }
import ./level { Level }
import ./link
import ./question
import ./workshop { Workshop }

pub const address: Href = "?builder"

// An Undo would erase what another tab has done, so that starts the history afresh.
live slot = storage.slot(
  "left-a-bit.draft",
  "",
  shows_notice: false,
  on.outside_change: @workshop = reopened(),
)

pub var workshop = reopened()
pub live draft = @workshop.draft
pub live is_unsaved = @slot.has_failed

fn reopened() -> Workshop { Workshop(link.draft_from(@slot.value) else Draft.first()) }

pub fn keep_draft() { @slot.set(link.code_of(@workshop.draft)) }

pub fn make(change: Edit) {
  @workshop.make(change)
  keep_draft()
}

pub fn add_to_step(change: Edit) {
  @workshop.add_to_step(change)
  keep_draft()
}

pub fn finish_step() { @workshop.finish_step() }

pub fn step_back() {
  if not @workshop.can_undo() { return }
  @workshop.undo()
  keep_draft()
}

pub fn step_forward() {
  if not @workshop.can_redo() { return }
  @workshop.redo()
  keep_draft()
}

// The copy that's waiting for a yes.
var offered: Draft? = none

pub fn change_street(level: Level) {
  incoming = Draft.of(level.name, level.street) else panic("{level.name} breaks the limits")

  // A tab that was asleep may not have heard of another's edit.
  @slot.read_again()
  if @workshop.would_lose_work(incoming) { @offered = incoming } else { build_on(incoming) }
}

// A yes is for the draft that the question names, so if another tab renames that, it asks afresh.
task ask_to_replace {
  run while @offered is not none
  restart on @draft.title()

  name = @draft.title()
  is_sure = await question.ask("Replace your draft “{name}”?", "Replace")
  @slot.read_again()
  if not is_sure {
    @offered = none
  } else if @draft.title() != name {
    // This tab has only now heard of a new name. The offer stands, so `restart on` asks again.
  } else if @offered.take() is some(incoming) {
    build_on(incoming)
  }
}

fn build_on(take incoming: Draft) {
  @workshop.replace(incoming)
  keep_draft()
  router.push(address)
}

type Travel = undo | redo

const commands: List<Command<Travel>> = [
  Command { id: :undo, label: "Undo", keys: "z" },
  Command { id: :redo, label: "Redo", keys: "y" },
]

var listener = Listener()

pub fn press(event: KeyEvent) {
  match @listener.press(event, commands) else return {
    :undo => step_back()
    :redo => step_forward()
  }
}
