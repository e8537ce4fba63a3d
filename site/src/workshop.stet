// The draft, with this visit's Undo and Redo.
import extra/undo
import ./draft { Draft, Edit }
import ./link

pub type Workshop {
  pub readonly draft: Draft,
  history: undo.History<Draft>,
  // The draft as it was before the step that's still going on, such as a drag.
  before_step: Draft? = none,
}

pub fn Workshop.new(take draft: Draft) -> Workshop {
  Workshop { draft, history: undo.History<Draft>.new(max_steps: Size.max_items()) }
}

// Makes an edit that's a step by itself.
pub fn Workshop.make(edit self, change: Edit) {
  @finish_step()
  @add_to_step(change)
  @finish_step()
}

pub fn Workshop.add_to_step(edit self, change: Edit) {
  if not @can_join_step(change) { @finish_step() }
  if @before_step is none { @before_step = @draft }
  @draft.apply(change)
}

// Typing and moving are never one step.
fn Workshop.can_join_step(self, change: Edit) -> Bool {
  before = @before_step else return true
  match change {
    :rename(_) => before.street == @draft.street
    else => before.name == @draft.name
  }
}

// Copies another street over the draft, as one step.
pub fn Workshop.replace(edit self, take incoming: Draft) {
  @finish_step()
  @before_step = replace(edit @draft, incoming)
  @finish_step()
}

// Nobody can see the spaces round a name, or the order in which landmarks were added, so those
// aren't work to lose.
pub fn Workshop.would_lose_work(self, incoming: Draft) -> Bool {
  claim if @draft == Draft.first() or @draft == incoming { not result }
  claim result or any other in [Draft.first(), incoming] {
    @draft.title() == other.title() and link.is_same_street(@draft.street, other.street)
  }

  not is_alike(@draft, Draft.first()) and not is_alike(@draft, incoming)
}

fn is_alike(a: Draft, b: Draft) -> Bool {
  if a.title() != b.title() or link.fingerprint(a) != link.fingerprint(b) { return false }
  proof link.fingerprints_differ(a, b)
  true
}

// A step that ends where it began is nothing to undo.
pub fn Workshop.finish_step(edit self) {
  if @before_step.take() is some(before) and before != @draft { @history.record(before) }
}

fn Workshop.is_mid_step(self) -> Bool { @before_step is some(before) and before != @draft }

pub fn Workshop.can_undo(self) -> Bool { @is_mid_step() or @history.can_undo() }

pub fn Workshop.can_redo(self) -> Bool { not @is_mid_step() and @history.can_redo() }

pub fn Workshop.undo(edit self) {
  @finish_step()
  @history.undo(edit @draft)
}

pub fn Workshop.redo(edit self) {
  @finish_step()
  @history.redo(edit @draft)
}
