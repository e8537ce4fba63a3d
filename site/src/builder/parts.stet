// What the builder's settings have in common.
import ../draft { Edit }
import ../drafting

pub view Section(title: Str, children: view()) {
  <section aria-label={title}><h3>{title}</h3>children()</section>
}

// It's never truly disabled, since it would then lose the focus on reaching a limit.
pub view EditButton(change: Edit, children: view(), on.made, ...button) {
  <button
    class="small"
    aria-disabled={not drafting.draft.allows(change)}
    on.click={
      if not drafting.draft.allows(change) { return }
      drafting.make(change)
      on.made()
    }
    ...
  >
    children()
  </button>
}
