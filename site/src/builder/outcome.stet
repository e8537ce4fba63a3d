// The bar along the road, with the verdict and what it allows.
import browser
import icons { Icon }
import worker
import ../built { address_of }
import ../draft { Draft }
import ../drafting
import ../verdict { Finding, known_verdict }
import ../wording

// A street of this many houses is solved in less than a frame.
const quick_houses = 4

pub view Outcome() {
  var finding: Finding? = none
  live street = drafting.draft.street
  live verdict = known_verdict(@street, @finding)

  // A longer street can take a second, so it's left until the edits pause, and to another thread.
  task search {
    restart on @street

    if @verdict is not none { return }
    asked = copy @street
    if asked.houses.size <= quick_houses {
      @finding = Finding(asked)
      return
    }

    await sleep(150ms)
    @finding = await worker.run(() => Finding(asked)) else Finding(asked)
  }

  <footer class="outcome">
    <p class="verdict" class.playable={@verdict is some(:par(_))} role="status">
      if @verdict is some(known) { {wording.verdict_text(known)} } else { "Working out the par…" }
    </p>
    <div class="history">
      <button
        class="ghost"
        disabled={not drafting.workshop.can_undo()}
        on.click={drafting.step_back()}
      >
        <Icon name={icons.undo_2}/>"Undo"
      </button>
      <button
        class="ghost"
        disabled={not drafting.workshop.can_redo()}
        on.click={drafting.step_forward()}
      >
        <Icon name={icons.redo_2}/>"Redo"
      </button>
    </div>
    if @verdict is some(:par(_)) { <Sharing draft={drafting.draft}/> }
  </footer>
}

view Sharing(draft: Draft) {
  var page_address = "{window.location.origin}{window.location.pathname}"
  live link = "{@page_address}{address_of(draft)}"

  // The link that was last to be copied, and whether the browser agreed.
  var attempt: (Text, Bool)? = none

  action copy_link() {
    skip if running

    wanted = copy @link
    @attempt = (wanted, await Clipboard.write(wanted))
  }

  <div class="sharing">
    <input aria-label="Link" readonly value={@link} on.focus={select_all()} id="link"/>
    <button on.click={copy_link()}>"Copy link"</button>
    <a class="button onward" href={address_of(draft)}>"Play"</a>
    <small role="status">
      if @attempt is some((tried, is_copied)) and tried == @link {
        if is_copied { "Copied." } else { "Copying was refused, so copy it from the box." }
      }
    </small>
  </div>
}

fn select_all() {
  if document.get_element_by_id("link")?.as<HTMLInputElement>() is some(field) { field.select() }
}
