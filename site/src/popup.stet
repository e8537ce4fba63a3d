import icons { Icon }
import widgets/dialog

// A dialog with a title and a button that closes it.
pub view Popup(title: Str, subtitle: Str, children: view(), on.close) {
  <dialog.Dialog class="popup" aria-label={title} on.close={on.close()}>
    <header>
      <hgroup><h2>{title}</h2><p>{subtitle}</p></hgroup>
      <button class="ghost icon" aria-label="Close" on.click={on.close()}>
        <Icon name={icons.x}/>
      </button>
    </header>
    children()
  </dialog.Dialog>
}
