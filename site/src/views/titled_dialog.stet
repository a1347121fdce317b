import icons { Icon }
import widgets/dialog

// A wide dialog, with a title and a button to close it.
pub view TitledDialog(title: Str, on.close, children: view()) {
  <dialog.Dialog class="titled" aria-label={title} on.close={on.close()}>
    <header>
      <h2>{title}</h2>
      <button class="ghost icon" aria-label="Close" on.click={on.close()}>
        <Icon name={icons.x}/>
      </button>
    </header>
    children()
  </dialog.Dialog>
}
