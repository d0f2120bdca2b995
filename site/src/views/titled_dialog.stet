import icons { Icon }
import widgets/dialog

// A dialog whose header has its title, any total, and a Close button.
pub view TitledDialog(title: Str, total: Str? = none, on.close, children: view(), ...dialog) {
  <dialog.Dialog on.close={on.close()} ...>
    <header>
      <h2>{title}</h2>
      if total is some(text) { <p class="total">{text}</p> }
      <button class="ghost icon" aria-label="Close" on.click={on.close()}>
        <Icon name={icons.x}/>
      </button>
    </header>
    children()
  </dialog.Dialog>
}
