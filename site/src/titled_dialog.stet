// A dialog that has a title and a Close button along its top.
import icons { Icon }
import widgets/dialog { Dialog }

// A caller's style sheet says how wide it would like to be, in `--dialog-width`.
pub view TitledDialog(title: Str, on.close, children: view(), ...dialog) {
  <Dialog class="titled" on.close={on.close()} ...>
    <header>
      <h2>{title}</h2>
      <button class="ghost icon" aria-label="Close" on.click={on.close()}>
        <Icon name={icons.x}/>
      </button>
    </header>
    children()
  </Dialog>
}
