// What the game's dialogs have in common.
import icons { Icon }
import widgets/dialog as widget
import ./taps

// A dialog keeps its presses from the page. So draw each one by this, which passes them on to be
// checked for a double tap.
pub view Dialog(on.close, children: view(), ...dialog) {
  <widget.Dialog
    ...
    on.close={on.close()}
    on.pointerdown={taps.pointer_down(event)}
    on.pointerup={taps.pointer_up(event)}
  >
    children()
  </widget.Dialog>
}

pub view CloseButton(on.close) {
  <button class="icon" aria-label="Close" on.click={on.close()}><Icon name={icons.x}/></button>
}
