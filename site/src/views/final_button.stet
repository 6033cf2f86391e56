import ../second_press

// A dialog's button for a step that can't be undone. It ignores a press that begins too soon,
// however late that ends. Enter in a form's field clicks it too, and so is ignored as well.
pub view FinalButton(on.press, children: view(), ...button) {
  var began_too_soon = false

  fn begin() { @began_too_soon = second_press.after_warning.running }

  <button
    class="primary"
    on.mount={second_press.after_warning()}
    on.pointerdown={begin()}
    on.keydown.space={if not event.repeat { begin() }}
    on.click={
      if @began_too_soon or second_press.after_warning.running {
        event.prevent_default()
      } else {
        on.press()
      }

      @began_too_soon = false
    }
    ...
  >
    children()
  </button>
}
