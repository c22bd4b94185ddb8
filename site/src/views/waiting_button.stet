// A button that's dimmed while the player has something new to read. It's only aria-disabled then,
// so that it keeps the focus.
//
// A browser makes its click as a press ends, so this remembers whether the press began too early.
pub view WaitingButton(
  is_waiting: Bool,
  is_disabled: Bool = false,
  on.press,
  children: view(),
  ...button,
) {
  var is_pointer_early = false
  var is_space_early = false

  // Enter clicks as it goes down, and Space as it comes up. A repeat would count as a new press.
  fn hear_key(event: KeyEvent) {
    if event.key is not " " | "Enter" { return }
    if event.key == " " and not event.repeat { @is_space_early = is_waiting }
    if is_waiting or event.repeat { event.prevent_default() }
  }

  // A key's click, or a screen reader's, has no count.
  fn hear_click(event: PointerEvent) {
    is_from_pointer = event.click_count > 0
    if is_from_pointer and replace(edit @is_pointer_early, false) { return }
    on.press()
  }

  <button
    disabled={is_disabled}
    aria-disabled={is_waiting}
    on.pointerdown={@is_pointer_early = is_waiting or is_disabled}
    on.keydown={hear_key(event)}
    on.keyup={if event.key == " " and @is_space_early { event.prevent_default() }}
    on.click={hear_click(event)}
    ...
  >
    children()
  </button>
}
