// A button that logs something. A report often changes what's under the pointer, so the second
// half of a double click is ignored, where it might have logged a sweep that nobody made.
pub view ReportButton(on.press, children: view(), ...button) {
  <button type="button" on.click={if event.click_count <= 1 { on.press() }} ...>
    children()
  </button>
}
