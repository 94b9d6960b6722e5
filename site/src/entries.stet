// The fields whose entries go straight into the sheet.
import browser

// `on.enter` has what was typed, once Enter is pressed or the field is left. Escape drops it.
pub view Field(kept: Str, on.enter: Text, ...input) {
  <input
    value={kept}
    on.change={on.enter(value)}
    on.keydown.escape={if focused_input() is some(input) { input.value = kept }}
    ...
  />
}

fn focused_input() -> HTMLInputElement? { document.active_element?.as<HTMLInputElement>() }

// A field that's taken away while it has the focus loses its entry, so it's left first. That
// happens when the page goes, and when a press outside Margins closes it. Call this as the page
// starts, so that it hears the press before the popover does.
pub fn listen() {
  window.on_pagehide(_ => focused_input()?.blur())
  window.on_pointerdown(event => leave_margins(event.target?.as<Node>()), capture: true)
}

fn leave_margins(pressed: Node?) {
  input = focused_input() else return
  if input.closest(".margins") is some(popup) and not popup.contains(pressed) { input.blur() }
}
