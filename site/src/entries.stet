// Ending an entry, which is what's half typed in a field or a cell. However it's left, a good one
// is kept as Enter would keep it, and a bad one is refused with a message. That takes three things:
//
// - A field's entry ends when it loses the focus, so `listen_to_window` takes the focus from one
//   that's about to go.
// - A cell's entry would be dropped if the grid's cursor or its rows moved, so whatever moves them
//   calls `end_cell` first. `listen_to_table` does that for presses on the grid itself.
// - Ending an entry can change the page between a press and its click. `keep_focus` and
//   `SeenButton` stop that click from missing its button, or from landing on one that wasn't seen.
import browser
import extra/data_table/cells { Cell }
import widgets/toasts
import ./table

// `on.enter` has what was typed, once Enter is pressed or the field is left. Escape drops it.
pub view Field(kept: Str, on.enter: Text, ...input) {
  <input
    value={kept}
    on.change={on.enter(value)}
    on.keydown.escape={if focused_input() is some(input) { input.value = kept }}
    ...
  />
}

fn focused_input() -> HTMLInputElement? { document.active_element?.as<HTMLInputElement>() }

// A field that's taken away while it has the focus loses its entry, so it's left first. That
// happens when the page goes, and when a press outside Margins closes it. Call this as the page
// starts, so that it hears the press before the popover does.
pub fn listen_to_window() {
  window.on_pagehide(_ => focused_input()?.blur())
  window.on_pointerdown(event => leave_margins(event.target?.as<Node>()), capture: true)
}

fn leave_margins(pressed: Node?) {
  input = focused_input() else return
  if input.closest(".margins") is some(popup) and not popup.contains(pressed) { input.blur() }
}

// Keeps what's being typed in a cell, as Enter would, or else drops it and says why.
pub fn end_cell() {
  if table.cursor.editing is none or table.cursor.keep() { return }
  refused = table.cursor.editing else return
  toasts.show("“{refused.text}” wasn't kept. {refused.problem else ""}", kind: :error)
  table.cursor.cancel()
}

// Not every browser says of a click whether a finger made it.
var is_finger = false

// Presses on the table of parts are heard here first, since the grid would move its cursor and drop
// what was being typed.
pub fn listen_to_table(around: HTMLElement) {
  around.on_pointerdown(event => press(event), capture: true)
  around.on_click(event => if @is_finger { tap(event) }, capture: true)
}

fn nearest(event: browser.PointerEvent, selector: Str) -> Element? {
  event.target?.as<Element>()?.closest(selector)
}

fn press(event: browser.PointerEvent) {
  @is_finger = event.pointer_type == "touch"
  if nearest(event, "input") is not none { return }
  if not @is_finger or nearest(event, ".grip") is not none { return end_cell() }

  // A tap lands on whatever is under the finger when it lifts, so nothing may move until then.
  event.stop_propagation()
  event.prevent_default()
}

// The grid begins an edit at a key or a double click, and a finger has neither.
fn tap(event: browser.PointerEvent) {
  if nearest(event, "input") is not none { return }
  end_cell()
  table.cursor.go_to(cell_under(event) else return)
  table.focus()
  if nearest(event, ".grip, .joint, .pieces") is none { table.cursor.open() }
}

fn cell_under(event: browser.PointerEvent) -> Cell? {
  cell = try nearest(event, "td")?.as<HTMLTableCellElement>()

  // This counts from 1, and the headings are the first.
  number = try cell.closest("tr")?.get_attribute("aria-rowindex")?.to_int()
  Cell { line: number - 2, column: cell.cell_index }
}

// If a toast's button took the focus, that could end an entry, whose own toast would then push the
// button out from under the click.
pub fn keep_focus(event: PointerEvent) {
  target = browser.event_of(event.handle)?.target?.as<browser.Element>() else return
  if target.closest("button") is not none { event.prevent_default() }
}

// A button that only acts on what the crew saw as they pressed it. Give it that as its `key`, so
// that it's replaced if the press ends an entry that changes it.
pub view SeenButton(children: view(), on.press, ...button) {
  // A finger's click goes to whatever is there when it lifts, even a button that's only just come.
  var was_touched = false

  <button
    on.pointerdown={@was_touched = true}
    on.click={if @was_touched or not event.touch { on.press() }}
    ...
  >
    children()
  </button>
}
