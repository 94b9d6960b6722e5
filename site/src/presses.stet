// Presses on the table of parts. They're heard here first, since the grid would move its cursor
// and drop what was being typed.
import browser
import extra/data_table/cells { Cell }
import ./table

// Not every browser says of a click whether a finger made it.
var is_finger = false

pub fn listen(around: HTMLElement) {
  around.on_pointerdown(event => press(event), capture: true)
  around.on_click(event => if @is_finger { tap(event) }, capture: true)
}

fn nearest(event: browser.PointerEvent, selector: Str) -> Element? {
  event.target?.as<Element>()?.closest(selector)
}

fn press(event: browser.PointerEvent) {
  @is_finger = event.pointer_type == "touch"
  if nearest(event, "input") is not none { return }
  if not @is_finger or nearest(event, ".grip") is not none { return table.end_entry() }

  // A tap lands on whatever is under the finger when it lifts, so nothing may move until then.
  event.stop_propagation()
  event.prevent_default()
}

// The grid begins an edit at a key or a double click, and a finger has neither.
fn tap(event: browser.PointerEvent) {
  if nearest(event, "input") is not none { return }
  table.end_entry()
  table.cursor.go_to(cell_under(event) else return)
  table.focus()
  if nearest(event, ".grip, .joint, .pieces") is none { table.cursor.open() }
}

fn cell_under(event: browser.PointerEvent) -> Cell? {
  cell = try nearest(event, "td")?.as<HTMLTableCellElement>()

  // This counts from 1, and the headings are the first.
  number = try cell.closest("tr")?.get_attribute("aria-rowindex")?.to_int()
  Cell { line: number - 2, column: cell.cell_index }
}
