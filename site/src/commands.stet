// What can be done to the rows, by a button or by the keys.
import widgets/shortcuts { Command }
import ./entries
import ./panels
import ./rules/hardware { Under }
import ./rules/parts { Part }
import ./rules/safety { base_of }
import ./sheet
import ./table

pub table Action | label: Str   | keys: Str {
  add            | "Add a part" | "mod+k"
  duplicate      | "Duplicate"  | "mod+d"
  move_up        | "Move up"    | "alt+up"
  move_down      | "Move down"  | "alt+down"
  remove         | "Remove"     | ""
  undo           | "Undo"       | "mod+z"
  redo           | "Redo"       | "mod+shift+z"
}

pub const with_keys: List<Command<Action>> = Action.all
  .filter(it => it.keys != "")
  .map(it => Command { id: it, label: it.label, keys: it.keys })

pub var is_adding = false

pub fn can_run(action: Action) -> Bool {
  // A key mustn't change rows that can't be seen.
  if panels.shown != :parts and action is not :undo | :redo { return false }
  at = table.selected?.at
  match action {
    :add => true
    :duplicate | :remove => at is not none
    :move_up => at is some(from) and from > 0
    :move_down => at is some(from) and from + 1 < sheet.results.rows.size
    :undo => sheet.can_undo
    :redo => sheet.can_redo
  }
}

pub fn run(action: Action) {
  entries.end_cell()
  if not can_run(action) { return }
  match action {
    :add => @is_adding = true
    :duplicate => duplicate()
    :move_up => move_by(-1)
    :move_down => move_by(1)
    :remove => remove()
    :undo => sheet.step_back()
    :redo => sheet.step_forward()
  }

  // If a button kept the focus, each space in a name would press it again.
  if panels.shown == :parts and not @is_adding { table.focus() }
}

// A new part goes under the selected one, but an anchor goes last, and nothing goes below that.
fn place_for(part: Part) -> Size {
  parts = sheet.current.stack.parts()
  if part.kind == :anchor { return parts.size }
  min(table.selected.map(row => row.at + 1) else 0, base_of(parts))
}

pub fn add(part: Part) {
  stop_adding()
  insert(place_for(part), part, :standard)
}

pub fn stop_adding() {
  @is_adding = false

  // This waits for the picker to close, which gives the focus back to its button.
  Window.focus(table.cursor.id)
}

fn insert(at: Size, part: Part, under: Under) {
  sheet.change(mooring => {
    id = mooring.stack.insert(at, part)
    mooring.stack.choose_under(id, under)
  })

  table.select(at)
}

fn duplicate() {
  row = copy (table.selected else return)
  insert(row.at + 1, row.part, copy sheet.current.stack.rows[row.at].under)
}

fn move_by(step: Int) {
  row = copy (table.selected else return)
  move(row.id, row.at + step)
}

pub fn move(id: Int, to: Size) {
  sheet.change(mooring => mooring.stack.move(id, to))
  table.select(to)
}

fn remove() {
  id = table.selected?.id else return
  sheet.change(mooring => mooring.stack.remove(id))

  // A block that stayed selected would take a paste in all its cells.
  if table.selected?.at is some(at) { table.select(at) }
}
