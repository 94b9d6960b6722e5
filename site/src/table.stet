// The state of the table of parts: its cells, its cursor, and what an edit does.
import browser
import fields
import unicode
import extra/data_table { Column, Width }
import extra/data_table/cells { Cell }
import extra/data_table/grid
import widgets/toasts
import ./entries
import ./rules/parts { Part }
import ./rules/figures { plain }
import ./panels
import ./rules/quantities {
  Force, Meters, TypedLength, TypedStrength, TypedStretch, TypedWeight, read_length, read_strength,
  read_stretch, read_weight,
}
import ./rules/survey { Row }
import ./sheet

type Name = Text where not unicode.trim(it).is_empty(), "can't be blank"

// A row as the grid edits and copies it.
pub data Cells {
  id: Int,
  at: Size,
  name: Name,
  length: TypedLength,
  weight: TypedWeight,
  strength: TypedStrength,
  stretch: TypedStretch?,  // Only a line has one.
  stretched: Meters,
  tension: Force?,
  load: Int,
  depth: Meters?,  // A copy can't be struck through, so it has none unless the mooring stands.
}

pub Cells is fields.Fields

pub fn Cells.new(row: Row) -> Cells {
  part = row.part
  Cells {
    id: row.id,
    at: row.at,
    name: Name.of(part.name) else part.kind.label,
    length: plain(part.length),
    weight: plain(part.weight),
    strength: "{part.strength}",
    stretch: if part.kind.is_line { plain(part.stretch) } else { none },
    stretched: row.stance.stretch,
    tension: if row.is_on_seabed { none } else { row.stance.below },
    load: row.load_percent(),
    depth: if sheet.can_stand { row.stance.depth() } else { none },
  }
}

fn typed(field: Str, label: Str, width: Width) -> Column {
  data_table.column(field, label, sortable: false, width: width, numeric: field != "name")
}

fn worked_out(field: Str, label: Str, width: Width) -> Column {
  data_table.column(field, label, sortable: false, width: width, cell_class: "worked-out")
}

live columns = [
  typed("name", "Part", 228),
  typed("length", "Length, m", 80),
  typed("weight", "Weight in water, kg", 84),
  typed("strength", "Breaking load, kg", 80),
  typed("stretch", "Stretch at break, %", 82),
  worked_out("stretched", "Stretches by, m", 82),
  worked_out("tension", "Tension below,\u{a0}kg", 104),
  worked_out("load", "Strength used", 76),
  worked_out("depth", "Depth of middle,\u{a0}m", 84),
]

fn can_edit(cells: Cells, field: Text) -> Bool {
  field is "name" | "length" | "weight" | "strength"
    or (field == "stretch" and cells.stretch is not none)
}

live rows = sheet.results.rows.map(row => Cells(row))
pub live state = data_table.table(@rows, cells => "{cells.id}", @columns, is_paged: false)

pub live cursor =
  grid.cursor(@state, can_edit: can_edit, on.edit: save(value), on.open: open(value))

// The ids of the rows whose joints show their pieces.
pub var opened = Set<Int>()

pub fn toggle_joint(id: Int) {
  if @opened.has(id) { _ = @opened.swap_remove(id) } else { _ = @opened.add(id) }
}

// Someone who tries to edit an instrument's depth is taken to where that's done. A tension opens
// the row's joint, so that the keys can do that too.
fn open(cells: Cells) {
  field = copy @columns[@cursor.cell?.column else return].field
  if field is "tension" | "load" and sheet.sets_in_use.get(cells.at) is some(some(_)) {
    toggle_joint(cells.id)
  }

  if field != "depth" or @selected?.part.kind != :instrument { return }
  panels.show(:depths)
  Window.focus("desired-{cells.id}")
}

// The row that the cursor is in.
pub live selected: Row? = sheet.results.rows.get(@cursor.cell?.line else 0)

pub fn select(at: Size) {
  entries.end_cell()
  @cursor.go_to(Cell { line: at, column: @cursor.cell?.column else 0 })
}

// Sends typing and pasting to the cell that has the cursor. Scrolling to it could take Undo out of
// sight.
pub fn focus() {
  grid_box = document.get_element_by_id(@cursor.id)?.as<HTMLElement>() else return
  grid_box.focus(prevent_scroll: true)
}

// Only the cells that were edited are taken, since another tab may have changed the rest.
fn save(edits: [grid.Edit<Cells>]) {
  if edits.first_where(change => not is_still_listed(change.before)) is some(stale) {
    return toasts.show(
      "Your change to {stale.before.name} wasn't kept, since another tab has changed that row.",
      kind: :warning,
    )
  }

  sheet.change(mooring => {
    for change in edits {
      at = mooring.stack.position(change.after.id) else continue
      var part = copy mooring.stack.rows[at].part
      for field in change.fields { take_cell(edit part, change.after, field) }

      mooring.stack.set_part(change.after.id, part)
    }
  })
}

// The id isn't enough, since another sheet has the same ids.
fn is_still_listed(seen: Cells) -> Bool {
  @rows.any(cells => cells.id == seen.id and cells.name == seen.name)
}

fn take_cell(edit part: Part, cells: Cells, field: Str) {
  match field {
    "name" => part.name = copy cells.name
    "length" => part.length = read_length(cells.length) else unchecked()
    "weight" => part.weight = read_weight(cells.weight) else unchecked()
    "strength" => part.strength = read_strength(cells.strength) else unchecked()
    "stretch" if part.kind.is_line =>
      part.stretch = read_stretch(cells.stretch else "0") else unchecked()
    else => {}
  }
}

fn unchecked() -> never { panic("a cell's type only lets in text that can be read") }
