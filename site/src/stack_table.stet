// The table of parts, from the top of the mooring down.
import extra/data_table/grid
import ./glyphs { Badge }
import ./grips { Grip }
import ./rules/figures { exact, rounded }
import ./rules/survey { Row }
import ./sheet
import ./table

pub view StackTable() {
  // The grid begins an edit at a key or a double click, and a finger has neither.
  <div
    role="presentation"
    on.click={if event.touch and table.cursor.editing is none { table.cursor.open() }}
  >
    <grid.Grid
      table={table.state}
      cursor={table.cursor}
      label="Parts, from the top down"
      empty="There are no parts yet. Add the top float first, and work down to the anchor."
      class="figures parts pin-first"
    >
      view cell(cells, field) {
        if sheet.results.rows.get(cells.at) is some(row) { <Cell row={row} field={field}/> }
      }
    </grid.Grid>
  </div>
  <p class="hint screen-only">
    "You can paste a block from a spreadsheet. "
    "A part that floats has a negative weight. Rope and chain are weighed by the meter."
  </p>
}

view Cell(row: Row, field: Str) {
  part = row.part

  match field {
    "name" => <span class="part"><Grip row={row}/><PartName row={row}/></span>
    "length" => <span class="entered length">{exact(part.length)}</span>
    "weight" => <span class="entered weight">
      {exact(part.weight)} if part.kind.is_line { <small>"/m"</small> }
    </span>
    "strength" => <span class="entered strength">{part.strength.with_commas()}</span>
    "stretch" => if part.kind.is_line { <span class="entered stretch">{exact(part.stretch)}</span> }
    "stretched" => if part.stretch > 0 {
      <span class="stretched">"+{rounded(row.stance.stretch, 2)}"</span>
    }
    "tension" => <Tension row={row}/>
    "load" => <Load row={row}/>
    else => <span
      class="depth"
      class.measured={part.kind == :instrument}
      class.doubtful={not sheet.can_stand}
    >
      {rounded(row.stance.depth(), 1)}
    </span>
  }
}

pub view PartName(row: Row) {
  <span class="part">
    <small>"{row.at + 1}"</small>
    <Badge kind={row.part.kind}/>
    <span class="name">{row.part.name}</span>
  </span>
}

view Tension(row: Row) {
  <span class="tension" class.failing={row.is_slack}>
    if row.is_slack { <small>"slack "</small> }
    if row.is_on_seabed { <small>"seabed"</small> } else { {rounded(row.stance.below, 1)} }
  </span>
}

view Load(row: Row) {
  percent = row.load_percent()

  <span
    class="load"
    class.failing={row.loading.grade == :failing}
    class.over={row.loading.grade == :under_margin}
  >
    "{percent}%"
    <span class="gauge"><span style.width="{min(percent, 100)}%"></span></span>
  </span>
}
