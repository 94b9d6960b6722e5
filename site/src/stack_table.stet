// The table of parts, from the top of the mooring down.
import browser
import icons { Icon }
import extra/data_table/grid
import ./entries
import ./glyphs { Badge }
import ./grips { Grip }
import ./rules/figures { exact, rounded }
import ./rules/survey { Row, worst_trouble }
import ./sheet
import ./table

pub view StackTable() {
  <div role="presentation" on.mount={entries.listen_to_table(element)}>
    <grid.Grid
      table={table.state}
      cursor={table.cursor}
      label="Parts, from the top down"
      empty="There are no parts yet. Add the top float first, and work down to the anchor."
      class="figures parts pin-first"
    >
      view cell(cells, field) {
        if sheet.results.rows.get(cells.at) is some(row) { <Cell row={row} field={field}/> }
      }
    </grid.Grid>
  </div>
  <p class="hint screen-only">
    "You can paste a block from a spreadsheet. "
    "A part that floats has a negative weight. Rope and chain are weighed by the meter. "
    "To see a joint's pieces, click its set, or press Enter on the row's tension."
  </p>
}

// Pieces aren't rows of the grid, so each cell lists their figures under its own.
view Cell(row: Row, field: Str) {
  pieces = sheet.results.pieces_under(row.at)

  if pieces.is_empty() {
    <Figure row={row} field={field}/>
  } else {
    <div class="own">
      <Figure row={row} field={field}/>
      if field == "name" { <Joint row={row} pieces={pieces}/> }
    </div>
    // A double click here mustn't begin an edit of the row's own figure.
    <div
      class="pieces"
      class.closed={not table.opened.has(row.id)}
      role="presentation"
      on.dblclick={event.stop_propagation()}
    >
      for piece in pieces key piece.piece {
        <div class="piece"><Figure row={piece} field={field}/></div>
      }
    </div>
  }
}

// The set that's under a row, with the worst that's wrong with it.
view Joint(row: Row, pieces: [Row]) {
  some(some(set)) = sheet.sets_in_use.get(row.at) else return
  is_open = table.opened.has(row.id)
  trouble = worst_trouble(pieces)

  <button
    class="plain joint"
    class.failing={trouble?.is_grave == true}
    class.over={trouble == :overloaded}
    tabindex="-1"
    aria-expanded={is_open}
    on.click={table.toggle_joint(row.id)}
    on.dblclick={event.stop_propagation()}
  >
    <Icon name={if is_open { icons.chevron_down } else { icons.chevron_right }}/>
    <span class="set">{set.name}</span>
    if trouble is some(worst) { <span class="trouble">{worst.label}</span> }
  </button>
}

view Figure(row: Row, field: Str) {
  part = row.part

  match field {
    "name" if row.piece > 0 => <span class="name">{part.name}</span>
    "name" => <span class="part"><Grip row={row}/><PartName row={row}/></span>
    "length" => <span class="entered length">{exact(part.length)}</span>
    "weight" => <span class="entered weight">
      {exact(part.weight)} if part.kind.is_line { <small>"/m"</small> }
    </span>
    "strength" => <span class="entered strength">{part.strength.with_commas()}</span>
    "stretch" => if part.kind.is_line { <span class="entered stretch">{exact(part.stretch)}</span> }
    "stretched" => if part.stretch > 0 {
      <span class="stretched">"+{rounded(row.stance.stretch, 2)}"</span>
    }
    "tension" => <Tension row={row}/>
    "load" => <Load row={row}/>
    else => <span
      class="depth"
      class.measured={part.kind == :instrument}
      class.doubtful={not sheet.can_stand}
    >
      {rounded(row.stance.depth(), 1)}
    </span>
  }
}

pub view PartName(row: Row) {
  <span class="part">
    <small>"{row.at + 1}"</small>
    <Badge kind={row.part.kind}/>
    <span class="name">{row.part.name}</span>
  </span>
}

view Tension(row: Row) {
  <span class="tension" class.failing={row.is_slack}>
    if row.is_slack { <small>"slack "</small> }
    if row.is_on_seabed { <small>"seabed"</small> } else { {rounded(row.stance.below, 1)} }
  </span>
}

view Load(row: Row) {
  percent = row.load_percent()

  <span
    class="load"
    class.failing={row.loading.grade == :failing}
    class.over={row.loading.grade == :under_margin}
  >
    "{percent}%"
    <span class="gauge"><span style.width="{min(percent, 100)}%"></span></span>
  </span>
}
