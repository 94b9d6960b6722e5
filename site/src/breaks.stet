// The tab that tries a break at each joint.
import extra/data_table { column }
import ./rules/figures { kg }
import ./rules/recovery { Outcome }
import ./rules/survey { Row }
import ./sheet
import ./stack_table { PartName }
import ./table

// The row above the joint that's being tried. The last row has no joint, so it takes the one above.
pub live tried: Row? =
  sheet.results.rows.get(min(table.selected?.at else 0, sheet.results.rows.size - 2))

pub table tone(outcome: Outcome) -> Literal {
  :rises(_)      => "success"
  :marginal(_)   => "warning"
  :below_release => "muted"
  else           => "danger"
}

pub view Breaks() {
  live columns = [
    column("name", "A break under", sortable: false, width: 280),
    column("tension", "Tension there", sortable: false),
    column("upper", "Upper section", has_data: false),
    column("lift", "Lift left below", numeric: true, has_data: false),
    column("lower", "Lower section, once released", has_data: false),
  ]
  live joints =
    sheet.results.rows.filter(row => row.if_broken is not none).map(row => table.Cells(row))
  live listed = data_table.table(@joints, cells => "{cells.id}", @columns, is_paged: false)

  <p class="hint">
    "The lower section runs from the break down to the lowest release, and has to lift that too. "
    "With less than {sheet.current.margins.reserve} kg to spare, it barely floats. "
    if sheet.sets_in_use.any(set => set is not none) {
      "Each section is judged at its worst, with all the joint's hardware on it. "
    }
    <span class="screen-only">"Pick a joint to see it part."</span>
  </p>
  <data_table.Table
    table={@listed}
    label="A break at each joint"
    empty="It takes two parts to make a joint."
    class="figures"
  >
    view cell(cells, field) {
      if sheet.results.rows.get(cells.at) is some(row) { <Cell row={row} field={field}/> }
    }
  </data_table.Table>
}

view Cell(row: Row, field: Str) {
  outcome = row.if_broken else return

  match field {
    "name" => <label class="pick">
      <input
        type="radio"
        name="joint"
        class="screen-only"
        aria-label="Break under {row.title()}"
        checked={@tried?.id == row.id}
        on.change={table.select(row.at)}
      />
      <PartName row={row}/>
    </label>
    "tension" => <span class="tension">
      if row.is_on_seabed { "–" } else { {kg(row.stance.below)} }
    </span>
    "upper" => <span class="upper muted">
      if sheet.results.upper_surfaces(row.at) { "Surfaces, adrift" } else { "Doesn't float" }
    </span>
    "lift" => if outcome.lift_left() is some(lift) {
      <strong class="lift">{kg(lift)}</strong>
    }
    else => <span class="verdict badge {tone(outcome)}">{outcome.label()}</span>
  }
}
