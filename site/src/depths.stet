// The tab where a desired depth is typed, and a line is cut to suit it.
import icons { Icon }
import extra/data_table { column }
import widgets/toasts
import ./entries { Field }
import ./rules/depth_order { first_out_of_order }
import ./rules/figures { describe_miss, exact, meters }
import ./rules/mooring { Mooring }
import ./rules/quantities { Length, length_range, read_length }
import ./rules/recutting { cut_needed, recut }
import ./rules/spacing { recut_all }
import ./rules/survey { Row }
import ./sheet
import ./stack_table { PartName }
import ./table

const max_cuts_listed = 4

// Makes a change that may cut some lines, and says which it did, or how many.
fn change_cuts(make_change: fn(edit Mooring)) {
  before = sheet.current.stack.parts()
  sheet.change(make_change)
  news = sheet.results.rows
    .filter(row => row.part.length != before[row.at].length)
    .map(
      row => "{row.title()} goes from {exact(before[row.at].length)} m to {exact(row.part.length)} m."
    )
  if news.size > max_cuts_listed {
    toasts.show("{news.size} lines were cut.")
  } else if not news.is_empty() {
    toasts.show(news.join("\n"))
  }
}

fn aim(id: Int, desired: Length?) {
  change_cuts(mooring => {
    mooring.stack.set_desired(id, desired)
    if mooring.stack.position(id) is some(at) { recut(edit mooring, at) }
  })
}

fn enter_desired(id: Int, typed: Str) {
  desired = read_length(typed)
  if desired is not none or typed.is_blank() {
    aim(id, desired)
  } else {
    toasts.show("A desired depth must be {length_range}.", kind: :error)
  }
}

fn recut_all_and_report() {
  change_cuts(mooring => recut_all(edit mooring))
  if first_out_of_order(sheet.current) is some((upper, lower)) {
    toasts.show(
      "Nothing was cut, since the depths are out of order: "
        + "{with_depth(upper)} is listed above {with_depth(lower)}.",
      kind: :warning,
    )
  } else if is_any_off() {
    toasts.show(
      "Not every depth can be met. "
        + "Each instrument needs a line of its own that reaches, above the next instrument.",
      kind: :warning,
    )
  }
}

fn with_depth(at: Size) -> Text {
  row = sheet.results.rows[at]
  desired = row.desired else panic("only a desired depth can be out of order")
  "{row.title()} at {exact(desired)} m"
}

fn is_any_off() -> Bool { sheet.results.rows.any(row => row.miss() is not none) }

pub view Depths() {
  live columns = [
    column("name", "Instrument", sortable: false, width: 190),
    column("line", "Line to cut", width: 200, has_data: false),
    column("desired", "Desired depth,\u{a0}m", width: 116, has_data: false),
    column("cut", "Cut length", width: 96, numeric: true, has_data: false),
    column("depth", "Depth now", sortable: false, width: 96),
    column("result", "Result", width: 220, cell_class: "wrap", has_data: false),
  ]
  live instruments =
    sheet.results.rows.filter(row => row.part.kind == :instrument).map(row => table.Cells(row))
  live listed = data_table.table(@instruments, cells => "{cells.id}", @columns, is_paged: false)

  <div class="toolbar screen-only">
    <p class="hint">
      "Choose a line below an instrument and type a depth. The line's cut length is set to suit, "
      "allowing for its stretch. That moves everything above it too."
    </p>
    <button class="primary" disabled={not is_any_off()} on.click={recut_all_and_report()}>
      <Icon name={icons.scissors}/>"Recut all"
    </button>
  </div>
  <data_table.Table
    table={@listed}
    label="Instruments' depths"
    empty="There are no instruments in this mooring yet."
    class="figures"
  >
    view cell(cells, field) {
      if sheet.results.rows.get(cells.at) is some(row) { <Cell row={row} field={field}/> }
    }
  </data_table.Table>
}

view Cell(row: Row, field: Str) {
  line = sheet.current.stack.line_for(row.at).map(at => sheet.results.rows[at])

  match field {
    "name" => <PartName row={row}/>
    "line" => if line is some(chosen) {
      <LineChoice row={row} line_id={chosen.id}/>
    } else {
      <span class="muted">"No line is below it"</span>
    }
    "desired" => <Field
      class="desired"
      id="desired-{row.id}"
      inputmode="decimal"
      aria-label="Desired depth of {row.title()}"
      kept={row.desired.map(depth => "{depth}") else ""}
      on.enter={enter_desired(row.id, value)}
    />
    "cut" => if line is some(chosen) { <span class="cut">"{exact(chosen.part.length)} m"</span> }
    "depth" => <strong class="now">
      if sheet.can_stand { {meters(row.stance.depth())} } else { "Unknown" }
    </strong>
    else => if row.desired is not none { <span class="result"><Result row={row}/></span> }
  }
}

view LineChoice(row: Row, line_id: Int) {
  <select
    aria-label="Line to cut for {row.title()}"
    value={line_id}
    on.change={sheet.change(it => it.stack.choose_line(row.id, value))}
  >
    for line in sheet.current.stack.lines_below(row.at).map(at => sheet.results.rows[at]) {
      <option value={line.id}>{line.title()}</option>
    }
  </select>
}

view Result(row: Row) {
  cut = if row.miss() is none { none } else { cut_needed(sheet.current, row.at) }

  if not sheet.can_stand {
    <span class="danger">"Mend the red flags"</span>
  } else if row.miss() is some(miss) {
    match cut {
      some(:too_deep(limit)) => <span class="danger">
        "This line can't take it below {exact(limit)} m"
      </span>
      some(:too_shallow(limit)) => <span class="danger">
        "This line can't take it above {exact(limit)} m"
      </span>
      some(:length(_)) => <span class="warning">{describe_miss(miss)}</span>
      none => <span class="danger">"There's nothing to cut"</span>
    }
  } else {
    <span class="success">"On target"</span>
  }

  // This may be what mends a red flag, as when the mooring is too tall for the water.
  if cut is some(:length(_)) {
    <button
      class="small screen-only"
      aria-label="Recut for {row.title()}"
      on.click={aim(row.id, row.desired)}
    >
      "Recut"
    </button>
  }
}
