// The tab with the packing list, which the crew ticks off.
import fields
import extra/data_table { column }
import ./glyphs { Badge }
import ./rules/figures { exact, weight_of }
import ./rules/packing { Lot }
import ./sheet

data Line { at: Size, name: Text }

Line is fields.Fields

pub view Checklist() {
  live columns = [
    column("name", "Part", sortable: false, width: 300, cell_class: "wrap"),
    column("count", "Count", width: 70, numeric: true, has_data: false),
    column("length", "Length of each", numeric: true, has_data: false),
    column("weight", "Weight in water", numeric: true, has_data: false),
    column("strength", "Breaking load", numeric: true, has_data: false),
    column("stretch", "Stretch at break", numeric: true, has_data: false),
  ]
  live lines = List.filled_by(sheet.lots.size, at => Line { at, name: sheet.lots[at].part.name })
  live listed = data_table.table(@lines, line => "{line.at}", @columns, is_paged: false)
  live total = sheet.lots.sum(lot => lot.count)
  live packed = sheet.lots.filter(lot => sheet.current.packed.has(lot)).sum(lot => lot.count)

  <div class="toolbar">
    <p class="hint">
      "Parts are counted together if their names and figures all match. "
      "Lengths are as cut, with no load."
    </p>
    <strong class="progress">"{@packed} of {@total.with_noun("part", "parts")} packed"</strong>
  </div>
  <data_table.Table
    table={@listed}
    label="Parts to pack"
    empty="There's nothing to pack yet."
    class="figures"
  >
    view cell(line, field) {
      if sheet.lots.get(line.at) is some(lot) { <Cell lot={lot} field={field}/> }
    }
  </data_table.Table>
}

view Cell(lot: Lot, field: Str) {
  part = lot.part

  match field {
    "name" => <label class="pick">
      <input
        type="checkbox"
        aria-label="Packed {part.name}, {exact(part.length)} m"
        checked={sheet.current.packed.has(lot)}
        on.change={sheet.change(it => it.tick(lot, checked))}
      />
      <Badge kind={part.kind}/>
      <span class="name">{part.name}</span>
    </label>
    "count" => <strong class="count">"{lot.count}"</strong>
    "length" => <span class="length">"{exact(part.length)} m"</span>
    "weight" => <span class="weight">{weight_of(part)}</span>
    "strength" => <span class="strength">"{part.strength.with_commas()} kg"</span>
    else => if part.kind.is_line { <span class="stretch">"{exact(part.stretch)}%"</span> }
  }
}
