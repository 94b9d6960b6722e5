// The sheet as CSV, for a spreadsheet.
import csv
import ./rules/flags { Flag }
import ./rules/packing { Lot }
import ./rules/parts { Part }
import ./rules/survey { Row, Survey }

const part_headings: List<Text> = [
  "Kind",
  "Name",
  "Length (m)",
  "Weight in water",
  "Unit",
  "Breaking load (kg)",
  "Stretch at break (%)",
]

const result_headings: List<Text> = [
  "Stretches by (m)",
  "Tension below (kg)",
  "Strength used (%)",
  "Depth of middle (m)",
  "After a break below",
]

fn part_cells(part: Part) -> List<Text> {
  unit = if part.kind.is_line { "kg/m" } else { "kg" }
  [
    part.kind.label,
    part.name,
    "{part.length}",
    "{part.weight}",
    unit,
    "{part.strength}",
    "{part.stretch}",
  ]
}

fn result_cells(row: Row, can_stand: Bool) -> List<Text> {
  [
    "{row.stance.stretch}",
    if row.is_on_seabed { "" } else { "{row.stance.below}" },
    "{row.load_percent()}",
    if can_stand { "{row.stance.depth()}" } else { "" },
    row.if_broken?.label() else "",
  ]
}

fn write_line(edit out: csv.Writer, first: Str, rest: [Text]) {
  out.write_cell(first)
  for cell in rest { out.write_cell(cell) }

  out.end_row()
}

fn write_flags(edit out: csv.Writer, mark: Str, flags: [Flag]) {
  for flag in flags { write_line(edit out, mark, ["{flag.title}. {flag.detail}"]) }
}

// The flags follow the parts, so that they aren't lost when the table is passed on.
pub fn table_csv(survey: Survey, flags: [Flag], accepted: [Flag]) -> Text {
  can_stand = survey.can_stand()
  var out = csv.Writer.for_people(',')
  write_line(edit out, "Number", part_headings + result_headings)
  for row in survey.all {
    number = if row.piece == 0 { "{row.at + 1}" } else { "Under {row.at + 1}" }
    write_line(edit out, number, part_cells(row.part) + result_cells(row, can_stand))
  }

  write_flags(edit out, "Flag", flags)
  write_flags(edit out, "Accepted", accepted)

  out.take_text()
}

pub fn packing_csv(lots: [Lot]) -> Text {
  var out = csv.Writer.for_people(',')
  write_line(edit out, "Count", part_headings)
  for lot in lots { write_line(edit out, "{lot.count}", part_cells(lot.part)) }

  out.take_text()
}
