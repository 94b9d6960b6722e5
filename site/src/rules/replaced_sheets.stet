// The sheets that others have replaced. Undo can't be trusted with those, since it's forgotten at a
// reload, and whenever another tab makes a change.
import json { Json }
import ./examples { Example }
import ./mooring { Mooring }

// They share the browser's storage with the open sheet, so there has to be a limit.
const max_sheets = 10

// The newest comes first.
pub data ReplacedSheets { sheets: List<Mooring> = [] }

pub ReplacedSheets is Json

pub fn read_replaced_sheets(text: Str) -> ReplacedSheets? {
  var list = try json.try_decode<ReplacedSheets>(text)
  for edit sheet in list.sheets { sheet.reconcile() }

  list
}

// An untouched example can be had again anyway, so it never pushes anyone's work off the list.
fn is_example(sheet: Mooring) -> Bool { Example.all.any(example => example.mooring() == sheet) }

// The sheet that's opened leaves the list, and the one that it replaces goes in at the top.
pub fn ReplacedSheets.exchange(edit self, opened: Mooring, replaced: Mooring) {
  spec had = old @sheets
  claim is_example(replaced) or @sheets.first() == replaced
  claim every sheet in @sheets {
    (had.has(sheet) and sheet != opened) or (sheet == replaced and not is_example(replaced))
  }

  // No other sheet is lost, unless one from elsewhere is opened when there are ten already.
  claim if had.size < 10 or (had.size == 10 and had.has(opened)) {
    every sheet in had { sheet == opened or @sheets.has(sheet) }
  }

  @take_out(opened)
  if is_example(replaced) { return }
  @take_out(replaced)
  @sheets.insert(0, replaced)
  @sheets.truncate(max_sheets)
}

pub fn ReplacedSheets.take_out(edit self, taken: Mooring) {
  @sheets.retain(sheet => sheet != taken)
}

test "the last ten are kept, once each, and no example is" {
  var list = ReplacedSheets {}
  for number in [1, 2, 3, 4, 5, 6, 7, 8, 9, 10, 11, 5] {
    list.exchange(Example.deep.mooring(), Mooring { ..Example.empty.mooring(), name: "{number}" })
    list.exchange(Example.empty.mooring(), Example.deep.mooring())
  }

  expect list.sheets.map(sheet => sheet.name).join(" ") == "5 11 10 9 8 7 6 4 3 2"
}
