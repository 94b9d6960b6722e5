// The sheets that others have replaced. Undo can't be trusted with those, since it's forgotten at a
// reload, and whenever another tab makes a change.
import json { Json }
import ./examples { Example }
import ./mooring { Mooring }

// They share the browser's storage with the open sheet, so there has to be a limit.
const max_sheets = 10

// The newest comes first.
pub data Shelf { sheets: List<Mooring> = [] }

pub Shelf is Json

pub fn read_shelf(text: Str) -> Shelf? {
  var shelf = try json.try_decode<Shelf>(text)
  for edit sheet in shelf.sheets { sheet.reconcile() }

  shelf
}

// An untouched example can be had again anyway, so it never pushes anyone's work off the shelf.
fn is_example(sheet: Mooring) -> Bool { Example.all.any(example => example.mooring() == sheet) }

// The sheet that's opened leaves the shelf, and the one that it replaces goes in at the top.
pub fn Shelf.exchange(edit self, opened: Mooring, replaced: Mooring) {
  spec had = old @sheets
  claim is_example(replaced) or @sheets.first() == replaced
  claim every sheet in @sheets {
    (had.has(sheet) and sheet != opened) or (sheet == replaced and not is_example(replaced))
  }

  // No other sheet is lost, unless one from elsewhere is opened when there are ten already.
  claim if had.size < 10 or (had.size == 10 and had.has(opened)) {
    every sheet in had { sheet == opened or @sheets.has(sheet) }
  }

  @take_out(opened)
  if is_example(replaced) { return }
  @take_out(replaced)
  @sheets.insert(0, replaced)
  @sheets.truncate(max_sheets)
}

pub fn Shelf.take_out(edit self, taken: Mooring) { @sheets.retain(sheet => sheet != taken) }

test "the last ten are kept, once each, and no example is" {
  var shelf = Shelf {}
  for number in [1, 2, 3, 4, 5, 6, 7, 8, 9, 10, 11, 5] {
    shelf.exchange(Example.deep.mooring(), Mooring { ..Example.empty.mooring(), name: "{number}" })
    shelf.exchange(Example.empty.mooring(), Example.deep.mooring())
  }

  expect shelf.sheets.map(sheet => sheet.name).join(" ") == "5 11 10 9 8 7 6 4 3 2"
}
