// The sheets that others have replaced. Undo can't be trusted with those, since it's forgotten at a
// reload, and whenever another tab makes a change.
import json { Json }
import ./examples { Example }
import ./mooring { Mooring }

// They share the browser's storage with the open sheet, so there has to be a limit.
const max_sheets = 10

// The newest comes first.
pub data Shelf { sheets: List<Mooring> = [] }

pub Shelf is Json

pub fn read_shelf(text: Str) -> Shelf? {
  var shelf = try json.try_decode<Shelf>(text)
  for edit sheet in shelf.sheets { sheet.tidy() }

  shelf
}

// An untouched example can be had again anyway, so it never pushes anyone's work off the shelf.
pub fn Shelf.keep(edit self, replaced: Mooring) {
  if Example.all.any(example => example.mooring() == replaced) { return }
  @sheets.retain(sheet => sheet != replaced)
  @sheets.insert(0, replaced)
  @sheets.truncate(max_sheets)
}

test "the last ten are kept, once each, and no example is" {
  var shelf = Shelf {}
  for number in [1, 2, 3, 4, 5, 6, 7, 8, 9, 10, 11, 5] {
    shelf.keep(Mooring { ..Example.empty.mooring(), name: "{number}" })
    shelf.keep(Example.deep.mooring())
  }

  expect shelf.sheets.map(sheet => sheet.name).join(" ") == "5 11 10 9 8 7 6 4 3 2"
}
