import test_tabs { BrowserTab, css, open_tab }
import ./driver {
  add_part, cell, editor, enter, fill_in, flags, open_deep_with_hardware, open_plain, open_with,
  packed_fittings, read_column, stored_sheet,
}

with test_tabs

test "a mooring is built from nothing, and new parts stay above the anchor" {
  tab = open_with([])
  expect tab.is_disabled("Remove")
  for search in ["steel", "one wheel", "wire", "acoustic"] { add_part(tab, search) }

  expect read_column(tab, "name")
    == ["Steel sphere, 28 in", "Wire rope, 5 mm", "Acoustic release", "One train wheel"]
  expect read_column(tab, "tension") == ["135.0", "128.0", "106.0", "seabed"]
  expect flags(tab) == ["A break could leave gear on the seabed."]  // It has only a top float.
}

test "the picker offers the crew's own parts, and adds nothing if it's left" {
  tab = open_plain()
  enter(tab, 3, "name", "Camera")
  add_part(tab, "no such thing")
  tab.click("Cancel")
  tab.click(cell(1, "name"))
  add_part(tab, "camera")
  expect read_column(tab, "name")
    == ["Float", "Camera", "Rope", "Camera", "Float", "Rope", "Release", "Anchor"]
}

test "the picker offers a piece of hardware once, and its row is packed with the other pieces" {
  tab = open_deep_with_hardware()
  tab.click("Parts")
  tab.click(cell(5, "own .name"))
  tab.click("Add a part")
  tab.type("Search the parts", "pear")
  expect tab.texts(css("dialog .group, dialog .name"))
    == ["Another like one in this mooring", "Pear link"]
  tab.click(css("dialog .name"))
  expect read_column(tab, "name")[5] == "Pear link"
  expect packed_fittings(tab) == "32 Shackle, 16 mm, 17 Pear link"
  expect tab.is_visible("0 of 65 parts packed")
}

test "the selection follows a part that's moved, by a button or the keys" {
  tab = open_plain()
  expect tab.is_disabled("Move up")
  tab.click(cell(4, "weight"))
  tab.press("alt+up")
  tab.press("alt+up")
  expect read_column(tab, "weight")[..4] == ["−400", "−60", "0.2/m", "20"]
  for _ in 0..3 { tab.click("Move down") }

  expect read_column(tab, "weight") == ["−400", "0.2/m", "20", "0/m", "−60", "30", "800"]
}

test "duplicating and removing can be undone and redone" {
  tab = open_plain()
  expect tab.is_disabled("Undo")
  tab.click(cell(2, "name"))
  tab.click("Duplicate")
  expect read_column(tab, "tension")[..4] == ["400.0", "380.0", "360.0", "340.0"]
  tab.click("Remove")
  tab.click("Remove")
  expect read_column(tab, "name")[..3] == ["Float", "Rope", "Float"]
  tab.click("Undo")
  tab.press("ctrl+z")
  expect read_column(tab, "name")[..4] == ["Float", "Rope", "Rope", "Instrument"]
  tab.click("Redo")
  expect read_column(tab, "name")[..3] == ["Float", "Rope", "Instrument"]
}

test "an edit that's half done is kept with its own part when the rows move" {
  tab = open_plain()
  tab.double_click(cell(2, "length"))
  tab.type(editor(), "77")
  tab.click("Move down")
  expect read_column(tab, "length")[..3] == ["1", "1", "77"]
}

test "a key that duplicates a part takes in what was being typed" {
  tab = open_plain()
  tab.double_click(cell(2, "length"))
  tab.type(editor(), "77")
  tab.press("ctrl+d")
  expect read_column(tab, "length")[..3] == ["1", "77", "77"]
}

test "a figure that can't be right is dropped when a key moves its row" {
  tab = open_plain()
  tab.double_click(cell(2, "length"))
  tab.type(editor(), "ten")
  tab.press("ctrl+d")
  expect read_column(tab, "length") == ["1", "100", "100", "1", "1", "200", "1", "1"]
}

test "a key doesn't change rows while another tab of the sheet hides them" {
  tab = open_plain()
  before = tab.stored(:unsent, "mooring")
  for panel in ["Depths", "Break check", "Packing list"] {
    tab.click(panel)
    for key in ["ctrl+d", "alt+down"] { tab.press(key) }

    expect tab.stored(:unsent, "mooring") == before
  }
}

test "Undo can't erase another tab's work" {
  (tab, other) = (open_plain(), open_tab("/"))
  enter(tab, 2, "length", "50")
  expect tab.is_enabled("Undo")
  enter(other, 5, "length", "60")
  expect tab.is_disabled("Undo")
}

// Presses a key for each letter, wherever the focus is, and then Enter.
fn type_blind(tab: BrowserTab, text: Str) {
  for letter in text.chars {
    tab.press(if letter == ' ' { "space" } else { "{letter}" })
  }

  tab.press("enter")
}

test "a name that's typed or pasted after a row's button goes to the cell that has the cursor" {
  set_time_limit(120s)
  (button, name, rows, named) = each(
    ("Add a part", "Moored CTD", 17, 6),
    ("Duplicate", "SBE 37 no 2", 17, 6),
    ("Remove", "Wire rope, 6 mm", 15, 5),
    ("Move down", "SBE 37 no 2", 16, 6),
  )
  tab = open_tab("/")
  tab.click(cell(5, "name"))
  tab.click(button)
  if button == "Add a part" { tab.click(css("dialog .name", text: "Hydrophone")) }
  if each(true, false) { type_blind(tab, name) } else { tab.paste(css(":focus"), name) }

  names = read_column(tab, "name")
  expect names.size == rows and names[named - 1] == name
  expect names.has("CTD") == (rows == 17) and (rows < 17 or names[4] == "CTD")
}

type Press = click | tap | key

// The name goes to the row that has the cursor, and every row stays where it is.
fn expect_only_renames(tab: BrowserTab) {
  before = stored_sheet(tab).stack.rows
  at = tab.texts(css(".under"))[0].words().list()[2].to_int() else panic("it names the row")
  type_blind(tab, "C T D")
  after = stored_sheet(tab).stack.rows
  expect after.map(row => row.id) == before.map(row => row.id)
  expect after[at - 1].part.name == "C T D"
}

test "whichever command came last, and however it was given, typing a name only renames" {
  set_time_limit(180s)
  press = each(Press.all)
  tab = open_plain()
  tab.click(cell(3, "name"))
  for action in Action.all {
    // This gives Undo and Redo a row to remove or add, and more than once.
    for key in ["ctrl+d", "ctrl+d", "ctrl+d", "ctrl+d", "ctrl+z", "ctrl+z"] { tab.press(key) }

    tab.click(cell(3, "name"))
    match press {
      :click => tab.click(action.label)
      :tap => tab.tap(action.label)
      :key => tab.press_in(action.label, "enter")
    }

    if action == :add { fill_in(tab, "Search the parts", "hydrophone") }
    expect_only_renames(tab)
  }
}

test "typing a name only renames after the picker is left with nothing added" {
  tab = open_plain()
  tab.click("Add a part")
  if each(true, false) { tab.click("Cancel") } else { tab.press("escape") }

  expect_only_renames(tab)
}

test "a paste after Remove goes to one cell, though a block was selected" {
  tab = open_plain()
  tab.click(cell(2, "name"))
  tab.press("shift+down")
  tab.click("Remove")
  tab.paste(css(":focus"), "Sphere")
  expect read_column(tab, "name")[..4] == ["Float", "Rope", "Sphere", "Rope"]
}

test "Undo stays under the pointer when the table is below the window's edge" {
  tab = open_plain()
  tab.resize(360, 500)
  fill_in(tab, "Water depth", "600")
  before = tab.bounding_box("Undo")
  tab.click("Undo")
  expect tab.bounding_box("Undo") == before
}
