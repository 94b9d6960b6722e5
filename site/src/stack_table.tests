import test_tabs { css, open_blank_tab, open_tab }
import ./driver { cell, read_column, enter, fill_in, open_plain, open_with }

with test_tabs

test "the table shows what was typed, and what follows from it" {
  tab = open_plain()
  expect read_column(tab, "length") == ["1", "100", "1", "1", "200", "1", "1"]
  expect read_column(tab, "weight") == ["−400", "0.2/m", "20", "−60", "0/m", "30", "800"]
  expect read_column(tab, "strength")[..2] == ["9,000", "2,000"]
  expect read_column(tab, "stretched") == ["+1.95", "+4.20"]
  expect read_column(tab, "tension")
    == ["400.0", "380.0", "360.0", "420.0", "420.0", "390.0", "seabed"]
  expect read_column(tab, "load") == ["5%", "20%", "5%", "5%", "21%", "5%", "5%"]
  expect read_column(tab, "depth")
    == ["189.4", "240.8", "292.3", "293.3", "395.9", "498.5", "499.5"]
}

test "a change at the top reaches every joint below, and outlasts a reload" {
  tab = open_plain()
  enter(tab, 1, "weight", "-30")
  tab.reload()
  expect read_column(tab, "tension")
    == ["30.0", "10.0", "slack −10.0", "50.0", "50.0", "20.0", "seabed"]
  expect tab.count(css(".depth.doubtful")) == 7
  expect read_column(tab, "tension.failing") == ["slack −10.0"]
}

test "each of a rope's figures changes its stretch" {
  tab = open_plain()
  enter(tab, 5, "length", "100")
  enter(tab, 5, "strength", "1000")
  enter(tab, 5, "stretch", "30")
  expect read_column(tab, "stretched")[1] == "+12.60"
  expect tab.texts(css(".load.over")) == ["42%"]
  expect tab.attribute(css(".load.over .gauge span"), "style")?.contains("width: 42%") == true
}

test "an entry that can't be right is refused" {
  tab = open_plain()
  before = tab.stored(:unsent, "mooring")
  mistakes = [("length", "-5"), ("length", "ten"), ("strength", "0"), ("weight", ""), ("name", " ")]
  for (field, text) in mistakes {
    enter(tab, 2, field, text)
    expect tab.attribute(css(".parts td input"), "aria-invalid") == "true"
    expect tab.is_visible(css(".row-buttons .problem"))
    tab.press("escape")
    expect tab.stored(:unsent, "mooring") == before
  }
}

test "figures can be typed as the table writes them" {
  tab = open_plain()
  enter(tab, 1, "weight", "−450")
  enter(tab, 1, "strength", "4,500")
  expect read_column(tab, "load")[0] == "10%"
}

test "one tap of a finger edits a cell" {
  tab = open_blank_tab()
  tab.add_touch_screen()
  tab.visit("/")
  tab.tap(cell(3, "weight"))
  expect tab.value(css(".parts td input")) == "28"
}

test "trying to edit an instrument's depth leads to its desired depth" {
  tab = open_plain()
  tab.double_click(cell(3, "depth"))
  expect tab.is_focused("Desired depth of 3. Instrument")
}

test "a block from a spreadsheet fills several rows" {
  tab = open_plain()
  tab.click(cell(3, "name"))
  tab.paste(css("[role=grid]"), "CTD\t0.5\t4\nSphere\t2\t-100")
  expect read_column(tab, "name")[2..4] == ["CTD", "Sphere"]
  expect read_column(tab, "tension")[2..4] == ["376.0", "476.0"]
}

test "a row is copied with the results that it shows" {
  tab = open_plain()
  tab.click(cell(2, "name"))
  for _ in 0..8 { tab.press("shift+right") }

  tab.press("ctrl+c")
  expect tab.copied() == "Rope\t100\t0.2\t2000\t10\t1.95\t380.00000\t20\t240.82\r\n"
}

test "a pasted block with a bad figure changes nothing, and says so above the table" {
  tab = open_plain()
  tab.click(cell(3, "name"))
  tab.paste(css("[role=grid]"), "CTD\t0.5\nSphere\tlong")
  expect tab.is_disabled("Undo") and tab.has_text(css(".row-buttons"), "to the centimeter")
}

test "an edit that's under way keeps what another tab changes meanwhile" {
  (tab, other) = (open_plain(), open_tab("/"))
  tab.double_click(cell(2, "length"))
  tab.type(css(".parts td input"), "50")
  enter(other, 2, "weight", "1")
  tab.press("enter")
  expect read_column(tab, "tension")[1] == "350.0"
  expect read_column(other, "tension")[1] == "350.0"
}

test "an empty sheet says how to begin" {
  expect open_with([]).has_text(css(".parts"), "Add the top float first")
}

test "a saved sheet that's damaged isn't passed off as the crew's own" {
  tab = open_tab("/")
  tab.store(:unsent, "mooring", "[")
  tab.reload()
  expect tab.has_text(css(".alert"), "can't be read")
}

test "a depth that's struck through isn't copied" {
  tab = open_plain()
  enter(tab, 2, "strength", "400")
  tab.click(cell(2, "name"))
  for _ in 0..8 { tab.press("shift+right") }

  tab.press("ctrl+c")
  expect tab.copied() == "Rope\t100\t0.2\t400\t10\t9.75\t380.00000\t100\t\r\n"
}

test "an edit that's under way doesn't land on a sheet that another tab opens" {
  (tab, other) = (open_plain(), open_tab("/"))
  tab.double_click(cell(2, "length"))
  tab.type(css(".parts td input"), "77")
  other.click("New")
  other.click("Shelf example")
  tab.press("enter")
  expect tab.texts(cell(2, "name")) + tab.texts(cell(2, "length")) == ["Swivel", "0.2"]
}

test "whatever gives a row's id to another part, an edit that's under way leaves that part alone" {
  set_time_limit(120s)
  (field, is_new_sheet) = (each("name", "weight"), each(true, false))
  (tab, other) = (open_plain(), open_tab("/"))
  other.click("Duplicate")
  tab.double_click(cell(2, field))
  tab.type(css(".parts td input"), "77")
  if is_new_sheet {
    other.click("New")
    other.click("Deep-water example")
  } else {
    other.click("Undo")
    other.click("Add a part")
    fill_in(other, "Search the parts", "swivel")
  }

  before = tab.stored(:unsent, "mooring")
  tab.press("enter")
  expect tab.stored(:unsent, "mooring") == before

  // After an Undo, the editor has already gone with its row.
  expect tab.count(css(".toast"), showing: "Your change to Float wasn't kept") == Int(is_new_sheet)
}
