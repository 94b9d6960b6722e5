import test_tabs { css, open_tab }
import ./driver {
  add_hook, add_part, cell, choose_new, choose_under, editor, enter, flags, open_joined, open_plain,
  open_touch, open_with, read_column,
}

with test_tabs

test "the table shows what was typed, and what follows from it" {
  tab = open_plain()
  expect read_column(tab, "length") == ["1", "100", "1", "1", "200", "1", "1"]
  expect read_column(tab, "weight") == ["−400", "0.2/m", "20", "−60", "0/m", "30", "800"]
  expect read_column(tab, "strength")[..2] == ["9,000", "2,000"]
  expect read_column(tab, "stretched") == ["+1.95", "+4.20"]
  expect read_column(tab, "tension")
    == ["400.0", "380.0", "360.0", "420.0", "420.0", "390.0", "seabed"]
  expect read_column(tab, "load") == ["5%", "20%", "5%", "5%", "21%", "5%", "5%"]
  expect read_column(tab, "depth")
    == ["189.4", "240.8", "292.3", "293.3", "395.9", "498.5", "499.5"]
}

test "a change at the top reaches every joint below, and outlasts a reload" {
  tab = open_plain()
  enter(tab, 1, "weight", "-30")
  tab.reload()
  expect read_column(tab, "tension")
    == ["30.0", "10.0", "slack −10.0", "50.0", "50.0", "20.0", "seabed"]
  expect tab.count(css(".depth.doubtful")) == 7
  expect read_column(tab, "tension.failing") == ["slack −10.0"]
}

test "each of a rope's figures changes its stretch" {
  tab = open_plain()
  enter(tab, 5, "length", "100")
  enter(tab, 5, "strength", "1000")
  enter(tab, 5, "stretch", "30")
  expect read_column(tab, "stretched")[1] == "+12.60"
  expect tab.texts(css(".load.over")) == ["42%"]
  expect tab.attribute(css(".load.over .gauge span"), "style")?.contains("width: 42%") == true
}

test "an entry that can't be right is refused" {
  tab = open_plain()
  before = tab.stored(:unsent, "mooring")
  mistakes = [("length", "-5"), ("length", "ten"), ("strength", "0"), ("weight", ""), ("name", " ")]
  for (field, text) in mistakes {
    enter(tab, 2, field, text)
    expect tab.attribute(editor(), "aria-invalid") == "true"
    expect tab.is_visible(css(".row-buttons .problem"))
    tab.press("escape")
    expect tab.stored(:unsent, "mooring") == before
  }
}

test "a figure that's refused is told its range" {
  tab = open_plain()
  for (field, range) in [
    ("length", "must be from 0 to 12000, to the centimeter"),
    ("weight", "must be within 100000 of zero, written like 1800 or -0.004"),
    ("strength", "must be a whole number from 1 to 10 million"),
    ("stretch", "must be from 0 to 500, to one decimal place"),
  ] {
    enter(tab, 2, field, "10000001")
    expect tab.has_text(css(".row-buttons .problem"), range)
    tab.press("escape")
  }
}

test "figures can be typed as the table writes them" {
  tab = open_plain()
  enter(tab, 1, "weight", "−450")
  enter(tab, 1, "strength", "4,500")
  expect read_column(tab, "load")[0] == "10%"
}

test "one tap of a finger edits a cell" {
  tab = open_touch(1280, 800)
  tab.tap(cell(3, "weight"))
  expect tab.value(editor()) == "28"
}

test "a tap on a heading, a grip, a joint or a piece begins no edit" {
  set_time_limit(120s)
  tab = open_touch(1280, 800)
  choose_under(tab, 2, "“Shackle, link, shackle”")
  for target in [
    css(".parts th:first-child"),
    cell(3, "grip"),
    cell(2, "joint"),
    cell(2, "piece:first-child .length"),
  ] {
    tab.tap(target)
    expect tab.count(editor()) == 0
  }

  expect read_column(tab, "piece .name").size == 3 and tab.has_text(css(".under"), "Under row 2")
}

test "trying to edit an instrument's depth leads to its desired depth" {
  tab = open_plain()
  tab.double_click(cell(3, "depth"))
  expect tab.is_focused("Desired depth of 3. Instrument")
}

test "a block from a spreadsheet fills several rows" {
  tab = open_plain()
  tab.click(cell(3, "name"))
  tab.paste(css("[role=grid]"), "CTD\t0.5\t4\nSphere\t2\t-100")
  expect read_column(tab, "name")[2..4] == ["CTD", "Sphere"]
  expect read_column(tab, "tension")[2..4] == ["376.0", "476.0"]
}

test "a row is copied with the results that it shows" {
  tab = open_plain()
  tab.click(cell(2, "name"))
  for _ in 0..8 { tab.press("shift+right") }

  tab.press("ctrl+c")
  expect tab.copied() == "Rope\t100\t0.2\t2000\t10\t1.95\t380.00000\t20\t240.82\r\n"
}

test "a pasted block with a bad figure changes nothing, and says so above the table" {
  tab = open_plain()
  tab.click(cell(3, "name"))
  tab.paste(css("[role=grid]"), "CTD\t0.5\nSphere\tlong")
  expect tab.is_disabled("Undo") and tab.has_text(css(".row-buttons"), "to the centimeter")
}

test "an edit that's under way keeps what another tab changes meanwhile" {
  (tab, other) = (open_plain(), open_tab("/"))
  tab.double_click(cell(2, "length"))
  tab.type(editor(), "50")
  enter(other, 2, "weight", "1")
  tab.press("enter")
  expect read_column(tab, "tension")[1] == "350.0"
  expect read_column(other, "tension")[1] == "350.0"
}

test "an empty sheet says how to begin" {
  expect open_with([]).has_text(css(".parts"), "Add the top float first")
}

test "a saved sheet that's damaged isn't passed off as the crew's own" {
  tab = open_tab("/")
  tab.store(:unsent, "mooring", "[")
  tab.reload()
  expect tab.has_text(css(".alert"), "can't be read")
}

test "a depth that's struck through isn't copied" {
  tab = open_plain()
  enter(tab, 2, "strength", "400")
  tab.click(cell(2, "name"))
  for _ in 0..8 { tab.press("shift+right") }

  tab.press("ctrl+c")
  expect tab.copied() == "Rope\t100\t0.2\t400\t10\t9.75\t380.00000\t100\t\r\n"
}

test "an edit that's under way doesn't land on a sheet that another tab opens" {
  (tab, other) = (open_plain(), open_tab("/"))
  tab.double_click(cell(2, "length"))
  tab.type(editor(), "77")
  choose_new(other, "Shelf example")
  tab.press("enter")
  expect tab.texts(cell(2, "name")) + tab.texts(cell(2, "length")) == ["Swivel", "0.2"]
}

test "whatever gives a row's id to another part, an edit that's under way leaves that part alone" {
  set_time_limit(120s)
  (field, is_new_sheet) = (each("name", "weight"), each(true, false))
  (tab, other) = (open_plain(), open_tab("/"))
  other.click("Duplicate")
  tab.double_click(cell(2, field))
  tab.type(editor(), "77")
  if is_new_sheet {
    choose_new(other, "Deep-water example")
  } else {
    other.click("Undo")
    add_part(other, "swivel")
  }

  before = tab.stored(:unsent, "mooring")
  tab.press("enter")
  expect tab.stored(:unsent, "mooring") == before

  // After an Undo, the editor has already gone with its row.
  expect tab.count(css(".toast"), showing: "Your change to Float wasn't kept") == Int(is_new_sheet)
}

test "a joint shows its set, and opens to show each piece's tension and strength used" {
  tab = open_joined()
  choose_under(tab, 3, "None")
  expect read_column(tab, "set") == ["Plain", "Plain", "Plain"]
  expect read_column(tab, "piece").is_empty()
  tab.click(cell(2, "joint"))
  expect read_column(tab, "piece .name") == ["Shackle", "Link", "Shackle"]
  expect read_column(tab, "piece .tension") == ["388.0", "386.0", "385.0"]
  expect read_column(tab, "piece .load") == ["7%", "7%", "7%"]
  expect read_column(tab, "part small") == ["1", "2", "3", "4", "5"]

  // A piece's figure isn't the row's to edit.
  tab.double_click(cell(2, "piece:first-child .length"))
  expect tab.count(editor()) == 0
  tab.click(cell(2, "own .tension"))
  tab.press("enter")
  expect read_column(tab, "piece").is_empty()
}

test "a closed joint shows that its hardware is slack or overloaded" {
  set_time_limit(120s)
  tab = open_joined()
  enter(tab, 1, "weight", "-15")
  expect tab.texts(cell(2, "tension")) == ["4.0"]
    and tab.texts(cell(2, "joint.failing .trouble")) == ["slack"]
  expect read_column(tab, "trouble") == ["slack"]
    and flags(tab) == ["Shackle under row 2 is slack."]
  expect tab.texts(css(".totals .figure"))[0] == "Unknown"
  enter(tab, 1, "weight", "-15.1")
  expect flags(tab).is_empty() and read_column(tab, "trouble").is_empty()
  enter(tab, 1, "weight", "-400")
  add_hook(tab, "390")
  for number in [1, 2] { choose_under(tab, number, "“Hook”") }

  expect read_column(tab, "trouble") == ["would break", "would break"]
  choose_under(tab, 1, "Standard (Plain)")
  expect read_column(tab, "joint.over .trouble") == ["overloaded"]
}

test "the printout has every piece, though its joint is closed" {
  tab = open_joined()
  tab.set_printing(true)
  expect read_column(tab, "piece .name").size == 12
  expect read_column(tab, "piece .tension")[9..] == ["508.0", "506.0", "505.0"]
}
