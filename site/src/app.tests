import test_tabs { BrowserTab, css, open_tab }
import ./driver {
  add_part, banner, cell, choose_new, enter, fill_in, newest_toast, open_plain, open_stack,
  open_with, read_column, save,
}
import ./rules/samples { instrument_string, joined, rope, solid }

with test_tabs

test "every tab fits a phone" {
  tab = open_tab("/")
  tab.resize(360, 800)
  for panel in Panel.all {
    tab.click(panel.label)
    expect not tab.overflows_horizontally(css("html"))
  }

  expect not tab.overflows_horizontally(css("[role=tablist]"))
}

test "no column is cut off on a laptop" {
  tab = open_tab("/")
  tab.resize(1280, 800)
  for panel in Panel.all {
    tab.click(panel.label)
    expect not tab.overflows_horizontally(css(".figures"))
  }
}

test "a long mooring can be read to its end, and is printed whole" {
  set_time_limit(120s)
  tab = open_with(List.filled(149, solid(:float, -2)) + [solid(:anchor, 900)])
  tab.click(cell(1, "name"))
  tab.press("ctrl+down")
  expect tab.texts(cell(149, "tension")) == ["298.0"]
  tab.set_printing(true)
  expect tab.count(css(".parts .tension")) == 150
  expect not tab.is_visible("Add a part")
}

test "a long packing list and a long break check are printed whole" {
  set_time_limit(120s)
  tab = open_with(List.filled_by(150, at => solid(:float, -2, strength: 9000 + at)))
  for (panel, figure, count) in [
    ("Packing list", ".count", 150), ("Break check", ".verdict", 149),
  ] {
    tab.click(panel)
    tab.set_printing(true)
    expect tab.count(css("td {figure}")) == count
    tab.set_printing(false)
  }
}

test "the largest figures that can be typed are flagged on every tab" {
  set_time_limit(120s)
  huge = rope(12_000, weight: -100_000, strength: 10_000_000, stretch: 500)
  tab = open_with([solid(:instrument, -1)] + List.filled(100, huge) + [solid(:anchor, 100_000)])
  for panel in Panel.all {
    tab.click(panel.label)
    expect tab.texts(css(".overall strong")) == ["103 faults and 1 caution, listed below"]
    expect tab.has_text(css(".flags"), "against a pull of 120,000,000,001.0 kg")
  }
}

test "clicking and typing at random breaks nothing" {
  set_time_limit(180s)
  open_tab("/").run_random_steps(120)
}

test "editing a cell doesn't scroll a table that runs past the window's edge" {
  tab = open_tab("/")
  tab.resize(1280, 800)
  before = tab.bounding_box(cell(1, "name"))
  enter(tab, 3, "strength", "4501")
  enter(tab, 10, "strength", "3001")
  expect tab.bounding_box(cell(1, "name")) == before
  expect tab.texts(cell(3, "strength")) + tab.texts(cell(10, "strength")) == ["4,501", "3,001"]
}

// All that the page shows, copies and exports, but for the water's depth and what's struck through.
fn all_that_is_told(tab: BrowserTab, water_depth: Str) -> List<Text> {
  fill_in(tab, "Water depth", water_depth)
  tab.reload()
  var told = List<Text>()
  for panel in Panel.all {
    tab.click(panel.label)
    var screen = tab.screen().replace(water_depth, "")
    for struck in tab.texts(css(".doubtful")) { screen = screen.replace(struck, "") }

    told += screen.lines().map(line => "{line}")
  }

  tab.click("Parts")
  tab.click(cell(1, "name"))
  tab.press("ctrl+a")
  tab.press("ctrl+c")
  told.push(tab.copied() else panic("the table was copied"))
  for item in ["Table as CSV", "Packing list as CSV"] { told.push(save(tab, item).text()) }

  told
}

// Every depth follows the water's, so one that got out would make the two differ.
test "whatever keeps a mooring from standing, nothing that's told of it depends on its depths" {
  set_time_limit(180s)
  (row, field, figure) = each((1, "weight", "-30"), (2, "strength", "400"), (7, "weight", "390"))
  tab = open_plain()
  tab.click("Depths")
  fill_in(tab, "Desired depth of 3. Instrument", each("200", "900"))
  tab.click("Parts")
  enter(tab, row, field, figure)
  (one, other) = (all_that_is_told(tab, "547"), all_that_is_told(tab, "583"))
  expect one.filter(line => not other.has(line)) == [] and one.size == other.size
}

fn expect_toasts_clear(tab: BrowserTab) {
  toasts = tab.bounding_boxes(css(".toast:nth-child(-n + 2)"))
  expect toasts.size == 2 and tab.texts(css(".toast")).size == 2
  for box in tab.bounding_boxes(css("aside, .flags, td input[type=checkbox], .bar button")) {
    expect not toasts.any(toast => toast.overlaps(box))
  }
}

test "however many toasts there are, they keep clear of the drawing, the flags and the tick boxes" {
  set_time_limit(120s)
  (width, height) = each((1280, 800), (960, 600), (1920, 1080), (800, 1000), (360, 800))
  tab = open_tab("/")
  tab.resize(width, height)
  fill_in(tab, "Water depth", "2430")
  for _ in 0..4 { fill_in(tab, "Water depth", "deep") }

  tab.click("Depths")
  tab.click("Recut for 3. Current profiler")
  tab.click("Packing list")
  expect_toasts_clear(tab)
  tab.click("Packed Three train wheels, 0.8 m")
  expect_toasts_clear(tab)
}

// The rows that are whole, between the table's top and the flags.
fn rows_in_view(tab: BrowserTab) -> Int {
  flags = tab.bounding_box(css(".flags"))
  tab.bounding_boxes(css(".parts tr:has(.name)")).count(row => row.y + row.height <= flags.y + 1.0)
}

test "a hundred flags leave the table readable on a laptop, and can be given more room" {
  set_time_limit(120s)
  var stack = joined(instrument_string(100))
  for number in 1..=100 { stack.set_desired(2 * number, 1) }

  stack.set_part(1, solid(:float, -1200))
  stack.set_part(204, solid(:anchor, 9000))
  tab = open_stack(stack)
  tab.resize(1280, 800)
  fill_in(tab, "Water depth", "900")
  expect tab.count(css(".flags .flag")) >= 100 and rows_in_view(tab) >= 9
  tab.click("More room for the flags")
  expect tab.bounding_box(css(".flags")).height == 400.0
}

test "the flags fill the room that a short table leaves, and take no more than they need" {
  tab = open_tab("/")
  tab.resize(1280, 800)
  fill_in(tab, "Water depth", "2430")
  tab.click("Hardware")
  (box, last) =
    (tab.bounding_box(css(".flags")), tab.bounding_box(css(".flags .flag:nth-child(4)")))
  expect 0.0 <= box.y + box.height - (last.y + last.height) < 10.0
}

test "README.md's example runs as shown" {
  set_time_limit(120s)
  tab = open_tab("/")
  choose_new(tab, "Empty sheet")
  fill_in(tab, "Water depth", "200")
  for name in [
    "Steel sphere, 28 in",
    "CTD",
    "Wire rope, 5 mm",
    "Four glass floats",
    "Acoustic release",
    "One train wheel",
  ] {
    add_part(tab, name)
  }

  expect tab.texts(cell(2, "depth")) == ["94.2"]
  tab.click("Depths")
  fill_in(tab, "Desired depth of 2. CTD", "50")
  expect newest_toast(tab).contains("3. Wire rope, 5 mm goes from 100 m to 144.2 m.")
  expect tab.texts(css(".totals .figure"))[0] == "48.7 m" and banner(tab) == "green, none accepted"
  tab.click("Parts")
  expect read_column(tab, "tension") == ["135.0", "132.0", "121.9", "209.9", "187.9", "seabed"]
  tab.click("Break check")
  expect tab.texts(css(".lift")) == ["52.9 kg", "55.9 kg", "66.0 kg", "−22.0 kg"]
  expect tab.texts(css(".verdict"))
    == ["Floats back", "Floats back", "Floats back", "Stays down", "Below the release"]
  tab.click("Packing list")
  expect tab.is_visible("0 of 6 parts packed")
}
