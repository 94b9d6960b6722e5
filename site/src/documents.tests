import csv
import random
import test_tabs { BrowserTab, css, open_tab }
import ./driver {
  accept, accept_deep_depths, add_part, banner, cell, choose_file, choose_new, choose_under,
  fill_in, flags, open_deep_with_hardware, open_joined, open_plain, open_stack, open_too_deep,
  open_with, packed_fittings, read_column, save, stored_sheet,
}
import ./rules/samples { moored, rope, solid }
import ./rules/replaced_sheets { ReplacedSheets }
import ./rules/stack { Stack }

with test_tabs

test "a saved sheet opens again" {
  tab = open_plain()
  file = save(tab, "Sheet, to open again")
  expect file.name == "Test.json"
  choose_new(tab, "Empty sheet")
  expect read_column(tab, "name").is_empty()
  choose_file(tab, file.name, file.body)
  expect read_column(tab, "depth")[2] == "292.3"
}

test "the files are named for the mooring, without its outer spaces, or else are called Mooring" {
  (typed, name) = each(("  M2 ", "M2"), (" ", "Mooring"))
  tab = open_tab("/")
  fill_in(tab, "Mooring's name", typed)
  expect save(tab, "Sheet, to open again").name == "{name}.json"
  expect save(tab, "Table as CSV").name == "{name}.csv"
  expect save(tab, "Packing list as CSV").name == "{name} packing list.csv"
}

test "a file with an impossible figure changes nothing" {
  tab = open_plain()
  text = save(tab, "Sheet, to open again").text().replace(`"strength":2000`, `"strength":0`)
  choose_file(tab, "bad.json", text)
  expect tab.has_text(css(".toast"), "nothing was changed") and tab.is_disabled("Undo")
}

test "Undo brings back the sheet that an example replaced" {
  tab = open_plain()
  choose_new(tab, "Example with faults to mend")
  expect flags(tab)[0] == "Slack under parts 2 to 3."
  tab.click("Undo")
  expect tab.value("Mooring's name") == "Test"
}

test "the table's CSV has the results and the flags" {
  text = save(open_plain(), "Table as CSV").text()
  lines = text.lines()
  expect lines.size == 9
  expect lines[2]
    == "2,Rope,Rope,100.00,0.200,kg/m,2000,10.0,1.95,380.00000,20,240.82,Barely floats"
  expect lines[8]
    == `Flag,"A break could leave gear on the seabed. There's too little lift left below 3 joints. `
      + `The worst is under row 4 (Float), and needs 55 kg more. Add floats just above the release."`
}

test "the CSV of a mooring that wouldn't stand has its faults, and no depths" {
  tab = open_with([solid(:float, -400), solid(:release, 30), solid(:anchor, 300)])
  rows = csv.rows(save(tab, "Table as CSV").text(), ',')
  expect rows[0][11] == "Depth of middle (m)" and rows[1..4].map(cells => cells[11]) == ["", "", ""]
  expect rows.size == 5 and rows[4][1].starts_with("The anchor is too light to hold.")
}

test "the packing list's CSV has the counts" {
  text = save(open_with([rope(5), solid(:float, -25), rope(5)]), "Packing list as CSV").text()
  expect csv.rows(text, ',')[1..].map(cells => cells.join(","))
    == ["1,Float,Float,1.00,-25.000,kg,9000,0.0", "2,Rope,Rope,5.00,0.000,kg/m,2000,10.0"]
}

test "a sheet that an example replaced can be brought back after a reload" {
  tab = open_plain()
  choose_new(tab, "Shelf example")
  tab.reload()
  choose_new(tab, "Bring back “Test”, 7 parts")
  expect read_column(tab, "length") == ["1", "100", "1", "1", "200", "1", "1"]
}

fn start_shelf_example(tab: BrowserTab, name: Str) {
  choose_new(tab, "Shelf example")
  fill_in(tab, "Mooring's name", name)
}

fn bring_back(tab: BrowserTab, name: Str) {
  choose_new(tab, css("[role=menuitem]", showing: "“{name}”"))
}

// The names of the sheets that New offers to bring back.
fn offered(tab: BrowserTab) -> List<Text> {
  tab.click("New")
  items = tab.texts(css("[role=menuitem]", showing: "Bring back"))
  tab.press("escape")
  items.map(item => "{item.cut_text("”").0.replace("Bring back “", "")}")
}

test "going back and forth between two sheets doesn't lose a third" {
  set_time_limit(180s)
  tab = open_tab("/")
  fill_in(tab, "Mooring's name", "Cruise A")
  for name in ["Cruise B", "Cruise C"] { start_shelf_example(tab, name) }

  for depth in 121..=129 {
    bring_back(tab, if depth % 2 == 1 { "Cruise B" } else { "Cruise C" })
    fill_in(tab, "Water depth", "{depth}")
  }

  expect tab.value("Mooring's name") == "Cruise B" and tab.value("Water depth") == "129.00"
  expect offered(tab) == ["Cruise C", "Cruise A"]
  tab.reload()
  expect offered(tab) == ["Cruise C", "Cruise A"]
  bring_back(tab, "Cruise C")
  expect tab.value("Water depth") == "128.00"
  bring_back(tab, "Cruise A")
  expect read_column(tab, "name").size == 16
}

test "with ten sheets kept, bringing one back and undoing that pushes none out" {
  set_time_limit(180s)
  tab = open_tab("/")
  for number in 1..=11 { start_shelf_example(tab, "Work {number}") }

  older = List.filled_by(9, at => "Work {9 - at}")
  expect offered(tab) == ["Work 10"] + older
  bring_back(tab, "Work 10")
  expect offered(tab) == ["Work 11"] + older
  tab.click("Undo")
  tab.reload()
  expect tab.value("Mooring's name") == "Work 11" and offered(tab) == ["Work 10"] + older
}

test "opening the file of a listed sheet brings that back, and Undo and Redo swap the two" {
  set_time_limit(120s)
  tab = open_tab("/")
  fill_in(tab, "Mooring's name", "Cruise A")
  file = save(tab, "Sheet, to open again")
  start_shelf_example(tab, "Cruise B")
  choose_file(tab, file.name, file.body)
  expect tab.value("Mooring's name") == "Cruise A" and offered(tab) == ["Cruise B"]
  tab.click("Undo")
  expect tab.value("Mooring's name") == "Cruise B" and offered(tab) == ["Cruise A"]
  tab.click(cell(1, "name"))
  tab.press("ctrl+shift+z")
  expect tab.value("Mooring's name") == "Cruise A" and offered(tab) == ["Cruise B"]
}

// Opens an example or a file over what's there.
fn replace_at_random(tab: BrowserTab, edit rng: random.Rng, number: Int) {
  example = Example.all[rng.below(Example.all.size)]
  if rng.below(2) == 0 {
    choose_new(tab, example.label)
  } else {
    choose_file(tab, "{number}.json", json.encode(example.mooring()))
  }
}

test "however sheets are replaced, in either of two tabs, each of the last ten can be had again" {
  set_time_limit(180s)
  var rng = random.new(each(1, 2)), made = List<Mooring>()
  tabs = [open_tab("/"), open_tab("/")]
  for number in 0..10 {
    fill_in(tabs[rng.below(2)], "Mooring's name", "Work {number}")
    made.push(stored_sheet(tabs[0]))
    for again in 0..=rng.below(2) {
      replace_at_random(tabs[rng.below(2)], edit rng, 2 * number + again)
    }

    if rng.below(3) == 0 { tabs[rng.below(2)].reload() }
  }

  for work in made {
    tab = tabs[rng.below(2)]
    choose_new(tab, "Bring back “{work.name}”, {work.stack.rows.size} parts")
    expect stored_sheet(tab) == work
  }
}

test "a long name is shown whole in the menu on a phone" {
  tab = open_plain()
  tab.resize(360, 800)
  fill_in(tab, "Mooring's name", "Denmark Strait overflow mooring DS2, as redeployed, second draft")
  choose_new(tab, "Empty sheet")
  tab.click("New")
  expect not tab.overflows_horizontally(css("[role=menu]", showing: "Bring back"))
}

test "pieces are packed with a fitting that's typed as a row, and a file keeps sets and choices" {
  set_time_limit(120s)
  tab = open_joined()
  tab.click("Packing list")
  tab.click("Packed Shackle, 0.1 m")
  expect tab.is_visible("8 of 17 parts packed")
  tab.click("Parts")
  tab.click(cell(4, "name"))
  add_part(tab, "swivel")
  tab.paste(css("[role=grid]"), "Shackle\t0.1\t1\t6000")
  expect packed_fittings(tab) == "11 Shackle, 5 Link"
    and not tab.is_checked("Packed Shackle, 0.1 m")
  tab.click("Parts")
  for number in [4, 5] { choose_under(tab, number, "None") }

  expect packed_fittings(tab) == "7 Shackle, 3 Link"
  (before, file) = (stored_sheet(tab), save(tab, "Sheet, to open again"))
  choose_new(tab, "Empty sheet")
  choose_file(tab, file.name, file.body)
  expect stored_sheet(tab) == before and packed_fittings(tab) == "7 Shackle, 3 Link"
}

test "both CSVs give every piece, and the table's says which row it's under" {
  tab = open_joined()
  lines = save(tab, "Table as CSV").text().lines()
  expect lines.size == 18
  expect lines[5].starts_with("2,Rope,") and lines[5].ends_with(",389.00000,5,445.80,Floats back")
  expect lines[7] == "Under 2,Fitting,Link,0.20,2.000,kg,6000,0.0,0.00,386.00000,7,496.00,"
  expect save(tab, "Packing list as CSV").text().contains("8,Fitting,Shackle,0.10,")
}

test "a file keeps an acceptance, and an example that replaces the sheet has none" {
  set_time_limit(120s)
  tab = open_too_deep()
  accept(tab, "2. CTD is 2.0 m too deep")
  file = save(tab, "Sheet, to open again")
  choose_new(tab, "Shelf example")
  expect banner(tab) == "green, none accepted"
  choose_file(tab, file.name, file.body)
  expect flags(tab).is_empty() and banner(tab) == "green, 1 accepted"
  expect tab.texts(css(".cut, .now, .result > span")) == ["296.5 m", "202.0 m", "2.0 m too deep"]
}

test "the table's CSV and the printout give the accepted cautions after the flags, and mark them" {
  set_time_limit(120s)
  tab = open_deep_with_hardware()
  cautions = tab.texts(css(".flags .flag > span"))
  accept_deep_depths(tab)
  rows = csv.rows(save(tab, "Table as CSV").text(), ',').filter(cells => cells.size == 2)
  expect rows.map(cells => cells[0]) == ["Flag", "Accepted", "Accepted", "Accepted", "Accepted"]
  expect rows.map(cells => cells[1]) == cautions

  listed = css(".list-of-flags .flag > *:not(svg)")
  expect tab.texts(listed) == [cautions[0], "Accept"]
  tab.set_printing(true)
  expect tab.texts(listed) == cautions[..1] + cautions[1..].flat_map(words => ["Accepted", words])
  expect banner(tab) == "amber, 1 caution, 4 accepted"
}

type Move = edit_depth | open_example | open_file | bring_back | undo | redo

// The whole sheets behind what New offers.
fn kept_sheets(tab: BrowserTab) -> List<Mooring> {
  open = stored_sheet(tab)
  json.decode<ReplacedSheets>(tab.stored(:unsent, "replaced") else "").sheets
    .filter(sheet => sheet != open)
}

// Returns the move that was made, or else the one that was undone or redone, or none if it can't
// be.
fn make_move(
  tab: BrowserTab,
  move: Move,
  number: Int,
  edit done: List<Move>,
  edit undone: List<Move>,
) -> Move? {
  match move {
    :undo | :redo => {
      made = try if move == :undo { done.pop() } else { undone.pop() }
      if move == :undo { undone.push(made) } else { done.push(made) }
      tab.click(if move == :undo { "Undo" } else { "Redo" })
      return made
    }
    :edit_depth => fill_in(tab, "Water depth", "{600 + number}")
    :open_file => choose_file(tab, "{number}.json", json.encode(Mooring {
      ..moored([]),
      name: "File {number}",
    }))
    :open_example => {
      if stored_sheet(tab) == Example.empty.mooring() { return none }
      choose_new(tab, "Empty sheet")
    }
    :bring_back => {
      place = Example.all.size + 1 + number % kept_sheets(tab).size
      choose_new(tab, css("[role=menuitem]:nth-of-type({place})"))
    }
  }

  done.push(move)
  undone.clear()
  move
}

test "whatever is opened, brought back, undone or redone, only opening pushes a sheet off a full list" {
  set_time_limit(180s)
  var rng = random.new(each(1, 2, 3)), done = List<Move>(), undone = List<Move>()
  tab = open_stack(Stack([]))
  full = ReplacedSheets {
    sheets: List.filled_by(10, at => Mooring { ..moored([]), name: "Work {at}" }),
  }

  tab.store(:unsent, "replaced", json.encode(full))
  moves = Move.all[..] + [Move.bring_back, :undo, :undo, :redo]
  for number in 0..50 {
    (was_open, was_kept) = (stored_sheet(tab), kept_sheets(tab))
    move = moves[rng.below(moves.size)]
    made = make_move(tab, move, number, edit done, edit undone) else continue
    others = was_kept.filter(sheet => sheet != stored_sheet(tab))
    all = if was_open == Example.empty.mooring() { others } else { [was_open] + others }
    expected = match made {
      :edit_depth => was_kept
      :bring_back => all
      else => if move == :undo { others } else { all[..min(all.size, 10)] }
    }

    expect kept_sheets(tab).map(sheet => (sheet.name, sheet.water_depth))
      == expected.map(sheet => (sheet.name, sheet.water_depth))
  }
}
