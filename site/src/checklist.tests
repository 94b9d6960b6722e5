import test_tabs { BrowserTab, css }
import ./driver { add_part, cell, enter, fill_in, open_repeats, open_with }
import ./rules/catalog { Stock }
import ./rules/samples { solid }

with test_tabs

test "the list has each lot once, by kind, with its count and its figures" {
  tab = open_repeats()
  tab.click("Packing list")
  expect tab.texts(css(".name")) == ["Float", "Instrument", "Rope", "Rope"]
  expect tab.texts(css("td .count")) == ["3", "1", "2", "1"]
  expect tab.texts(css(".length")) == ["1 m", "1 m", "50 m", "20 m"]
  expect tab.texts(css(".weight")) == ["−25 kg", "5 kg", "0.1 kg/m", "0 kg/m"]
  expect tab.texts(css(".strength")) == ["9,000 kg", "9,000 kg", "2,000 kg", "2,000 kg"]
  expect tab.texts(css(".stretch")) == ["10%", "10%"]
}

test "a tick is kept, until its lot changes" {
  tab = open_repeats()
  tab.click("Packing list")
  tab.click("Packed Float, 1 m")
  tab.click("Packed Rope, 20 m")
  expect tab.is_visible("4 of 7 parts packed")
  tab.reload()
  tab.click("Duplicate")
  tab.click("Packing list")
  expect tab.is_visible("1 of 8 parts packed") and not tab.is_checked("Packed Float, 1 m")
  tab.click("Packed Rope, 20 m")
  expect tab.is_visible("0 of 8 parts packed")
}

test "a tick lapses if its line is cut to another length" {
  tab = open_repeats()
  tab.click("Packing list")
  tab.click("Packed Rope, 20 m")
  tab.click("Parts")
  enter(tab, 6, "length", "21")
  tab.click("Packing list")
  expect tab.is_visible("0 of 7 parts packed") and not tab.is_checked("Packed Rope, 21 m")
}

test "an empty sheet has nothing to pack" {
  tab = open_with([])
  tab.click("Packing list")
  expect tab.is_visible("There's nothing to pack yet.")
}

test "a part that's taken out of the mooring, and added again later, isn't already packed" {
  tab = open_with([solid(:float, -25), Stock.ctd.part()])
  tab.click("Packing list")
  tab.click("Packed CTD, 0.7 m")
  tab.click("Parts")
  tab.click(cell(2, "name"))
  tab.click("Remove")
  tab.reload()
  add_part(tab, "ctd")
  tab.click("Packing list")
  expect tab.texts(css(".progress")) == ["0 of 2 parts packed"]
}

// Changes the 20 m rope's lot, or changes it back.
fn alter(tab: BrowserTab, way: Str, is_back: Bool) {
  tab.click("Parts")
  match way {
    "count" => {
      tab.click(cell(6, "name"))
      tab.click(if is_back { "Remove" } else { "Duplicate" })
    }
    "name" => enter(tab, 6, way, if is_back { "Rope" } else { "Spare" })
    "length" => enter(tab, 6, way, if is_back { "20" } else { "50" })
    else => {
      tab.click("Depths")
      tab.type("Line to cut for 3. Instrument", "6. Rope")
      fill_in(tab, "Desired depth of 3. Instrument", if is_back { "427.37" } else { "400" })
    }
  }

  tab.click("Packing list")
}

test "however a lot changes, only Undo brings back its tick, and the others keep theirs" {
  set_time_limit(120s)
  way = each("count", "name", "length", "recut")
  tab = open_repeats()
  tab.click("Packing list")
  tab.click("Packed Float, 1 m")
  tab.click("Packed Rope, 20 m")
  alter(tab, way, false)
  tab.click("Undo")
  expect tab.texts(css(".progress")) == ["4 of 7 parts packed"]
  alter(tab, way, false)
  alter(tab, way, true)
  expect not tab.is_checked("Packed Rope, 20 m")
  expect tab.texts(css(".progress")) == ["3 of 7 parts packed"]
}
