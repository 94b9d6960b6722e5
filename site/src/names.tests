// The tidying of names, however they reach the sheet.
import csv
import json
import random
import test_tabs { BrowserTab, css }
import ./driver {
  cell, choose_file, choose_new, enter, open_plain, open_repeats, open_with, save, store_sheet,
}
import ./rules/examples { Example }
import ./rules/mooring { Mooring }
import ./rules/packing { Lot }
import ./rules/parts { Part }
import ./rules/samples { moored, solid }

with test_tabs

fn named(name: Str) -> Part { Part { ..solid(:instrument, 10), name } }

fn sheet_of(names: [Text]) -> Mooring {
  Mooring { ..moored(names.map(name => named(name))), name: "Earlier" }
}

// The packing list and its CSV both have these counts and names.
fn expect_lots(tab: BrowserTab, lots: [(Text, Text)]) {
  tab.click("Packing list")
  expect tab.texts(css("td .count")) == lots.map(lot => lot.0)
  rows = csv.rows(save(tab, "Packing list as CSV").text(), ',')
  expect rows[1..].map(cells => (cells[0], cells[2])) == lots
}

test "names in a file that read the same make one line of the packing list" {
  (name, other) = each(("CTD 37", "CTD\u{a0}37"), ("Sonde \u{e9}", "Sonde e\u{301}"))
  tab = open_plain()
  choose_file(tab, "earlier.json", json.encode(sheet_of([other, name])))
  expect_lots(tab, [("2", name)])
}

test "names in the browser's storage that read the same make one line of the packing list" {
  expect_lots(open_with([named("CTD 37"), named("CTD\u{a0}37")]), [("2", "CTD 37")])
}

type Route = typed | pasted | file | reload | other_tab | brought_back

// Puts instruments of these names on the sheet.
fn bring_in(tab: BrowserTab, route: Route, names: [Text]) {
  text = json.encode(sheet_of(names))
  match route {
    :typed | :pasted => {
      store_sheet(tab, sheet_of(names.map(_ => "Plain")))
      if route == :typed {
        for at, name in names { enter(tab, at + 1, "name", name) }
      } else {
        tab.click(cell(1, "name"))
        tab.paste(css("[role=grid]"), names.join("\n"))
      }
    }
    :file => choose_file(tab, "earlier.json", text)
    :reload | :other_tab => {
      tab.store(:unsent, "mooring", text)
      if route == :reload { tab.reload() }
    }
    :brought_back => {
      tab.store(:unsent, "replaced", "\{\"sheets\":[{text}]}")
      choose_new(tab, "Bring back “Earlier”, {names.size} parts")
    }
  }
}

fn spell_at_random(edit rng: random.Rng, words: Str) -> Text {
  gaps: List<Text> = ["", " ", "  ", "\u{a0}", "\u{2009}", "\u{202f} ", "\u{3000}"]
  var name = copy gaps[rng.below(gaps.size)]
  for word in words.split(' ') {
    name += if rng.below(2) == 0 { word } else { word.replace("\u{e9}", "e\u{301}") }
    name += gaps[1 + rng.below(gaps.size - 1)]
  }

  name
}

test "however names are spelled, and however they reach the sheet, like ones are counted together" {
  set_time_limit(120s)
  route = each(Route.all)
  var rng = random.new(u64(Int(route)))
  names = ["Sonde \u{e9} 2", "Sonde \u{e9} 2", "sonde \u{e9} 2", "Sonde e 2", "Sonde \u{e9} 2"].map(
    words => spell_at_random(edit rng, words)
  )
  tab = open_plain()
  bring_in(tab, route, names)
  expect_lots(tab, [("3", "Sonde \u{e9} 2"), ("1", "sonde \u{e9} 2"), ("1", "Sonde e 2")])
}

test "a sheet in its old spelling is known for the one that's open" {
  names: List<Text> = ["CTD\u{a0}37", "CTD 37"]
  tab = open_plain()
  bring_in(tab, :brought_back, names)
  bring_in(tab, :file, names)
  expect tab.has_text(css("body"), "That's the sheet that's open.")
  tab.click("New")
  expect tab.texts(css("[role=menuitem]"))[Example.all.size..] == ["Bring back “Test”, 7 parts"]
}

test "an old tick outlasts the tidying of its name, unless its lot grows, and then stays lapsed" {
  packed = ["CTD 37", "Sonde e\u{301}"].map(name => Lot { part: named(name), count: 1 })
  earlier = Mooring { ..sheet_of(["CTD\u{a0}37", "CTD 37", "Sonde e\u{301}"]), packed }
  tab = open_plain()
  store_sheet(tab, earlier)
  tab.click("Packing list")
  expect tab.texts(css(".progress")) == ["1 of 3 parts packed"]
  tab.click("Parts")
  tab.click(cell(1, "name"))
  tab.click("Remove")
  tab.click("Packing list")
  expect tab.is_checked("Packed Sonde \u{e9}, 1 m") and not tab.is_checked("Packed CTD 37, 1 m")
}

test "stray spaces in a name don't split a lot" {
  tab = open_repeats()
  enter(tab, 1, "name", " Glass  ball ")
  enter(tab, 4, "name", "Glass ball")
  tab.click("Packing list")
  expect tab.texts(css("td .count"))[..2] == ["2", "1"]
}

test "a pasted name is counted with a typed one that reads the same" {
  tab = open_repeats()
  enter(tab, 1, "name", "Bou\u{e9}e 17 in")
  enter(tab, 4, "name", "Bou\u{e9}e 17\u{a0}in")
  enter(tab, 7, "name", "Boue\u{301}e 17 in")
  tab.click("Packing list")
  expect tab.texts(css("td .count")) == ["3", "1", "2", "1"]
}
