// Leaving a cell or a field that's half typed.
import json
import test_tabs { BrowserTab, css, open_tab }
import ./driver {
  banner, carry_row, cell, choose_new, editor, enter, fill_in, flags, newest_toast, open_too_deep,
  open_touch, open_with, read_column, store_sheet, stored_sheet,
}
import ./rules/examples { Example }
import ./rules/mooring { Mooring }
import ./rules/samples { instrument_string }

with test_tabs

test "a tap on another row keeps the figure that was typed, and opens the cell that was tapped" {
  set_time_limit(120s)
  (width, height) = each((390, 800), (1024, 768), (1280, 800))
  tab = open_touch(width, height)
  tab.tap(cell(4, "strength"))
  tab.type(editor(), "300")
  tab.tap(cell(6, "strength"))
  fill_in(tab, editor(), "1000")
  expect read_column(tab, "strength")[3..6] == ["300", "2,700", "1,000"]
  expect flags(tab)[..2] == ["4. Wire rope, 5 mm would break.", "6. Wire rope, 5 mm is overloaded."]
  expect tab.has_text(css(".flags .grave"), "carries 386.6 kg")
  expect tab.has_text(css(".flags .flag:not(.grave)"), "carries 362.7 kg")
  for _ in 0..2 { tab.tap("Undo") }

  expect read_column(tab, "strength")[3..6] == ["1,800", "2,700", "1,800"]
}

fn type_strength_factor(tab: BrowserTab, text: Str) {
  tab.click("Margins")
  tab.type(css("#strength-factor"), text)
}

fn has_strength_factor(tab: BrowserTab, factor: Int) -> Bool {
  tab.has_text(css(".overall"), "with {factor}× on strength")
}

test "a click outside Margins keeps a good factor and refuses a bad one, and Escape drops it" {
  set_time_limit(120s)
  tab = open_tab("/")
  type_strength_factor(tab, "5")
  tab.click("Break check")
  expect tab.attribute("Break check", "aria-selected") == "true" and has_strength_factor(tab, 5)
  expect flags(tab) == ["4. Wire rope, 5 mm is overloaded.", "6. Wire rope, 5 mm is overloaded."]
  tab.click("Undo")
  expect has_strength_factor(tab, 3) and tab.is_disabled("Undo")
  type_strength_factor(tab, "25")
  tab.click(css(".totals"))
  expect has_strength_factor(tab, 3) and newest_toast(tab).contains("from 1 to 20")
  type_strength_factor(tab, "5")
  tab.press("escape")
  expect tab.count(css("#strength-factor")) == 0
  tab.click(css(".totals"))
  expect has_strength_factor(tab, 3)
}

test "all three margins are kept by a click or a tap outside" {
  set_time_limit(120s)
  tab = open_touch(1280, 800)
  type_strength_factor(tab, "4")
  tab.type(css("#anchor-factor"), "2")
  tab.type(css("#reserve"), "50")
  if each(true, false) { tab.tap(css("h1")) } else { tab.click(css("h1")) }

  expect tab.has_text(css(".overall"), "with 4× on strength and 2× on the anchor")
  expect flags(tab) == ["A break could leave gear on the seabed."]
  expect tab.has_text(
    css(".flags"),
    "below 4 joints. The worst is under row 1 (Foam sphere, 45 in), and needs 13 kg more.",
  )
}

// Everywhere that an entry goes straight into the sheet. Any text will do for the mooring's name.
table Place    | good: Str | bad: Str? {
  tapped_cell  | "300"     | "ten"
  clicked_cell | "300"     | "ten"
  name         | "Ridge"   | none
  water        | "2500"    | "0"
  desired      | "460"     | "deep"
  strength     | "5"       | "25"
  anchor       | "2"       | "0"
  reserve      | "50"      | "-1"
}

fn Place.type_in(self, tab: BrowserTab, text: Str) {
  match self {
    :tapped_cell => tab.tap(cell(4, "strength"))
    :clicked_cell => tab.double_click(cell(4, "strength"))
    :desired => tab.click("Depths")
    :strength | :anchor | :reserve => tab.click("Margins")
    else => {}
  }

  field = match self {
    :tapped_cell | :clicked_cell => editor()
    :name => "Mooring's name"
    :water => "Water depth"
    :desired => "Desired depth of 5. CTD"
    :strength => css("#strength-factor")
    :anchor => css("#anchor-factor")
    :reserve => css("#reserve")
  }

  tab.type(field, text)
}

// All that those places can change. No way out moves or adds a row above the seventh.
fn what_was_entered(mooring: Mooring) -> Text {
  json.encode((mooring.name, mooring.water_depth, mooring.margins, mooring.stack.rows[..6]))
}

type WayOut =
  | tab_key
  | click_away
  | tap_away
  | click_row
  | tap_row
  | tap_result
  | click_panel
  | tap_panel
  | click_drawing
  | drag_row
  | shortcut
  | menu
  | reload

fn WayOut.go(self, tab: BrowserTab) {
  row = css(".figures .name", text: "Current meter")
  match self {
    :tab_key => tab.press("tab")
    :click_away => tab.click(css("h1"))
    :tap_away => tab.tap(css("h1"))
    :click_row => tab.click(row)
    :tap_row => tab.tap(row)
    :tap_result => tab.tap(cell(9, "tension"))
    :click_panel => tab.click("Hardware")
    :tap_panel => tab.tap("Hardware")
    :click_drawing => tab.click(css(".drawing .caption", text: "CTD"))
    :drag_row => {
      carry_row(tab, 7, 8)
      tab.pointer_up()
    }
    :shortcut => tab.press("ctrl+k")
    :menu => tab.click("Save")
    :reload => tab.reload()
  }
}

// The Depths tab has no tensions or grips, and no key that adds a part.
fn ways_out_of(place: Place) -> List<WayOut> {
  WayOut.all.filter(way => place != :desired or way is not :tap_result | :drag_row | :shortcut)
}

fn start_afresh(tab: BrowserTab) {
  tab.reload()
  store_sheet(tab, Example.deep.mooring())
}

test "however a good entry is left, it's kept as Enter would keep it" {
  set_time_limit(180s)
  place = each(Place.all)
  tab = open_touch(1280, 800)
  place.type_in(tab, place.good)
  tab.press("enter")
  entered = what_was_entered(stored_sheet(tab))
  expect entered != what_was_entered(Example.deep.mooring())
  var lost = List<WayOut>()
  for way in ways_out_of(place) {
    start_afresh(tab)
    place.type_in(tab, place.good)
    way.go(tab)
    if what_was_entered(stored_sheet(tab)) != entered { lost.push(way) }
  }

  expect lost == []
}

test "however a bad entry is left, it changes nothing, and the page says what it must be" {
  set_time_limit(180s)
  place = each(Place.all)
  bad = place.bad else return
  tab = open_touch(1280, 800)
  var silent = List<WayOut>()

  // After a reload, the page that would say so has gone.
  for way in ways_out_of(place).filter(way => way != :reload) {
    start_afresh(tab)
    place.type_in(tab, bad)
    way.go(tab)
    expect what_was_entered(stored_sheet(tab)) == what_was_entered(Example.deep.mooring())
    if not tab.texts(css(".toast, .problem")).any(it => it.contains("must be")) { silent.push(way) }
  }

  expect silent == []
}

test "a bad figure in a cell doesn't take the keys from the field that's clicked next" {
  tab = open_touch(1280, 800)
  Place.clicked_cell.type_in(tab, "ten")
  tab.click("Water depth")
  expect tab.is_focused("Water depth") and tab.has_text(css(".row-buttons .problem"), "must be")
}

test "Escape drops an entry wherever it is, so that moving on doesn't keep it" {
  set_time_limit(120s)
  place = each(Place.all)
  tab = open_touch(1280, 800)
  place.type_in(tab, place.good)
  tab.press("escape")
  tab.click("Hardware")
  expect tab.is_disabled("Undo") and tab.count(css(".toast")) == 0
}

// Ending an entry can raise a flag over the finger, or add or take away a line above the table.
test "whatever ending an entry does to the page, a tap opens the cell that was tapped" {
  set_time_limit(180s)
  (width, height) = each((390, 800), (800, 1000), (1024, 768))
  tab = open_touch(width, height)
  for (typed, is_entered) in [("300", false), ("ten", false), ("ten", true)] {
    for number in [2, 6, 11] {
      start_afresh(tab)
      tab.tap(cell(4, "strength"))
      tab.type(editor(), typed)
      if is_entered { tab.press("enter") }
      tab.tap(cell(number, "weight"))
      expect tab.texts(css(".parts tr:has(input) .part small")) == ["{number}"]
      expect tab.name_of(editor()) == "Weight in water, kg" and tab.is_focused(editor())
    }
  }
}

test "a tap doesn't keep an entry on a row that another tab has put another part in" {
  set_time_limit(120s)
  (tab, other) = (open_touch(1280, 800), open_tab("/"))
  Place.tapped_cell.type_in(tab, "300")
  choose_new(other, "Shelf example")
  tab.tap(cell(6, "strength"))
  expect stored_sheet(tab) == Example.shelf.mooring() and newest_toast(tab).contains("wasn't kept")
}

test "an entry that's been scrolled out of sight is kept by a tap or by leaving the table" {
  set_time_limit(120s)
  tab = open_with(instrument_string(60))
  tab.tap(cell(2, "strength"))
  tab.type(editor(), "300")
  tab.scroll_by(cell(2, "name"), 0.0, 3500.0)
  if each(true, false) { tab.tap(cell(100, "strength")) } else { tab.click("Hardware") }

  expect stored_sheet(tab).stack.rows[1].part.strength == 300
}

test "a tap that ends an entry doesn't accept the caution that the entry brings" {
  set_time_limit(120s)
  tab = open_touch(1280, 800)
  enter(tab, 16, "weight", "460")
  Place.anchor.type_in(tab, "2")
  tab.tap("Accept “The anchor is too light for its margin”")
  expect banner(tab) == "amber, 1 caution, none accepted"
  expect tab.has_text(css(".overall"), "2× on the anchor")
  tab.tap("Accept “The anchor is too light for its margin”")
  expect banner(tab) == "green, 1 accepted"
}

test "a toast can be dismissed while an entry that would be refused is half typed" {
  tab = open_tab("/")
  fill_in(tab, "Water depth", "0")
  tab.type("Water depth", "deep")
  tab.click("Dismiss")
  expect tab.count(css(".toast")) == 0 and tab.value("Water depth") == "deep"
}

test "a click that ends an entry doesn't accept the figure that the entry brings" {
  set_time_limit(120s)
  tab = open_too_deep()
  tab.type("Water depth", "503")
  tab.hover("Accept “2. CTD is 2.0 m too deep”")
  tab.pointer_down()
  tab.pointer_up()
  expect flags(tab) == ["2. CTD is 3.0 m too deep."]
  expect banner(tab) == "amber, 1 caution, none accepted"
}
