// What the page tests share.
import json
import test_tabs { BrowserTab, TestFile, css, open_blank_tab, open_tab }
import ./rules/mooring { Mooring }
import ./rules/parts { Part }
import ./rules/samples { around_release, joined, mooring_of, plain_stack, rope, solid, with_ctd }
import ./rules/stack { Stack }

// Opens the page on these parts, in 500 m of water.
pub fn open_with(parts: [Part]) -> BrowserTab { open_stack(Stack(parts)) }

pub fn open_stack(stack: Stack) -> BrowserTab {
  tab = open_tab("/")
  store_sheet(tab, mooring_of(stack))

  tab.reload()
  tab
}

pub fn open_plain() -> BrowserTab { open_with(plain_stack()) }

// Three like floats, an instrument, two like ropes and a shorter one.
pub fn open_repeats() -> BrowserTab {
  float = solid(:float, -25)
  open_with([
    float,
    rope(50, weight: 0.1),
    solid(:instrument, 5),
    float,
    rope(50, weight: 0.1),
    rope(20),
    float,
  ])
}

// A float, a rope, a float, a release and an anchor, with a shackle, a link and a shackle between.
pub fn open_joined() -> BrowserTab { open_stack(joined(around_release([], []))) }

// The deep-water example with hardware, which has four cautions about depths and one about breaks.
pub fn open_deep_with_hardware() -> BrowserTab {
  tab = open_tab("/")
  tab.click("Hardware")
  tab.type("Standard set", "“Shackle, link, shackle”")
  tab
}

// The deep-water example, on a touch screen of this size.
pub fn open_touch(width: Int, height: Int) -> BrowserTab {
  tab = open_blank_tab()
  tab.add_touch_screen()
  tab.resize(width, height)
  tab.visit("/")
  tab
}

pub fn stored_sheet(tab: BrowserTab) -> Mooring {
  json.decode<Mooring>(tab.stored(:unsent, "mooring") else "")
}

// The page takes this for another tab's change.
pub fn store_sheet(tab: BrowserTab, mooring: Mooring) {
  tab.store(:unsent, "mooring", json.encode(mooring))
}

// Opens an example, or brings a sheet back.
pub fn choose_new(tab: BrowserTab, item: Str) {
  tab.click("New")
  tab.click(item)
}

pub fn save(tab: BrowserTab, item: Str) -> TestFile {
  tab.click("Save")
  tab.click(item)
  tab.downloads().last() else panic("something was saved")
}

pub fn choose_file(tab: BrowserTab, name: Str, contents: [u8]) {
  tab.add_file(name, "application/json", contents)
  tab.type(css("input[type=file]"), name)
}

// Rows are numbered from 1, as they are on the page.
pub fn cell(number: Int, field: Str) -> Text {
  css(".parts tr[aria-rowindex='{number + 1}'] .{field}")
}

// The field of the cell that's being typed in.
pub fn editor() -> Text { css(".parts td input") }

pub fn read_column(tab: BrowserTab, field: Str) -> List<Text> { tab.texts(css(".parts .{field}")) }

pub fn enter(tab: BrowserTab, number: Int, field: Str, text: Str) {
  tab.double_click(cell(number, field))
  fill_in(tab, editor(), text)
}

pub fn fill_in(tab: BrowserTab, target: Str, text: Str) {
  tab.type(target, text)
  tab.press("enter")
}

pub fn add_part(tab: BrowserTab, search: Str) {
  tab.click("Add a part")
  fill_in(tab, "Search the parts", search)
}

// Drags a row by its grip, and doesn't let go.
pub fn carry_row(tab: BrowserTab, from: Int, to: Int) {
  tab.point_at(cell(from, "grip"), 8.0, 8.0)
  tab.pointer_down()
  for y in [4.0, 8.0] { tab.point_at(cell(to, "grip"), 8.0, y) }
}

pub fn flags(tab: BrowserTab) -> List<Text> { tab.texts(css(".flags strong")) }

pub fn accept(tab: BrowserTab, title: Str) { tab.click("Accept “{title}”") }

// The banner's color and counts, as in "amber, 1 caution, 4 accepted".
pub fn banner(tab: BrowserTab) -> Text {
  accepted = tab.texts(css(".overall button")).first() else "none accepted"
  if tab.count(css(".overall.clear")) == 1 { return "green, {accepted}" }
  color = if tab.count(css(".overall.grave")) == 1 { "red" } else { "amber" }
  "{color}, {tab.texts(css(".overall strong"))[0].replace("listed below", accepted)}"
}

// The CTD's rope is cut for 200 m, and then the water is made 2 m deeper.
pub fn open_too_deep() -> BrowserTab {
  tab = open_with(with_ctd())
  tab.click("Depths")
  fill_in(tab, "Desired depth of 2. CTD", "200")
  fill_in(tab, "Water depth", "502")
  tab
}

pub fn accept_deep_depths(tab: BrowserTab) {
  for title in [
    "3. Current profiler is 2.2 m too shallow",
    "5. CTD is 1.7 m too shallow",
    "8. Current meter is 1.0 m too shallow",
    "10. Sediment trap is 0.9 m too shallow",
  ] {
    accept(tab, title)
  }
}

pub fn choose_under(tab: BrowserTab, number: Int, choice: Str) {
  tab.click(cell(number, "name"))
  tab.type(css(".under select"), choice)
}

pub fn newest_toast(tab: BrowserTab) -> Text { tab.texts(css(".toast")).first() else "" }

// The packing list's fittings, as in "8 Shackle, 4 Link".
pub fn packed_fittings(tab: BrowserTab) -> Text {
  tab.click("Packing list")
  counts = tab.texts(css("tr:has(.glyph.fitting) td .count"))
  names = tab.texts(css("tr:has(.glyph.fitting) td .name"))
  List.filled_by(names.size, at => "{counts[at]} {names[at]}").join(", ")
}

// Adds a set of one piece that's 0.1 m long and weighs 1 kg, and goes back to the table.
pub fn add_hook(tab: BrowserTab, strength: Str) {
  tab.click("Hardware")
  tab.click("Add a set")
  tab.type("Set's name", "Hook")
  tab.type("Name of piece 1", "Snap hook")
  tab.type("Length of piece 1", "0.1")
  tab.type("Weight of piece 1", "1")
  fill_in(tab, "Breaking load of piece 1", strength)
  tab.click("Parts")
}
