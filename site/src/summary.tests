import test_tabs { BrowserTab, css, open_tab }
import ./driver {
  accept, accept_deep_depths, banner, cell, read_column, enter, fill_in, flags, newest_toast,
  open_deep_with_hardware, open_plain, open_too_deep, open_touch, open_with,
}
import ./rules/samples { around_release, ctd, rope, solid, wheel, with_ctd }

with test_tabs

test "the totals are those of the table" {
  tab = open_plain()
  expect tab.texts(css(".totals dd")) == [
    "188.9 m",
    "311.2 m above the seabed",
    "21%",
    "5. Rope",
    "390.0 kg",
    "It weighs 800.0 kg in water",
    "2 of 5",
    "Above the release",
  ]
}

test "flags come and go with the edits that cause them" {
  tab = open_with([solid(:float, -400), solid(:release, 30), rope(100), solid(:anchor, 800)])
  expect flags(tab).is_empty() and tab.is_visible("Taut, strong enough and anchored")
  enter(tab, 4, "weight", "370")
  enter(tab, 3, "strength", "1000")
  expect flags(tab) == ["The anchor is too light to hold.", "3. Rope is overloaded."]
  expect tab.texts(css(".overall strong")) == ["1 fault and 1 caution, listed below"]
  expect tab.texts(css(".totals .figure"))[0] == "Unknown"
  enter(tab, 1, "weight", "-30")
  expect flags(tab) == ["Slack under parts 2 to 3."]
}

test "a fault is shown in red, and a missed margin in amber" {
  tab = open_with([solid(:float, -400), solid(:release, 30), rope(100), solid(:anchor, 500)])
  expect flags(tab) == ["The anchor is too light for its margin."]
  expect tab.count(css(".flag.grave, .flag.clear")) == 0
  enter(tab, 3, "strength", "370")
  expect tab.texts(css(".flag.grave strong"))
    == ["1 fault and 1 caution, listed below", "3. Rope would break."]
  expect tab.texts(css(".load.failing")) == ["100%"]
}

test "an instrument below the release gets a caution, and still has its depth" {
  tab = open_with(around_release([], [ctd()]))
  expect flags(tab) == ["5. CTD would stay on the seabed."]
  expect tab.has_text(css(".flags"), "Move it above the release.")
  expect tab.texts(css(".overall strong")) == ["1 caution, listed below"]
  expect tab.count(css(".flag.grave, .flag.clear, .doubtful")) == 0
  expect read_column(tab, "depth")[4] == "498.5"
  tab.click(cell(4, "name"))
  tab.click("Remove")
  expect flags(tab) == ["There's no release."]
}

test "every tab lists the flags, on the screen and on paper" {
  tab = open_with([
    solid(:instrument, 5),
    solid(:float, -400),
    solid(:release, 0, strength: 395),
    solid(:anchor, 395),
  ])
  for is_printing in [false, true] {
    for panel in ["Depths", "Break check", "Packing list", "Parts"] {
      tab.click(panel)
      tab.set_printing(is_printing)
      expect flags(tab) == [
        "Slack under 1. Instrument.",
        "3. Release would break.",
        "The anchor is too light to hold.",
      ]
      expect tab.is_visible("3. Release would break.")
      tab.set_printing(false)
    }
  }
}

test "the water's depth moves every part, and an impossible one is refused" {
  tab = open_plain()
  fill_in(tab, "Water depth", "600")
  expect read_column(tab, "depth")[2] == "392.3"
  fill_in(tab, "Water depth", "0")
  expect read_column(tab, "depth")[2] == "392.3"
  fill_in(tab, "Water depth", "300")
  expect flags(tab)[0] == "The mooring would go slack at the surface."
}

test "each margin governs its own check" {
  tab = open_plain()
  tab.click("Margins")
  fill_in(tab, css("#strength-factor"), "5")
  expect flags(tab) == ["5. Rope is overloaded.", "A break could leave gear on the seabed."]
  fill_in(tab, css("#anchor-factor"), "2.1")
  expect flags(tab)[1] == "The anchor is too light for its margin."
  fill_in(tab, css("#reserve"), "31")
  expect tab.has_text(css(".flags"), "below 4 joints")
}

test "new flags don't move the tabs from under a click" {
  tab = open_tab("/")
  before = tab.bounding_box("Depths")
  tab.type("Water depth", "2420")
  tab.click("Depths")
  expect flags(tab).size == 4 and tab.bounding_box("Depths") == before
  expect tab.is_enabled("Recut all")
}

test "an empty sheet isn't called sound" { expect open_with([]).count(css(".flag")) == 0 }

test "the mooring's name is kept" {
  tab = open_plain()
  fill_in(tab, "Mooring's name", "Ridge R7")
  tab.reload()
  expect tab.value("Mooring's name") == "Ridge R7"
}

test "a margin's commas are read as the table's are, and a refusal gives its range" {
  set_time_limit(120s)
  (field, typed, kept, refused, range) = each(
    ("#strength-factor", "2,5", "2.5", "25", "from 1 to 20"),
    ("#anchor-factor", "1,2", "1.2", "0,9", "from 1 to 20"),
    ("#reserve", "1,000", "1000", "2,5", "from 0 to 100,000 kg"),
  )
  tab = open_plain()
  tab.click("Margins")
  fill_in(tab, css(field), typed)
  expect tab.value(css(field)) == kept
  before = tab.stored(:unsent, "mooring")
  fill_in(tab, css(field), refused)
  expect newest_toast(tab).contains(range)
  expect tab.value(css(field)) == kept and tab.stored(:unsent, "mooring") == before
}

const too_deep = "2. CTD is 2.0 m too deep"

fn read_accepted(tab: BrowserTab) -> List<Text> {
  tab.click(css(".overall button"))
  titles = tab.texts(css("dialog strong"))
  tab.click("Close")
  titles
}

test "an accepted caution leaves the flags and changes no cut, after a reload and in another tab" {
  set_time_limit(120s)
  tab = open_too_deep()
  other = open_tab("/")
  expect flags(tab) == ["{too_deep}."] and banner(tab) == "amber, 1 caution, none accepted"
  height = tab.bounding_box(css(".overall")).height
  accept(tab, too_deep)
  expect banner(tab) == "green, 1 accepted" and tab.bounding_box(css(".overall")).height == height
  tab.reload()
  for it in [tab, other] {
    it.click("Depths")
    expect flags(it).is_empty() and banner(it) == "green, 1 accepted"
    expect it.texts(css(".cut, .now, .result > span")) == ["296.5 m", "202.0 m", "2.0 m too deep"]
  }
}

test "an acceptance can be read and taken back, and each is one step for Undo" {
  set_time_limit(120s)
  tab = open_too_deep()
  accept(tab, too_deep)
  tab.click("1 accepted")
  expect tab.texts(css("dialog .flag > span"))
    == ["{too_deep}. Its desired depth is 200 m. The Depths tab can recut its line."]
  tab.click("Take back “{too_deep}”")
  expect banner(tab) == "amber, 1 caution, none accepted" and tab.count(css("dialog")) == 0
  tab.press("ctrl+z")
  expect banner(tab) == "green, 1 accepted"
  tab.click("Undo")
  expect flags(tab) == ["{too_deep}."] and banner(tab) == "amber, 1 caution, none accepted"
}

test "an acceptance lapses when its figure changes, and only Undo brings it back" {
  set_time_limit(120s)
  tab = open_too_deep()
  accept(tab, too_deep)
  for (depth, title) in [("503", "2. CTD is 3.0 m too deep."), ("502", "{too_deep}.")] {
    fill_in(tab, "Water depth", depth)
    expect flags(tab) == [title] and banner(tab) == "amber, 1 caution, none accepted"
  }

  for _ in 0..2 { tab.click("Undo") }

  expect banner(tab) == "green, 1 accepted"
}

test "an acceptance stays with its row, and a duplicate doesn't get it" {
  set_time_limit(120s)
  var parts = with_ctd()
  parts.insert(3, wheel())
  tab = open_with(parts)
  accept(tab, "4. Wheel isn't on the seabed")
  tab.click(cell(4, "name"))
  tab.click("Move up")
  enter(tab, 3, "name", "Sinker")
  expect banner(tab) == "green, 1 accepted"
  expect read_accepted(tab) == ["3. Sinker isn't on the seabed."]
  tab.click(cell(3, "name"))
  tab.click("Duplicate")
  expect flags(tab) == ["4. Sinker isn't on the seabed."]
  expect banner(tab) == "amber, 1 caution, 1 accepted"
  tab.click(cell(3, "name"))
  tab.click("Remove")
  expect flags(tab) == ["3. Sinker isn't on the seabed."]
  expect banner(tab) == "amber, 1 caution, none accepted"
}

test "Recut all cuts for accepted depths too, and Undo brings back the lengths and the acceptances" {
  set_time_limit(120s)
  tab = open_deep_with_hardware()
  expect banner(tab) == "amber, 5 cautions, none accepted"
  accept_deep_depths(tab)
  expect banner(tab) == "amber, 1 caution, 4 accepted"
  tab.click("Depths")
  tab.click("Recut all")
  expect tab.texts(css(".cut")) == ["297.65 m", "493.1 m", "589.22 m", "822.01 m"]
  expect banner(tab) == "amber, 1 caution, none accepted"
  tab.click("Undo")
  expect tab.texts(css(".cut")) == ["298.12 m", "493.78 m", "589.38 m", "822.89 m"]
  expect banner(tab) == "amber, 1 caution, 4 accepted"
}

test "what's always flagged has no Accept button" {
  tab = open_with(around_release([], [ctd(), solid(:fitting, 0)]))
  enter(tab, 6, "strength", "1000")
  enter(tab, 7, "weight", "400")
  expect flags(tab) == [
    "The anchor is too light to hold.",
    "6. Fitting is overloaded.",
    "5. CTD would stay on the seabed.",
  ]
  expect tab.count(css(".flags .flag button")) == 0 and tab.count(css(".flags .always")) == 2
}

test "a green banner doesn't say that the anchor has a margin that it was let off" {
  tab = open_with([solid(:float, -400), solid(:release, 30), rope(100), solid(:anchor, 500)])
  tab.resize(1280, 800)
  accept(tab, "The anchor is too light for its margin")
  expect banner(tab) == "green, 1 accepted"
  expect tab.texts(css(".overall > span"))
    == ["The anchor is under its margin", "In still water, with 3× on strength"]
}

test "a click that ends an entry doesn't accept the figure that the entry brings" {
  set_time_limit(120s)
  tab = open_too_deep()
  tab.type("Water depth", "503")
  tab.hover("Accept “{too_deep}”")
  tab.pointer_down()
  tab.pointer_up()
  expect flags(tab) == ["2. CTD is 3.0 m too deep."]
  expect banner(tab) == "amber, 1 caution, none accepted"
}

test "a double click doesn't accept the next caution too" {
  set_time_limit(120s)
  tab = open_deep_with_hardware()
  tab.double_click("Accept “5. CTD is 1.7 m too shallow”")
  expect read_accepted(tab) == ["5. CTD is 1.7 m too shallow."]
}

test "two tabs keep each other's acceptances, and an open list follows the other's changes" {
  set_time_limit(120s)
  tab = open_deep_with_hardware()
  other = open_tab("/")
  accept(tab, "5. CTD is 1.7 m too shallow")
  accept(other, "10. Sediment trap is 0.9 m too shallow")
  tab.click("2 accepted")
  other.click("2 accepted")
  other.click("Take back “5. CTD is 1.7 m too shallow”")
  expect tab.texts(css("dialog strong")) == ["10. Sediment trap is 0.9 m too shallow."]
  other.click("Close")
  other.click("Hardware")
  other.type("Standard set", "None")
  expect tab.is_visible("None is accepted now.") and banner(tab) == "green, none accepted"
}

test "the banner and the accepted cautions fit a phone" {
  set_time_limit(120s)
  tab = open_too_deep()
  tab.resize(360, 800)
  accept(tab, too_deep)
  for box in ["html", ".overall", ".overall strong"] {
    expect not tab.overflows_horizontally(css(box))
  }

  tab.click("1 accepted")
  expect not tab.overflows_horizontally(css("dialog"))
}

test "accepting a caution under a long table doesn't scroll the page" {
  tab = open_tab("/")
  tab.resize(1280, 800)
  fill_in(tab, "Water depth", "2402")
  tab.hover("Accept “3. Current profiler is 2.0 m too deep”")
  before = tab.bounding_box(cell(1, "name"))
  tab.pointer_down()
  tab.pointer_up()
  expect banner(tab) == "amber, 3 cautions, 1 accepted"
  expect tab.bounding_box(cell(1, "name")) == before
}

const light_anchor = "The anchor is too light for its margin"
const let_off = "The anchor is under its margin"

// Whether the banner has those words in an element that shows them all.
fn says_let_off(tab: BrowserTab) -> Bool {
  words = css(".overall > *", showing: let_off)
  if tab.count(words) == 0 { return false }
  (inner, outer) = (tab.bounding_box(words), tab.bounding_box(css(".overall")))
  not tab.overflows_horizontally(words)
    and inner.x + inner.width <= outer.x + outer.width
    and inner.y + inner.height <= outer.y + outer.height
}

test "a green banner says in full that the anchor is under its margin, on any screen and on paper" {
  set_time_limit(120s)
  tab = open_tab("/")
  enter(tab, 16, "weight", "460")
  accept(tab, light_anchor)
  for width in [360, 768, 1024, 1280] {
    tab.resize(width, 800)
    for is_printing in [true, false] {
      tab.set_printing(is_printing)
      expect banner(tab) == "green, 1 accepted" and says_let_off(tab)
    }
  }

  enter(tab, 16, "weight", "900")
  expect not tab.has_text(css(".overall"), "under")
}

// The banner also keeps its height, or an entry that ended the acceptance would move the page.
test "at every width, and beside any flags, the banner's counts and its anchor's margin are whole" {
  set_time_limit(180s)
  tab = if each(true, false) { open_touch(1280, 800) } else { open_tab("/") }
  enter(tab, 16, "weight", "460")
  if each(false, true) {
    // Now there are a fault and a caution too, which make the longest headline.
    for (number, strength) in [(4, "300"), (6, "1000"), (9, "1000")] {
      enter(tab, number, "strength", strength)
    }
  }

  accept(tab, light_anchor)
  widths = List.filled_by(30, at => 360 + 40 * at)
  var heights = List<F64>(), cut_short = List<Int>()
  for width in widths {
    tab.resize(width, 800)
    heights.push(tab.bounding_box(css(".overall")).height)
    if not says_let_off(tab) or tab.overflows_horizontally(css("html, .overall, .overall > *")) {
      cut_short.push(width)
    }
  }

  expect cut_short == []
  tab.click("Undo")
  for at, width in widths {
    tab.resize(width, 800)
    expect not says_let_off(tab) and tab.bounding_box(css(".overall")).height == heights[at]
  }
}
