import test_tabs { BrowserTab, css, open_tab }
import ./driver {
  accept, accept_deep_depths, banner, cell, enter, fill_in, flags, open_deep_with_hardware,
  open_too_deep, open_with,
}
import ./rules/samples { around_release, ctd, solid, wheel, with_ctd }

with test_tabs

const too_deep = "2. CTD is 2.0 m too deep"

fn read_accepted(tab: BrowserTab) -> List<Text> {
  tab.click(css(".overall button"))
  titles = tab.texts(css("dialog strong"))
  tab.click("Close")
  titles
}

test "an accepted caution leaves the flags and changes no cut, after a reload and in another tab" {
  set_time_limit(120s)
  tab = open_too_deep()
  other = open_tab("/")
  expect flags(tab) == ["{too_deep}."] and banner(tab) == "amber, 1 caution, none accepted"
  height = tab.bounding_box(css(".overall")).height
  accept(tab, too_deep)
  expect banner(tab) == "green, 1 accepted" and tab.bounding_box(css(".overall")).height == height
  tab.reload()
  for it in [tab, other] {
    it.click("Depths")
    expect flags(it).is_empty() and banner(it) == "green, 1 accepted"
    expect it.texts(css(".cut, .now, .result > span")) == ["296.5 m", "202.0 m", "2.0 m too deep"]
  }
}

test "an acceptance can be read and taken back, and each is one step for Undo" {
  set_time_limit(120s)
  tab = open_too_deep()
  accept(tab, too_deep)
  tab.click("1 accepted")
  expect tab.texts(css("dialog .flag > span"))
    == ["{too_deep}. Its desired depth is 200 m. The Depths tab can recut its line."]
  tab.click("Take back “{too_deep}”")
  expect banner(tab) == "amber, 1 caution, none accepted" and tab.count(css("dialog")) == 0
  tab.press("ctrl+z")
  expect banner(tab) == "green, 1 accepted"
  tab.click("Undo")
  expect flags(tab) == ["{too_deep}."] and banner(tab) == "amber, 1 caution, none accepted"
}

test "an acceptance lapses when its figure changes, and only Undo brings it back" {
  set_time_limit(120s)
  tab = open_too_deep()
  accept(tab, too_deep)
  for (depth, title) in [("503", "2. CTD is 3.0 m too deep."), ("502", "{too_deep}.")] {
    fill_in(tab, "Water depth", depth)
    expect flags(tab) == [title] and banner(tab) == "amber, 1 caution, none accepted"
  }

  for _ in 0..2 { tab.click("Undo") }

  expect banner(tab) == "green, 1 accepted"
}

test "an acceptance stays with its row, and a duplicate doesn't get it" {
  set_time_limit(120s)
  var parts = with_ctd()
  parts.insert(3, wheel())
  tab = open_with(parts)
  accept(tab, "4. Wheel isn't on the seabed")
  tab.click(cell(4, "name"))
  tab.click("Move up")
  enter(tab, 3, "name", "Sinker")
  expect banner(tab) == "green, 1 accepted"
  expect read_accepted(tab) == ["3. Sinker isn't on the seabed."]
  tab.click(cell(3, "name"))
  tab.click("Duplicate")
  expect flags(tab) == ["4. Sinker isn't on the seabed."]
  expect banner(tab) == "amber, 1 caution, 1 accepted"
  tab.click(cell(3, "name"))
  tab.click("Remove")
  expect flags(tab) == ["3. Sinker isn't on the seabed."]
  expect banner(tab) == "amber, 1 caution, none accepted"
}

test "Recut all cuts for accepted depths too, and Undo brings back the lengths and the acceptances" {
  set_time_limit(120s)
  tab = open_deep_with_hardware()
  expect banner(tab) == "amber, 5 cautions, none accepted"
  accept_deep_depths(tab)
  expect banner(tab) == "amber, 1 caution, 4 accepted"
  tab.click("Depths")
  tab.click("Recut all")
  expect tab.texts(css(".cut")) == ["297.65 m", "493.1 m", "589.22 m", "822.01 m"]
  expect banner(tab) == "amber, 1 caution, none accepted"
  tab.click("Undo")
  expect tab.texts(css(".cut")) == ["298.12 m", "493.78 m", "589.38 m", "822.89 m"]
  expect banner(tab) == "amber, 1 caution, 4 accepted"
}

test "what's always flagged has no Accept button" {
  tab = open_with(around_release([], [ctd(), solid(:fitting, 0)]))
  enter(tab, 6, "strength", "1000")
  enter(tab, 7, "weight", "400")
  expect flags(tab) == [
    "The anchor is too light to hold.",
    "6. Fitting is overloaded.",
    "5. CTD would stay on the seabed.",
  ]
  expect tab.count(css(".flags .flag button")) == 0 and tab.count(css(".flags .always")) == 2
}

test "a double click doesn't accept the next caution too" {
  set_time_limit(120s)
  tab = open_deep_with_hardware()
  tab.double_click("Accept “5. CTD is 1.7 m too shallow”")
  expect read_accepted(tab) == ["5. CTD is 1.7 m too shallow."]
}

test "two tabs keep each other's acceptances, and an open list follows the other's changes" {
  set_time_limit(120s)
  tab = open_deep_with_hardware()
  other = open_tab("/")
  accept(tab, "5. CTD is 1.7 m too shallow")
  accept(other, "10. Sediment trap is 0.9 m too shallow")
  tab.click("2 accepted")
  other.click("2 accepted")
  other.click("Take back “5. CTD is 1.7 m too shallow”")
  expect tab.texts(css("dialog strong")) == ["10. Sediment trap is 0.9 m too shallow."]
  other.click("Close")
  other.click("Hardware")
  other.type("Standard set", "None")
  expect tab.is_visible("None is accepted now.") and banner(tab) == "green, none accepted"
}

test "accepting a caution under a long table doesn't scroll the page" {
  tab = open_tab("/")
  tab.resize(1280, 800)
  fill_in(tab, "Water depth", "2402")
  tab.hover("Accept “3. Current profiler is 2.0 m too deep”")
  before = tab.bounding_box(cell(1, "name"))
  tab.pointer_down()
  tab.pointer_up()
  expect banner(tab) == "amber, 3 cautions, 1 accepted"
  expect tab.bounding_box(cell(1, "name")) == before
}
