import test_tabs { css, open_tab }
import ./driver { cell, read_column, enter, flags, open_with }
import ./rules/samples { around_release, ctd, rope, solid }

with test_tabs

test "flags come and go with the edits that cause them" {
  tab = open_with([solid(:float, -400), solid(:release, 30), rope(100), solid(:anchor, 800)])
  expect flags(tab).is_empty() and tab.is_visible("Taut, strong enough and anchored")
  enter(tab, 4, "weight", "370")
  enter(tab, 3, "strength", "1000")
  expect flags(tab) == ["The anchor is too light to hold.", "3. Rope is overloaded."]
  expect tab.texts(css(".overall strong")) == ["1 fault and 1 caution, listed below"]
  expect tab.texts(css(".totals .figure"))[0] == "Unknown"
  enter(tab, 1, "weight", "-30")
  expect flags(tab) == ["Slack under parts 2 to 3."]
}

test "a fault is shown in red, and a missed margin in amber" {
  tab = open_with([solid(:float, -400), solid(:release, 30), rope(100), solid(:anchor, 500)])
  expect flags(tab) == ["The anchor is too light for its margin."]
  expect tab.count(css(".flag.grave, .flag.clear")) == 0
  enter(tab, 3, "strength", "370")
  expect tab.texts(css(".flag.grave strong"))
    == ["1 fault and 1 caution, listed below", "3. Rope would break."]
  expect tab.texts(css(".load.failing")) == ["100%"]
}

test "an instrument below the release gets a caution, and still has its depth" {
  tab = open_with(around_release([], [ctd()]))
  expect flags(tab) == ["5. CTD would stay on the seabed."]
  expect tab.has_text(css(".flags"), "Move it above the release.")
  expect tab.texts(css(".overall strong")) == ["1 caution, listed below"]
  expect tab.count(css(".flag.grave, .flag.clear, .doubtful")) == 0
  expect read_column(tab, "depth")[4] == "498.5"
  tab.click(cell(4, "name"))
  tab.click("Remove")
  expect flags(tab) == ["There's no release."]
}

test "every tab lists the flags, on the screen and on paper" {
  tab = open_with([
    solid(:instrument, 5),
    solid(:float, -400),
    solid(:release, 0, strength: 395),
    solid(:anchor, 395),
  ])
  for is_printing in [false, true] {
    for panel in ["Depths", "Break check", "Packing list", "Parts"] {
      tab.click(panel)
      tab.set_printing(is_printing)
      expect flags(tab) == [
        "Slack under 1. Instrument.",
        "3. Release would break.",
        "The anchor is too light to hold.",
      ]
      expect tab.is_visible("3. Release would break.")
      tab.set_printing(false)
    }
  }
}

test "new flags don't move the tabs from under a click" {
  tab = open_tab("/")
  before = tab.bounding_box("Depths")
  tab.type("Water depth", "2420")
  tab.click("Depths")
  expect flags(tab).size == 4 and tab.bounding_box("Depths") == before
  expect tab.is_enabled("Recut all")
}
