import test_tabs { css, open_tab }
import ./driver { cell, read_column, enter, fill_in, flags, newest_toast, open_plain, open_with }
import ./rules/samples { around_release, ctd, rope, solid }

with test_tabs

test "the totals are those of the table" {
  tab = open_plain()
  expect tab.texts(css(".totals dd")) == [
    "188.9 m",
    "311.2 m above the seabed",
    "21%",
    "5. Rope",
    "390.0 kg",
    "It weighs 800.0 kg in water",
    "2 of 5",
    "Above the release",
  ]
}

test "flags come and go with the edits that cause them" {
  tab = open_with([solid(:float, -400), solid(:release, 30), rope(100), solid(:anchor, 800)])
  expect flags(tab).is_empty() and tab.is_visible("Taut, strong enough and anchored")
  enter(tab, 4, "weight", "370")
  enter(tab, 3, "strength", "1000")
  expect flags(tab) == ["The anchor is too light to hold.", "3. Rope is overloaded."]
  expect tab.texts(css(".overall strong")) == ["1 fault and 1 caution, listed below"]
  expect tab.texts(css(".totals .figure"))[0] == "Unknown"
  enter(tab, 1, "weight", "-30")
  expect flags(tab) == ["Slack under parts 2 to 3."]
}

test "a fault is shown in red, and a missed margin in amber" {
  tab = open_with([solid(:float, -400), solid(:release, 30), rope(100), solid(:anchor, 500)])
  expect flags(tab) == ["The anchor is too light for its margin."]
  expect tab.count(css(".flag.grave, .flag.clear")) == 0
  enter(tab, 3, "strength", "370")
  expect tab.texts(css(".flag.grave strong"))
    == ["1 fault and 1 caution, listed below", "3. Rope would break."]
  expect tab.texts(css(".load.failing")) == ["100%"]
}

test "an instrument below the release gets a caution, and still has its depth" {
  tab = open_with(around_release([], [ctd()]))
  expect flags(tab) == ["5. CTD would stay on the seabed."]
  expect tab.has_text(css(".flags"), "Move it above the release.")
  expect tab.texts(css(".overall strong")) == ["1 caution, listed below"]
  expect tab.count(css(".flag.grave, .flag.clear, .doubtful")) == 0
  expect read_column(tab, "depth")[4] == "498.5"
  tab.click(cell(4, "name"))
  tab.click("Remove")
  expect flags(tab) == ["There's no release."]
}

test "every tab lists the flags, on the screen and on paper" {
  tab = open_with([
    solid(:instrument, 5),
    solid(:float, -400),
    solid(:release, 0, strength: 395),
    solid(:anchor, 395),
  ])
  for is_printing in [false, true] {
    for panel in ["Depths", "Break check", "Packing list", "Parts"] {
      tab.click(panel)
      tab.set_printing(is_printing)
      expect flags(tab) == [
        "Slack under 1. Instrument.",
        "3. Release would break.",
        "The anchor is too light to hold.",
      ]
      expect tab.is_visible("3. Release would break.")
      tab.set_printing(false)
    }
  }
}

test "the water's depth moves every part, and an impossible one is refused" {
  tab = open_plain()
  fill_in(tab, "Water depth", "600")
  expect read_column(tab, "depth")[2] == "392.3"
  fill_in(tab, "Water depth", "0")
  expect read_column(tab, "depth")[2] == "392.3"
  fill_in(tab, "Water depth", "300")
  expect flags(tab)[0] == "The mooring would go slack at the surface."
}

test "each margin governs its own check" {
  tab = open_plain()
  tab.click("Margins")
  fill_in(tab, css("#strength-factor"), "5")
  expect flags(tab) == ["5. Rope is overloaded.", "A break could leave gear on the seabed."]
  fill_in(tab, css("#anchor-factor"), "2.1")
  expect flags(tab)[1] == "The anchor is too light for its margin."
  fill_in(tab, css("#reserve"), "31")
  expect tab.has_text(css(".flags"), "below 4 joints")
}

test "new flags don't move the tabs from under a click" {
  tab = open_tab("/")
  before = tab.bounding_box("Depths")
  tab.type("Water depth", "2420")
  tab.click("Depths")
  expect flags(tab).size == 4 and tab.bounding_box("Depths") == before
  expect tab.is_enabled("Recut all")
}

test "an empty sheet isn't called sound" { expect open_with([]).count(css(".flag")) == 0 }

test "the mooring's name is kept" {
  tab = open_plain()
  fill_in(tab, "Mooring's name", "Ridge R7")
  tab.reload()
  expect tab.value("Mooring's name") == "Ridge R7"
}

test "a margin's commas are read as the table's are, and a refusal gives its range" {
  set_time_limit(120s)
  (field, typed, kept, refused, range) = each(
    ("#strength-factor", "2,5", "2.5", "25", "from 1 to 20"),
    ("#anchor-factor", "1,2", "1.2", "0,9", "from 1 to 20"),
    ("#reserve", "1,000", "1000", "2,5", "from 0 to 100,000 kg"),
  )
  tab = open_plain()
  tab.click("Margins")
  fill_in(tab, css(field), typed)
  expect tab.value(css(field)) == kept
  before = tab.stored(:unsent, "mooring")
  fill_in(tab, css(field), refused)
  expect newest_toast(tab).contains(range)
  expect tab.value(css(field)) == kept and tab.stored(:unsent, "mooring") == before
}
