import test_tabs { BrowserTab, css, open_blank_tab, open_tab }
import ./driver {
  read_column, enter, fill_in, flags, open_deep_with_hardware, open_plain, open_stack, open_with,
}
import ./rules/parts { Part }
import ./rules/quantities { Meters }
import ./rules/samples { instrument_string, rope, solid }
import ./rules/stack { Stack }

with test_tabs

fn results(tab: BrowserTab) -> List<Text> { tab.texts(css(".result > span")) }

test "a desired depth cuts the rope below, and one Undo takes that back" {
  tab = open_plain()
  tab.click("Depths")
  fill_in(tab, "Desired depth of 3. Instrument", "200")
  expect tab.texts(css(".cut, .now, .result")) == ["290.4 m", "200.0 m", "On target"]
  expect tab.has_text(css(".toast"), "5. Rope goes from 200 m to 290.4 m.")
  tab.click("Parts")
  expect read_column(tab, "length") == ["1", "100", "1", "1", "290.4", "1", "1"]
  tab.click("Undo")
  expect read_column(tab, "length")[4] == "200"
}

test "only the chosen rope is cut, and only those below are offered" {
  tab = open_with([
    solid(:float, -400), rope(10), solid(:instrument, 0), rope(100), rope(100), solid(:anchor, 800),
  ])
  tab.click("Depths")
  expect tab.texts(css("option")) == ["4. Rope", "5. Rope"]
  tab.type("Line to cut for 3. Instrument", "5. Rope")

  // Each rope stretches by 2%, so this takes 102 + 204 + 1.5 m.
  fill_in(tab, "Desired depth of 3. Instrument", "192.5")
  tab.click("Parts")
  expect read_column(tab, "length") == ["1", "10", "1", "100", "200", "1"]
}

test "a depth that's out of reach cuts nothing, says why, and can be cleared" {
  tab = open_plain()
  tab.click("Depths")
  fill_in(tab, "Desired depth of 3. Instrument", "600")
  expect results(tab) == ["This line can't take it below 496.49 m"]
  fill_in(tab, "Desired depth of 3. Instrument", "")
  expect results(tab).is_empty()
  expect tab.texts(css(".cut")) == ["200 m"]
}

test "a later edit never recuts a rope by itself, but the drift is flagged" {
  tab = open_tab("/")
  fill_in(tab, "Water depth", "2430")
  expect flags(tab)[0] == "3. Current profiler is 30.0 m too deep."
  tab.click("Depths")
  tab.click("Recut for 3. Current profiler")
  expect results(tab)[0] == "On target" and results(tab)[3].ends_with("too deep")
  tab.click("Recut all")
  expect tab.texts(css(".now")) == ["150.0 m", "450.0 m", "950.0 m", "1,550.0 m"]
  expect tab.is_disabled("Recut all")
}

test "a cut that lifts the top out of the water isn't called on target" {
  tab = open_plain()
  tab.click("Depths")
  fill_in(tab, "Desired depth of 3. Instrument", "20")
  expect tab.texts(css(".now, .result")) == ["Unknown", "Mend the red flags"]
  fill_in(tab, "Water depth", "490")
  expect not flags(tab).any(title => title.contains("too shallow"))
}

test "an instrument with no line below it can't be placed" {
  tab = open_with([solid(:float, -400), rope(10), solid(:instrument, 0), solid(:anchor, 800)])
  tab.click("Depths")
  fill_in(tab, "Desired depth of 3. Instrument", "100")
  expect results(tab) == ["There's nothing to cut"]
  tab.click("Recut all")
  expect tab.has_text(css(".toast"), "Not every depth can be met")
}

test "an instrument whose depth is unknown isn't said to be so many meters off, but can be recut" {
  tab = open_plain()
  tab.click("Depths")
  fill_in(tab, "Desired depth of 3. Instrument", "200")
  fill_in(tab, "Water depth", "350")
  expect tab.texts(css(".now")) + results(tab) == ["Unknown", "Mend the red flags"]
  tab.click("Recut for 3. Instrument")
  expect tab.texts(css(".now")) + results(tab) == ["200.0 m", "On target"]
}

test "the limit that's given with a refusal can be typed, and is met" {
  anchor = Part { ..solid(:anchor, 800), length: 0.43 }
  tab = open_with([solid(:float, -400), solid(:instrument, 0), rope(100), anchor])
  tab.click("Depths")
  fill_in(tab, "Desired depth of 2. Instrument", "600")
  limit = results(tab)[0].replace("This line can't take it below ", "").replace(" m", "")
  fill_in(tab, "Desired depth of 2. Instrument", limit)
  expect results(tab) == ["On target"]
}

test "a depth that's out of order is cut and flagged, and then Recut all names it and cuts nothing" {
  tab = open_tab("/")
  tab.click("Depths")
  fill_in(tab, "Desired depth of 8. Current meter", "95")
  expect tab.has_text(css(".toast"), "9. Polyester, 12 mm goes from 589.38 m to")

  // The longer line's weight also eats into the reserve of lift.
  expect flags(tab)
    == ["The mooring would go slack at the surface.", "A break could leave gear on the seabed."]
  before = tab.stored(:unsent, "mooring")
  tab.click("Recut all")
  expect tab.stored(:unsent, "mooring") == before
  warning = "5. CTD at 450 m is listed above 8. Current meter at 95 m."
  expect tab.count(css(".toast[data-kind=warning]")) == 1
  expect tab.has_text(css(".toast[data-kind=warning]"), warning)
}

test "a depth that's under the seabed doesn't keep Recut all from the others" {
  tab = open_tab("/")
  tab.click("Depths")
  fill_in(tab, "Desired depth of 3. Current profiler", "200")
  fill_in(tab, "Desired depth of 8. Current meter", "9500")
  tab.click("Recut all")
  depths = tab.texts(css(".now"))
  expect [depths[0], depths[1], depths[3]] == ["200.0 m", "450.0 m", "1,550.0 m"]
  expect tab.has_text(css(".toast[data-kind=warning]"), "Not every depth can be met")
}

test "a desired depth may have a decimal comma, or one for thousands" {
  tab = open_tab("/")
  tab.click("Depths")
  fill_in(tab, "Desired depth of 10. Sediment trap", each("1500,5", "1,500.5"))
  expect tab.texts(css(".now"))[3] == "1,500.5 m"
}

test "in any language, both kinds of depth are read as the table reads a length" {
  set_time_limit(120s)
  tab = open_blank_tab()
  tab.set_language(each("en", "de"))
  tab.visit("/")
  for (typed, length, depth) in [
    ("1,500", "1,500", "1500.00"), ("1.500", "1.5", "1.50"), (" +1500,5 ", "1,500.5", "1500.50"),
  ] {
    tab.click("Parts")
    enter(tab, 2, "length", typed)
    expect read_column(tab, "length")[1] == length
    tab.click("Depths")
    for field in ["Water depth", "Desired depth of 5. CTD"] {
      fill_in(tab, field, typed)
      expect tab.value(field) == depth
    }
  }
}

test "a depth that's refused is told its range, and changes nothing" {
  set_time_limit(120s)
  (field, range, kept, too_low) = each(
    ("Water depth", "from 1 to 12,000 m", "2400.00", "0,99"),
    ("Desired depth of 5. CTD", "from 0 to 12,000 m", "450.00", "-1"),
  )
  tab = open_tab("/")
  tab.click("Depths")
  for typed in ["13000", too_low, "deep", "100.005"] {
    fill_in(tab, field, typed)
    expect tab.has_text(css(".toast"), range) and not tab.screen().contains("isn't valid")
    expect tab.value(field) == kept and tab.is_disabled("Undo")
    tab.click("Dismiss")
  }
}

test "the toast after Recut all gives each of four cuts its own line" {
  tab = open_deep_with_hardware()
  tab.resize(1280, 800)
  one_line = tab.bounding_box(css(".toast > span")).height
  tab.click("Depths")
  tab.click("Recut all")
  newest = css(".toast:first-child > span")
  expect tab.texts(newest) == [
    "4. Wire rope, 5 mm goes from 298.12 m to 297.65 m. "
      + "6. Wire rope, 5 mm goes from 493.78 m to 493.1 m. "
      + "9. Polyester, 12 mm goes from 589.38 m to 589.22 m. "
      + "11. Polyester, 12 mm goes from 822.89 m to 822.01 m.",
  ]

  // Run together, they would take three lines.
  expect (tab.bounding_box(newest).height / one_line).round() == 4.0
}

test "the toast gives only the count of five cuts" {
  var stack = Stack(instrument_string(5))
  for number in 1..=5 { stack.set_desired(2 * number, Meters(400 + 10 * number)) }

  tab = open_stack(stack)
  tab.click("Depths")
  tab.click("Recut all")
  expect tab.texts(css(".toast > span")) == ["5 lines were cut."]
}
