import test_tabs { css, open_tab }
import ./driver { cell, enter, open_with }
import ./rules/samples { rope, solid }

with test_tabs

test "every tab fits a phone" {
  tab = open_tab("/")
  tab.resize(360, 800)
  for panel in Panel.all {
    tab.click(panel.label)
    expect not tab.overflows_horizontally(css("html"))
  }
}

test "no column is cut off on a laptop" {
  tab = open_tab("/")
  tab.resize(1280, 800)
  for panel in Panel.all {
    tab.click(panel.label)
    expect not tab.overflows_horizontally(css(".figures"))
  }
}

test "a long mooring can be read to its end, and is printed whole" {
  set_time_limit(120s)
  tab = open_with(List.filled(149, solid(:float, -2)) + [solid(:anchor, 900)])
  tab.click(cell(1, "name"))
  tab.press("ctrl+down")
  expect tab.texts(cell(149, "tension")) == ["298.0"]
  tab.set_printing(true)
  expect tab.count(css(".parts .tension")) == 150
  expect not tab.is_visible("Add a part")
}

test "a long packing list and a long break check are printed whole" {
  set_time_limit(120s)
  tab = open_with(List.filled_by(150, at => solid(:float, -2, strength: 9000 + at)))
  for (panel, figure, count) in [
    ("Packing list", ".count", 150), ("Break check", ".verdict", 149),
  ] {
    tab.click(panel)
    tab.set_printing(true)
    expect tab.count(css("td {figure}")) == count
    tab.set_printing(false)
  }
}

test "the largest figures that can be typed are flagged on every tab" {
  set_time_limit(120s)
  huge = rope(12_000, weight: -100_000, strength: 10_000_000, stretch: 500)
  tab = open_with([solid(:instrument, -1)] + List.filled(100, huge) + [solid(:anchor, 100_000)])
  for panel in Panel.all {
    tab.click(panel.label)
    expect tab.texts(css(".overall strong")) == ["103 faults and 1 caution, listed below"]
    expect tab.has_text(css(".flags"), "against a pull of 120,000,000,001.0 kg")
  }
}

test "clicking and typing at random breaks nothing" {
  set_time_limit(180s)
  open_tab("/").run_random_steps(120)
}

test "editing a cell doesn't scroll a table that runs past the window's edge" {
  tab = open_tab("/")
  tab.resize(1280, 800)
  before = tab.bounding_box(cell(1, "name"))
  enter(tab, 3, "strength", "4501")
  enter(tab, 10, "strength", "3001")
  expect tab.bounding_box(cell(1, "name")) == before
  expect tab.texts(cell(3, "strength")) + tab.texts(cell(10, "strength")) == ["4,501", "3,001"]
}
