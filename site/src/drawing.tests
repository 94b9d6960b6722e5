import test_tabs { css, open_tab }
import ./driver { cell, choose_under, enter, open_joined, open_plain }

with test_tabs

test "the drawing has every part in order, with cut lengths and depths" {
  tab = open_plain()
  expect tab.texts(css(".caption"))
    == ["Float", "Rope", "Instrument", "Float", "Rope", "Release", "Anchor"]
  expect tab.texts(css(".remark")).filter(it => it != "") == ["100 m", "at 292.3 m", "200 m"]
  expect tab.texts(css(".ruler text")).join(" ") == "50 100 150 200 250 300 350 400 450"

  // The sea runs from 30 to 680, and the instrument is 292.3 m down in 500 m.
  mark = tab.attribute(css(".ruler circle"), "cy")?.to_float() else 0.0
  expect (mark - 409.99).abs() < 0.01

  // The joints now carry 10, −10, −30, 30, 30 and 0 kg.
  enter(tab, 1, "weight", "-10")
  expect tab.texts(css(".drawn-row.failing .caption")) == ["Rope", "Instrument", "Release"]
  expect tab.count(css(".ruler circle")) == 0
}

test "a long name is shortened, and an overloaded line shows its load in place of its length" {
  tab = open_tab("/")
  enter(tab, 4, "name", "Jacketed wire, 5 mm")
  enter(tab, 6, "name", "Jacketed wire, 10 mm")
  enter(tab, 6, "strength", "1000")
  expect tab.texts(css(".caption"))[3..6] == ["Jacketed wire, 5 mm", "CTD", "Jacketed wire, 10…"]
  expect tab.texts(css(".caption.minor + .remark"))[1..3] == ["298.12 m", "37% load"]
}

test "the drawing and the table share their selection" {
  tab = open_plain()
  tab.click(cell(3, "name"))
  expect tab.texts(css(".drawn-row.selected .caption")) == ["Instrument"]
  tab.click(css(".caption", text: "Release"))
  expect tab.texts(css("td[aria-selected=true] .name")) == ["Release"]
}

test "each joint that has hardware is marked, in red if that's slack" {
  tab = open_joined()
  expect tab.count(css(".drawing .joint")) == 4 and tab.count(css(".drawing .failing")) == 0
  choose_under(tab, 3, "None")
  enter(tab, 1, "weight", "-15")
  expect tab.count(css(".drawing .joint")) == 3 and tab.count(css(".drawing .joint.failing")) == 1
  expect tab.texts(css(".caption")) == ["Float", "Rope", "Float", "Release", "Anchor"]
}

test "a broken joint's hardware rises with the lower section, but not that under the release" {
  tab = open_joined()
  tab.click("Break check")
  tab.click("Break under 2. Rope")
  expect ["parted", "rising", "left-behind"].map(fate => tab.count(css(".joint.{fate}")))
    == [1, 2, 1]
  expect tab.texts(css(".rising .caption")) == ["Float", "Release"]
}
