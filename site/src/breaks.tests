import test_tabs { css, open_tab }
import ./driver { cell, flags, open_plain, open_stack, open_with }
import ./rules/quantities { Kilograms }
import ./rules/samples { add_set, around_release, chain, ctd, fitting, rope, solid }
import ./rules/stack { Stack }

with test_tabs

test "each joint has its lift and its verdict" {
  tab = open_plain()
  tab.click("Break check")
  expect tab.texts(css(".tension"))
    == ["400.0 kg", "380.0 kg", "360.0 kg", "420.0 kg", "420.0 kg", "390.0 kg"]
  expect tab.texts(css(".lift")) == ["−10.0 kg", "10.0 kg", "30.0 kg", "−30.0 kg", "−30.0 kg"]
  expect tab.texts(css(".verdict")) == [
    "Stays down", "Barely floats", "Floats back", "Stays down", "Stays down", "Below the release",
  ]
  expect tab.texts(css(".verdict.success, .verdict.warning")) == ["Barely floats", "Floats back"]
  expect tab.texts(css(".verdict.success")) == ["Floats back"]
  expect tab.count(css(".verdict.danger")) == 3
}

test "a break in the tackle on the release raises no flag, but still has its verdict" {
  tab = open_with(around_release([solid(:fitting, 0.6), chain(1, 3)], []))
  expect flags(tab).is_empty() and tab.is_visible("2 of 5")
  tab.click("Break check")
  expect tab.texts(css(".lift")) == ["117.4 kg", "124.4 kg", "−25.6 kg", "−25.0 kg", "−22.0 kg"]
  expect tab.texts(css(".verdict.danger")) == ["Stays down", "Stays down", "Stays down"]
}

test "a break that would leave an instrument with that tackle is flagged" {
  tab = open_with(around_release([ctd(), chain(1, 3)], []))
  expect flags(tab) == ["A break could leave gear on the seabed."]
  expect tab.has_text(css(".flags"), "lift left below 1 joint.")
}

test "the drawing parts at the joint that's picked, and lifts only what would come back" {
  tab = open_plain()
  tab.click("Break check")
  expect tab.texts(css(".headline")) == ["Lower section: stays down"]
  expect tab.count(css(".rising")) == 0
  tab.click("Break under 3. Instrument")
  expect tab.texts(css(".headline")) == ["Lower section: floats back"]
  expect tab.texts(css(".parted .caption")) == ["Float", "Rope", "Instrument"]
  expect tab.texts(css(".rising .caption")) == ["Float", "Rope", "Release"]
  tab.click("Parts")
  expect tab.count(css(".parted, .rising, .headline")) == 0
}

test "nothing comes back without a release" {
  tab = open_with([solid(:instrument, 5), solid(:float, -400), rope(10), solid(:anchor, 800)])
  tab.click("Break check")
  expect tab.texts(css(".verdict")) == ["No release", "No release", "No release"]
  expect tab.texts(css(".upper")) == ["Doesn't float", "Surfaces, adrift", "Surfaces, adrift"]
}

test "an upper section that's exactly neutral doesn't surface" {
  tab = open_with([solid(:float, -30), solid(:release, 30), solid(:anchor, 90)])
  tab.click("Break check")
  expect tab.texts(css(".upper")) == ["Surfaces, adrift", "Doesn't float"]
}

test "one part has no joints" {
  tab = open_with([rope(10)])
  tab.click("Break check")
  expect tab.is_visible("It takes two parts to make a joint.")
}

test "the joint between two anchors has a line but no tension, and isn't in the totals" {
  tab = open_tab("/")
  tab.click(cell(16, "name"))
  tab.click("Duplicate")
  tab.click("Break check")
  expect tab.count(css(".verdict")) == 16
  expect ["tension", "upper", "verdict"].map(field => tab.texts(css(".{field}"))[15])
    == ["–", "Doesn't float", "Below the release"]
  expect tab.texts(css(".totals dd"))[4..7]
    == ["442.8 kg", "It weighs 1,800.0 kg in water", "12 of 13"]
}

test "an upper section surfaces only if it has lift left with all the joint's hardware on it" {
  set_time_limit(120s)
  (lift, tension, verdict) = each(
    (13, "2.0 kg", "Doesn't float"),
    (15, "4.0 kg", "Doesn't float"),
    (16, "5.0 kg", "Surfaces, adrift"),
  )
  var parts = around_release([], [])
  parts[0].weight = Kilograms(-lift)
  var stack = Stack(parts)
  set = add_set(edit stack, "Link", [fitting("Link", 0.2, 4, strength: 8000)])
  stack.set_standard(set)
  tab = open_stack(stack)
  tab.click("Break check")
  expect tab.texts(css(".upper"))
    == ["Surfaces, adrift", verdict, "Surfaces, adrift", "Surfaces, adrift"]
  expect tab.texts(css(".tension"))[1] == tension
  expect tab.texts(css(".lift"))[1] == "120.0 kg" and tab.texts(css(".verdict"))[1] == "Floats back"
}
