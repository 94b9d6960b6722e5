import test_tabs { BrowserTab, css, open_tab }
import ./driver { accept, banner, enter, flags, open_too_deep, open_touch, open_with }
import ./rules/samples { rope, solid }

with test_tabs

test "an empty sheet isn't called sound" { expect open_with([]).count(css(".flag")) == 0 }

test "a green banner doesn't say that the anchor has a margin that it was let off" {
  tab = open_with([solid(:float, -400), solid(:release, 30), rope(100), solid(:anchor, 500)])
  tab.resize(1280, 800)
  accept(tab, "The anchor is too light for its margin")
  expect banner(tab) == "green, 1 accepted"
  expect tab.texts(css(".overall > span"))
    == ["The anchor is under its margin", "In still water, with 3× on strength"]
}

test "the banner and the accepted cautions fit a phone" {
  set_time_limit(120s)
  tab = open_too_deep()
  tab.resize(360, 800)
  accept(tab, "2. CTD is 2.0 m too deep")
  for box in ["html", ".overall", ".overall strong"] {
    expect not tab.overflows_horizontally(css(box))
  }

  tab.click("1 accepted")
  expect not tab.overflows_horizontally(css("dialog"))
}

const light_anchor = "The anchor is too light for its margin"

const let_off = "The anchor is under its margin"

// Whether the banner has those words in an element that shows them all.
fn says_let_off(tab: BrowserTab) -> Bool {
  words = css(".overall > *", showing: let_off)
  if tab.count(words) == 0 { return false }
  (inner, outer) = (tab.bounding_box(words), tab.bounding_box(css(".overall")))
  not tab.overflows_horizontally(words)
    and inner.x + inner.width <= outer.x + outer.width
    and inner.y + inner.height <= outer.y + outer.height
}

test "a green banner says in full that the anchor is under its margin, on any screen and on paper" {
  set_time_limit(120s)
  tab = open_tab("/")
  enter(tab, 16, "weight", "460")
  accept(tab, light_anchor)
  for width in [360, 768, 1024, 1280] {
    tab.resize(width, 800)
    for is_printing in [true, false] {
      tab.set_printing(is_printing)
      expect banner(tab) == "green, 1 accepted" and says_let_off(tab)
    }
  }

  enter(tab, 16, "weight", "900")
  expect not tab.has_text(css(".overall"), "under")
}

// The banner also keeps its height, or an entry that ended the acceptance would move the page.
test "at every width, and beside any flags, the banner's counts and its anchor's margin are whole" {
  set_time_limit(180s)
  tab = if each(true, false) { open_touch(1280, 800) } else { open_tab("/") }
  enter(tab, 16, "weight", "460")
  if each(false, true) {
    // Now there are a fault and a caution too, which make the longest headline.
    for (number, strength) in [(4, "300"), (6, "1000"), (9, "1000")] {
      enter(tab, number, "strength", strength)
    }
  }

  accept(tab, light_anchor)
  widths = List.filled_by(30, at => 360 + 40 * at)
  var heights = List<F64>(), cut_short = List<Int>()
  for width in widths {
    tab.resize(width, 800)
    heights.push(tab.bounding_box(css(".overall")).height)
    if not says_let_off(tab) or tab.overflows_horizontally(css("html, .overall, .overall > *")) {
      cut_short.push(width)
    }
  }

  expect cut_short == []
  tab.click("Undo")
  for at, width in widths {
    tab.resize(width, 800)
    expect not says_let_off(tab) and tab.bounding_box(css(".overall")).height == heights[at]
  }
}
