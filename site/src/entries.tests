// Leaving a cell or a field that's half typed.
import test_tabs { BrowserTab, css, open_tab }
import ./driver { cell, fill_in, flags, newest_toast, open_touch, read_column }

with test_tabs

fn editor() -> Text { css(".parts td input") }

test "a tap on another row keeps the figure that was typed, and opens the cell that was tapped" {
  set_time_limit(120s)
  (width, height) = each((390, 800), (1024, 768), (1280, 800))
  tab = open_touch(width, height)
  tab.tap(cell(4, "strength"))
  tab.type(editor(), "300")
  tab.tap(cell(6, "strength"))
  fill_in(tab, editor(), "1000")
  expect read_column(tab, "strength")[3..6] == ["300", "2,700", "1,000"]
  expect flags(tab)[..2] == ["4. Wire rope, 5 mm would break.", "6. Wire rope, 5 mm is overloaded."]
  expect tab.has_text(css(".flags .grave"), "carries 386.6 kg")
  expect tab.has_text(css(".flags .flag:not(.grave)"), "carries 362.7 kg")
  for _ in 0..2 { tab.tap("Undo") }

  expect read_column(tab, "strength")[3..6] == ["1,800", "2,700", "1,800"]
}

fn type_strength_factor(tab: BrowserTab, text: Str) {
  tab.click("Margins")
  tab.type(css("#strength-factor"), text)
}

fn has_strength_factor(tab: BrowserTab, factor: Int) -> Bool {
  tab.has_text(css(".overall"), "with {factor}× on strength")
}

test "a click outside Margins keeps a good factor and refuses a bad one, and Escape drops it" {
  set_time_limit(120s)
  tab = open_tab("/")
  type_strength_factor(tab, "5")
  tab.click("Break check")
  expect tab.attribute("Break check", "aria-selected") == "true" and has_strength_factor(tab, 5)
  expect flags(tab) == ["4. Wire rope, 5 mm is overloaded.", "6. Wire rope, 5 mm is overloaded."]
  tab.click("Undo")
  expect has_strength_factor(tab, 3) and tab.is_disabled("Undo")
  type_strength_factor(tab, "25")
  tab.click(css(".totals"))
  expect has_strength_factor(tab, 3) and newest_toast(tab).contains("from 1 to 20")
  type_strength_factor(tab, "5")
  tab.press("escape")
  expect tab.count(css("#strength-factor")) == 0
  tab.click(css(".totals"))
  expect has_strength_factor(tab, 3)
}

test "all three margins are kept by a click or a tap outside" {
  set_time_limit(120s)
  tab = open_touch(1280, 800)
  type_strength_factor(tab, "4")
  tab.type(css("#anchor-factor"), "2")
  tab.type(css("#reserve"), "50")
  if each(true, false) { tab.tap(css("h1")) } else { tab.click(css("h1")) }

  expect tab.has_text(css(".overall"), "with 4× on strength and 2× on the anchor")
  expect flags(tab) == ["A break could leave gear on the seabed."]
  expect tab.has_text(
    css(".flags"),
    "below 4 joints. The worst is under row 1 (Foam sphere, 45 in), and needs 13 kg more.",
  )
}
