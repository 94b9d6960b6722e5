import test_tabs { BrowserTab, css, open_tab }
import ./driver {
  add_hook, fill_in, flags, newest_toast, open_deep_with_hardware, open_joined, open_stack,
  packed_fittings,
}
import ./rules/samples { around_release, ctd, joined }

with test_tabs

fn begin_edit(tab: BrowserTab, name: Str) {
  tab.click("Hardware")
  tab.click("Edit {name}")
}

test "editing a set changes every joint that has it, and recuts nothing" {
  set_time_limit(120s)
  var parts = around_release([], [])
  parts.insert(1, ctd())
  tab = open_stack(joined(parts))
  tab.click("Depths")
  fill_in(tab, "Desired depth of 2. CTD", "200")
  expect tab.texts(css(".cut")) == ["294.9 m"]
  begin_edit(tab, "Plain")
  fill_in(tab, "Length of piece 2", "0,3")
  expect newest_toast(tab).contains("Saved “Plain”. 5 joints changed.")
  tab.click("Depths")
  expect tab.texts(css(".cut, .now")) == ["294.9 m", "199.6 m"]
  expect flags(tab) == ["2. CTD is 0.4 m too shallow."]
  tab.click("Recut all")
  expect tab.texts(css(".cut, .now")) == ["294.5 m", "200.0 m"]
}

test "of a joint's two shackles, the flag says which is overloaded" {
  tab = open_deep_with_hardware()
  begin_edit(tab, "Shackle, link, shackle")
  fill_in(tab, "Breaking load of piece 3", "1400")
  expect flags(tab).count(title => title.contains("under row")) == 1
  expect tab.texts(css(".flag:has(.always) > :not(svg)")) == [
    "Shackle, 16 mm under row 13 is overloaded. Piece 3 of that joint carries 481.3 kg "
      + "and breaks at 1,400 kg. A margin of 3× needs 1,444 kg.",
    "Always flagged",
  ]
  expect tab.texts(css(".totals .figure"))[1] == "35%"
}

test "pieces are added, ordered and removed, all as one step for Undo" {
  tab = open_joined()
  begin_edit(tab, "Plain")
  tab.click("Add a piece")
  tab.type("Name of piece 4", "Swivel")
  tab.click("Move piece 4 up")
  tab.click("Move piece 1 down")
  tab.click("Remove piece 4")
  tab.click("Save the set")
  expect packed_fittings(tab) == "4 Link, 4 Shackle, 4 Swivel"
  tab.click("Undo")
  expect packed_fittings(tab) == "8 Shackle, 4 Link" and tab.is_disabled("Undo")
}

test "a new set, or a new name, changes no joint" {
  tab = open_joined()
  add_hook(tab, "389")
  expect newest_toast(tab).contains("Saved “Hook”. 0 joints changed.")
  begin_edit(tab, "Plain")
  fill_in(tab, "Set's name", "Usual")
  expect newest_toast(tab).contains("Saved “Usual”. 0 joints changed.")
  tab.reload()
  tab.click("Hardware")
  expect tab.texts(css("td .name")) == ["Shackle, link, shackle", "Usual", "Hook"]
}

test "a set that can't be made is refused with the reason, or isn't offered" {
  set_time_limit(120s)
  tab = open_joined()
  tab.click("Hardware")
  tab.click("Add a set")
  expect tab.is_disabled("Remove piece 1")
  for (field, typed, reason) in [
    ("Set's name", " ", "can't be blank"),
    ("Set's name", "Plain", "Another set is already called “Plain”."),
    ("Weight of piece 1", "−1", "weight must be from 0 to 100,000 kg"),
  ] {
    fill_in(tab, field, typed)
    expect tab.has_text(css("dialog .problem"), reason)
  }

  for _ in 1..6 { tab.click("Add a piece") }

  expect tab.is_disabled("Add a piece") and tab.is_enabled("Remove piece 6")
  tab.click("Cancel")
  expect tab.count(css("dialog")) == 0 and tab.is_disabled("Undo")
}

test "an edit that's under way doesn't undo what another tab does to that set" {
  set_time_limit(120s)
  (tab, other) = (open_joined(), open_tab("/"))
  begin_edit(tab, "Plain")
  if each(true, false) {
    begin_edit(other, "Plain")
    fill_in(other, "Weight of piece 1", "3")
  } else {
    other.click("Hardware")
    other.click("Delete Plain")
  }

  before = tab.stored(:unsent, "mooring")
  fill_in(tab, "Length of piece 2", "0.3")
  expect tab.has_text(css("dialog .problem"), "another tab")
    and tab.stored(:unsent, "mooring") == before
}

test "two tabs that each add a set at the same time keep both" {
  (tab, other) = (open_joined(), open_tab("/"))
  tab.click("Hardware")
  tab.click("Add a set")
  add_hook(other, "389")
  fill_in(tab, "Set's name", "Hook")
  expect tab.has_text(css("dialog .problem"), "Another set is already called")
  fill_in(tab, "Set's name", "Spare")
  expect tab.texts(css("td .name"))[2..] == ["Hook", "Spare"]
}
