import test_tabs { css }
import ./driver {
  add_hook, add_part, choose_under, flags, newest_toast, open_joined, packed_fittings, read_column,
}

with test_tabs

test "a row's choice is duplicated with it, lapses with its set, and comes back with Undo" {
  set_time_limit(120s)
  tab = open_joined()
  add_hook(tab, "389")
  choose_under(tab, 2, "“Hook”")
  expect tab.texts(css(".flags .grave strong")) == ["Snap hook under row 2 would break."]
  expect flags(tab).size == 1
  expect packed_fittings(tab) == "6 Shackle, 3 Link, 1 Snap hook"
  tab.click("Parts")
  tab.click("Duplicate")
  expect packed_fittings(tab) == "6 Shackle, 3 Link, 2 Snap hook"
  before = tab.stored(:unsent, "mooring")
  tab.click("Hardware")
  tab.click("Delete Hook")
  expect newest_toast(tab).contains("2 joints changed.")
  expect packed_fittings(tab) == "10 Shackle, 5 Link"
  tab.click("Undo")
  expect packed_fittings(tab) == "6 Shackle, 3 Link, 2 Snap hook"
  expect tab.stored(:unsent, "mooring") == before
}

test "a choice moves with its row, and a new row gets Standard" {
  tab = open_joined()
  choose_under(tab, 2, "None")
  expect tab.texts(css(".under option"))
    == ["Standard (Plain)", "“Shackle, link, shackle”", "“Plain”", "None"]
  tab.click("Move down")
  expect read_column(tab, "tension") == ["400.0", "546.0", "535.0", "513.0", "seabed"]
  expect tab.texts(css(".under option:checked")) == ["None"]
  add_part(tab, "swivel")
  expect tab.texts(css(".under option:checked")) == ["Standard (Plain)"]
}

test "the last row can choose, but is told that nothing goes there" {
  tab = open_joined()
  choose_under(tab, 5, "“Shackle, link, shackle”")
  expect tab.is_visible("Nothing goes under this row.")
  expect packed_fittings(tab) == "8 Shackle, 4 Link"
}
