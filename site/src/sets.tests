import test_tabs { css, open_tab }
import ./driver { cell, fill_in, flags, newest_toast, open_joined, packed_fittings, read_column }

with test_tabs

test "the standard set counts in the tensions, the totals and the packing list" {
  tab = open_joined()
  expect read_column(tab, "tension") == ["400.0", "389.0", "535.0", "509.0", "seabed"]
  expect tab.texts(css(".totals .figure")) == ["394.4 m", "9%", "505.0 kg", "2 of 3"]
  expect tab.texts(css(".totals .note"))[1] == "Shackle under row 3" and flags(tab).is_empty()
  expect packed_fittings(tab) == "8 Shackle, 4 Link" and tab.is_visible("0 of 17 parts packed")

  // Nothing goes between two anchors.
  tab.click("Parts")
  tab.click(cell(5, "name"))
  tab.click("Duplicate")
  expect flags(tab).is_empty() and packed_fittings(tab) == "8 Shackle, 4 Link"
}

test "the break check has one line for each joint, with its hardware on the lower section" {
  tab = open_joined()
  tab.click("Break check")
  expect tab.texts(css(".lift")) == ["109.0 kg", "120.0 kg", "−26.0 kg"]
  expect tab.texts(css(".verdict"))
    == ["Floats back", "Floats back", "Stays down", "Below the release"]
  tab.click("Margins")
  fill_in(tab, css("#reserve"), "125")
  expect tab.has_text(
    css(".flags"),
    "below 2 joints. The worst is under row 1 (Float), and needs 16 kg more.",
  )
}

test "the deep-water example has no hardware until it's given a standard, and is then recut" {
  set_time_limit(120s)
  tab = open_tab("/")
  expect packed_fittings(tab) == ""
    and tab.is_visible("0 of 16 parts packed")
    and flags(tab).is_empty()
  tab.click("Hardware")
  tab.type("Standard set", "“Shackle, link, shackle”")
  expect newest_toast(tab).contains("is the standard. 15 joints changed.")
  expect tab.texts(css("td .count")) == ["15"]
  expect packed_fittings(tab) == "30 Shackle, 16 mm, 15 Pear link"
  expect tab.is_visible("0 of 61 parts packed")
  expect tab.has_text(
    css(".flags"),
    "below 2 joints. The worst is under row 1 (Foam sphere, 45 in), and needs 10 kg more.",
  )
  tab.click("Depths")
  expect tab.texts(css(".now")) == ["147.8 m", "448.3 m", "949.0 m", "1,549.1 m"]
  expect flags(tab).count(title => title.ends_with("too shallow.")) == 4
  tab.click("Recut all")
  expect tab.texts(css(".cut")) == ["297.65 m", "493.1 m", "589.22 m", "822.01 m"]
}

test "deleting the standard leaves none, says so, and can be undone" {
  (tab, other) = (open_joined(), open_tab("/"))
  tab.click("Hardware")
  expect tab.texts(css("td .name")) == ["Shackle, link, shackle", "Plain"]
  expect tab.texts(css("td .count")) == ["0", "4"]
  expect tab.texts(css("td li"))[4] == "Link 0.2 m · 2 kg · breaks at 6,000 kg"
  tab.click("Delete Shackle, link, shackle")
  expect newest_toast(tab).contains("0 joints changed.")
  expect tab.texts(css("option:checked")) == ["“Plain”"]
  tab.click("Delete Plain")
  expect newest_toast(tab).contains("Deleted “Plain”. 4 joints changed.")
  expect tab.texts(css("option:checked")) == ["None"]
  expect tab.has_text(css(".sets"), "There are no sets.") and tab.texts(css("option")) == ["None"]
  expect packed_fittings(other) == ""
  tab.click("Undo")
  expect packed_fittings(other) == "8 Shackle, 4 Link"
  expect tab.texts(css("option:checked")) == ["“Plain”"]
  tab.type("Standard set", "None")
  expect newest_toast(tab).contains("There's no standard. 4 joints changed.")
}
