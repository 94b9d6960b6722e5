import test_tabs { css }
import ./driver { read_column, fill_in, flags, newest_toast, open_plain }

with test_tabs

test "the water's depth moves every part, and an impossible one is refused" {
  tab = open_plain()
  fill_in(tab, "Water depth", "600")
  expect read_column(tab, "depth")[2] == "392.3"
  fill_in(tab, "Water depth", "0")
  expect read_column(tab, "depth")[2] == "392.3"
  fill_in(tab, "Water depth", "300")
  expect flags(tab)[0] == "The mooring would go slack at the surface."
}

test "each margin governs its own check" {
  tab = open_plain()
  tab.click("Margins")
  fill_in(tab, css("#strength-factor"), "5")
  expect flags(tab) == ["5. Rope is overloaded.", "A break could leave gear on the seabed."]
  fill_in(tab, css("#anchor-factor"), "2.1")
  expect flags(tab)[1] == "The anchor is too light for its margin."
  fill_in(tab, css("#reserve"), "31")
  expect tab.has_text(css(".flags"), "below 4 joints")
}

test "the mooring's name is kept" {
  tab = open_plain()
  fill_in(tab, "Mooring's name", "Ridge R7")
  tab.reload()
  expect tab.value("Mooring's name") == "Ridge R7"
}

test "a margin's commas are read as the table's are, and a refusal gives its range" {
  set_time_limit(120s)
  (field, typed, kept, refused, range) = each(
    ("#strength-factor", "2,5", "2.5", "25", "from 1 to 20"),
    ("#anchor-factor", "1,2", "1.2", "0,9", "from 1 to 20"),
    ("#reserve", "1,000", "1000", "2,5", "from 0 to 100,000 kg"),
  )
  tab = open_plain()
  tab.click("Margins")
  fill_in(tab, css(field), typed)
  expect tab.value(css(field)) == kept
  before = tab.stored(:unsent, "mooring")
  fill_in(tab, css(field), refused)
  expect newest_toast(tab).contains(range)
  expect tab.value(css(field)) == kept and tab.stored(:unsent, "mooring") == before
}
