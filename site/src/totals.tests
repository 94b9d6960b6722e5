import test_tabs { css }
import ./driver { open_plain }

with test_tabs

test "the totals are those of the table" {
  tab = open_plain()
  expect tab.texts(css(".totals dd")) == [
    "188.9 m",
    "311.2 m above the seabed",
    "21%",
    "5. Rope",
    "390.0 kg",
    "It weighs 800.0 kg in water",
    "2 of 5",
    "Above the release",
  ]
}
