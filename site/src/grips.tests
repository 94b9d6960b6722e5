import test_tabs { css }
import ./driver { carry_row, cell, open_plain, read_column }

with test_tabs

test "a row lands where the line was shown" {
  tab = open_plain()
  carry_row(tab, 4, 5)
  expect tab.count(cell(5, "grip.below")) == 1
  tab.pointer_up()
  carry_row(tab, 3, 1)
  expect tab.count(cell(1, "grip.above")) == 1
  tab.pointer_up()
  expect read_column(tab, "weight") == ["20", "−400", "0.2/m", "0/m", "−60", "30", "800"]
}

test "Escape calls off a drag" {
  tab = open_plain()
  carry_row(tab, 1, 4)
  tab.press("escape")
  tab.pointer_up()
  expect tab.count(css(".lifted, .below")) == 0 and tab.is_disabled("Undo")
}
