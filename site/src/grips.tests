import test_tabs { BrowserTab, css }
import ./driver { cell, open_plain, read_column }

with test_tabs

fn carry(tab: BrowserTab, from: Int, to: Int) {
  tab.point_at(cell(from, "grip"), 8.0, 8.0)
  tab.pointer_down()
  tab.point_at(cell(to, "grip"), 8.0, 4.0)
  tab.point_at(cell(to, "grip"), 8.0, 8.0)
}

test "a row lands where the line was shown" {
  tab = open_plain()
  carry(tab, 4, 5)
  expect tab.count(cell(5, "grip.below")) == 1
  tab.pointer_up()
  carry(tab, 3, 1)
  expect tab.count(cell(1, "grip.above")) == 1
  tab.pointer_up()
  expect read_column(tab, "weight") == ["20", "−400", "0.2/m", "0/m", "−60", "30", "800"]
}

test "Escape calls off a drag" {
  tab = open_plain()
  carry(tab, 1, 4)
  tab.press("escape")
  tab.pointer_up()
  expect tab.count(css(".lifted, .below")) == 0 and tab.is_disabled("Undo")
}
