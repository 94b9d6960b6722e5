// What the page tests share.
import json
import test_tabs { BrowserTab, css, open_tab }
import ./rules/mooring { Mooring }
import ./rules/parts { Part }
import ./rules/samples { plain_stack }
import ./rules/stack { Stack }

// Opens the page on these parts, in 500 m of water.
pub fn open_with(parts: [Part]) -> BrowserTab {
  tab = open_tab("/")
  tab.store(:unsent, "mooring", json.encode(Mooring {
    name: "Test",
    water_depth: 500,
    stack: Stack(parts),
  }))

  tab.reload()
  tab
}

pub fn open_plain() -> BrowserTab { open_with(plain_stack()) }

// Rows are numbered from 1, as they are on the page.
pub fn cell(number: Int, field: Str) -> Text {
  css(".parts tr[aria-rowindex='{number + 1}'] .{field}")
}

pub fn read_column(tab: BrowserTab, field: Str) -> List<Text> { tab.texts(css(".parts .{field}")) }

pub fn enter(tab: BrowserTab, number: Int, field: Str, text: Str) {
  tab.double_click(cell(number, field))
  fill_in(tab, css(".parts td input"), text)
}

pub fn fill_in(tab: BrowserTab, target: Str, text: Str) {
  tab.type(target, text)
  tab.press("enter")
}

pub fn flags(tab: BrowserTab) -> List<Text> { tab.texts(css(".flags strong")) }
