// Respells figures as people type and paste them, or as the page writes them, so they can be read.

// Whether its commas come where those that separate thousands do.
fn is_grouped(text: Str) -> Bool {
  groups = text.cut('.').0.replace("-", "").replace("+", "").split(',').list()
  groups.size > 1
    and 1 <= groups[0].size <= 3
    and not groups[0].starts_with("0")
    and groups[1..].all(group => group.size == 3)
}

// Any other comma is a decimal comma.
pub fn respell(typed: Str) -> Text {
  text = typed.trim().replace("−", "-")
  text.replace(",", if is_grouped(text) { "" } else { "." })
}
