// Reads figures as people type and paste them, which includes the way that the page writes them.
import ./parts { Kilograms, Length, Meters, Percent, Strength, Stretch, Weight }
import ./safety { Factor, Ratio, Reserve }

// Whether its commas come where those that separate thousands do.
fn is_grouped(text: Str) -> Bool {
  groups = text.cut('.').0.replace("-", "").replace("+", "").split(',').list()
  groups.size > 1
    and 1 <= groups[0].size <= 3
    and not groups[0].starts_with("0")
    and groups[1..].all(group => group.size == 3)
}

// Any other comma is a decimal comma.
fn respell(typed: Str) -> Text {
  text = typed.trim().replace("−", "-")
  text.replace(",", if is_grouped(text) { "" } else { "." })
}

pub fn read_length(typed: Str) -> Length? { Length.of(try Meters.read(respell(typed))) }

pub fn read_strength(typed: Str) -> Strength? { Strength.of(try respell(typed).to_int()) }

pub fn read_stretch(typed: Str) -> Stretch? { Stretch.of(try Percent.read(respell(typed))) }

pub fn read_factor(typed: Str) -> Factor? { Factor.of(try Ratio.read(respell(typed))) }

pub fn read_reserve(typed: Str) -> Reserve? { Reserve.of(try respell(typed).to_int()) }

// A weight has three places, so "1,800" could be a chain's 1.8 kg or an anchor's 1800.
pub fn read_weight(typed: Str) -> Weight? {
  text = respell(typed)
  if typed.has(',') and not text.has('.') { return none }
  Weight.of(try Kilograms.read(text))
}

expect read_length(" 1,200.5 ") == 1200.5
expect read_length("1,5") == 1.5
expect read_length("+0,500") != 500
expect read_length("1.200") == 1.2
expect read_length("1.205") is none
expect read_length("12,001") is none
expect read_strength("1,234,567") == 1_234_567
expect read_strength("4.500") is none
expect read_weight("−420") == -420
expect read_weight("-0,004") == -0.004
expect read_weight("1,800") is none
expect read_weight("1,800.0") == 1800
expect read_weight("") is none
expect read_factor("2,5") == 2.5
expect read_factor("2,500") is none
expect read_reserve("1,000") == 1000
expect read_reserve("2,5") is none

test "a plus sign changes no figure" {
  text = each("", "0", "1", "12", "100") + each("", ",5", ",500", ".5", ",500.5")
  expect read_length("+{text}") == read_length(text)
  expect read_weight("+{text}") == read_weight(text)
  expect read_strength("+{text}") == read_strength(text)
  expect read_stretch("+{text}") == read_stretch(text)
}
