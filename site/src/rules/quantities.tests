import ./figures { plain }
import ./parts { Part }

expect read_length(" 1,200.5 ") == 1200.5
expect read_length("1,5") == 1.5
expect read_length("+0,500") != 500
expect read_length("1.200") == 1.2
expect read_length("1.205") is none
expect read_length("12,001") is none
expect read_strength("1,234,567") == 1_234_567
expect read_strength("4.500") is none
expect read_weight("−420") == -420
expect read_weight("-0,004") == -0.004
expect read_weight("1,800") is none
expect read_weight("1,800.0") == 1800
expect read_weight("") is none
expect read_factor("2,5") == 2.5
expect read_factor("2,500") is none
expect read_reserve("1,000") == 1000
expect read_reserve("2,5") is none

test "a plus sign changes no figure" {
  text = each("", "0", "1", "12", "100") + each("", ",5", ",500", ".5", ",500.5")
  expect read_length("+{text}") == read_length(text)
  expect read_weight("+{text}") == read_weight(text)
  expect read_strength("+{text}") == read_strength(text)
  expect read_stretch("+{text}") == read_stretch(text)
}

test "every figure that a part can have reads back from its cell" (part: Part) {
  expect read_length(plain(part.length)) == part.length
  expect read_weight(plain(part.weight)) == part.weight
  expect read_strength("{part.strength}") == part.strength
  expect read_stretch(plain(part.stretch)) == part.stretch
}
