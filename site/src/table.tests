test "every figure that a part can have reads back from its cell" (part: Part) {
  expect read_length(plain(part.length)) == part.length
  expect read_weight(plain(part.weight)) == part.weight
  expect read_strength("{part.strength}") == part.strength
  expect read_stretch(plain(part.stretch)) == part.stretch
}
