import ./samples { plain_stack, rope, solid }

expect tensions(plain_stack()) == [0, 400, 380, 360, 420, 420, 390, -410]
expect stand([], 100).is_empty()

test "a line's weight is exact, however light and short it is" {
  expect tensions([rope(0.01, weight: -0.001)]) == [0, 0.00001]
}

test "a rope stretches by its mean tension" {
  // 100 m × 10% × 390 kg ÷ 2,000 kg
  expect stretch(rope(100), 400, 380) == 1.95
}

test "stretch is rounded to the nearest centimeter" {
  expect stretch(rope(1), 99, 99) == 0
  expect stretch(rope(1), 100, 100) == 0.01
}

test "a slack rope doesn't shrink, and an overloaded one stops at its breaking stretch" {
  expect stretch(rope(100), -50, -70) == 0
  expect stretch(rope(100), 5000, 5000) == 10
}

test "depths are stacked up from the seabed, with the stretch" {
  stances = stand(plain_stack(), 500)
  expect stances.map(it => it.stretch) == [0, 1.95, 0, 0, 4.2, 0, 0]
  expect stances.map(it => it.top) == [188.85, 189.85, 291.8, 292.8, 293.8, 498, 499]
  expect stances[2].depth() == 292.3
}

test "the largest figures that can be typed don't overflow" {
  huge = rope(12_000, weight: -100_000, strength: 10_000_000, stretch: 500)
  stances = stand(List.filled(1000, huge) + [solid(:anchor, 100_000)], 12_000)
  expect stances[999].stretch == 60_000
}

// This works from README.md's words, and calls nothing that the page does. It adds up the pull in
// hundredths of a gram, since floats would drift over many heavy parts.
test "tensions and depths agree with a plain calculation" (parts: List<Part>) {
  stances = stand(parts, 5000)
  var tally = 0, pull = 0.0, heights = List<F64>()
  for at, part in parts {
    (length, strength, above) = (F64(part.length), F64(part.strength), pull)
    tally -= part.weight.units * if part.kind is :rope | :chain { part.length.units } else { 100 }
    pull = F64(tally) / 100_000.0
    mean = (above.clamp(0.0, strength) + pull.clamp(0.0, strength)) / 2.0
    heights.push(length * (1.0 + F64(part.stretch) / 100.0 * mean / strength))
    expect stances[at].below.units == tally
  }

  // Each stretch, and then the middle, may be rounded by half a centimeter.
  var bottom = 5000.0, rounding = 0.0051
  for at, height in reverse heights {
    rounding += if parts[at].stretch > 0 { 0.0051 } else { 0.0 }
    expect (F64(stances[at].depth()) - (bottom - height / 2.0)).abs() < rounding
    bottom -= height
  }
}
