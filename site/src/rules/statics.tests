import ./samples { plain_stack, rope, solid }

expect tensions(plain_stack()) == [0, 400, 380, 360, 420, 420, 390, -410]
expect stand([], 100).is_empty()

test "a line's weight is exact, however light and short it is" {
  expect tensions([rope(0.01, weight: -0.001)]) == [0, 0.00001]
}

test "a rope stretches by its mean tension" {
  // 100 m × 10% × 390 kg ÷ 2,000 kg
  expect stretch(rope(100), 400, 380) == 1.95
}

test "stretch is rounded to the nearest centimeter" {
  expect stretch(rope(1), 99, 99) == 0
  expect stretch(rope(1), 100, 100) == 0.01
}

test "a slack rope doesn't shrink, and an overloaded one stops at its breaking stretch" {
  expect stretch(rope(100), -50, -70) == 0
  expect stretch(rope(100), 5000, 5000) == 10
}

test "depths are stacked up from the seabed, with the stretch" {
  stances = stand(plain_stack(), 500)
  expect stances.map(it => it.stretch) == [0, 1.95, 0, 0, 4.2, 0, 0]
  expect stances.map(it => it.top) == [188.85, 189.85, 291.8, 292.8, 293.8, 498, 499]
  expect stances[2].depth() == 292.3
}

test "the largest figures that can be typed don't overflow" {
  huge = rope(12_000, weight: -100_000, strength: 10_000_000, stretch: 500)
  stances = stand(List.filled(1000, huge) + [solid(:anchor, 100_000)], 12_000)
  expect stances[999].stretch == 60_000
}
