import ./samples { plain_stack, rope, solid }

test "each break leaves the lift of the parts from there down to the release" {
  expect outcomes(plain_stack(), 25) == [
    :stays_down(-10), :marginal(10), :rises(30), :stays_down(-30), :stays_down(-30), :below_release,
  ]
}

test "a section that's exactly neutral stays down, even with no reserve" {
  parts = [rope(5), solid(:float, -30), solid(:release, 30)]
  expect outcomes(parts, 0)[0] == :stays_down(0)
}

test "a section with exactly the reserve rises" {
  expect outcomes(plain_stack(), 30)[2] == :rises(30)
}

test "of two releases, the lower one opens, so both have to be lifted" {
  parts = [
    rope(5), solid(:float, -50), solid(:release, 30), solid(:release, 30), solid(:anchor, 99),
  ]
  expect outcomes(parts, 0)[0] == :stays_down(-10)
}

expect outcomes([solid(:float, -90), solid(:anchor, 500)], 0) == [:no_release]
expect outcomes([solid(:release, 30)], 0).is_empty()
expect outcomes([], 0).is_empty()

expect lift_lacking(15.7, 25) == 10
expect lift_lacking(-0.00001, 0) == 1
expect lift_lacking(0, 0) == 1
