import ./samples { plain_stack, rope, solid }

test "a sound mooring has no flags" {
  expect not find_slack(plain_stack()).has(true)
  expect find_loadings(plain_stack(), 3).all(it => it.grade == :sound)
  expect find_hold(plain_stack(), 1.5) == Hold { weight: 800, pull: 390, grade: :sound }
}

test "a slack section is found even when a lower float makes the rest taut" {
  parts = [
    solid(:float, -20), solid(:instrument, 20), rope(50), solid(:float, -90), solid(:anchor, 500),
  ]
  expect find_slack(parts) == [false, true, true, false, false]
}

test "a part's load is taken at its worse end" {
  expect find_loadings(plain_stack(), 3).map(it => it.load) == [400, 400, 380, 420, 420, 420, 390]
}

test "a rope is overloaded by a weight that would hang from it" {
  parts = [
    solid(:instrument, 300),
    rope(5, strength: 200),
    solid(:float, -900),
    solid(:anchor, 2000),
  ]
  expect find_loadings(parts, 1)[1] == Loading { load: 300, grade: :failing }
}

test "an anchor that was typed as floating is loaded by its own lift too" {
  parts = [solid(:float, -100), solid(:anchor, -900, strength: 1000), solid(:anchor, 3000)]
  expect find_loadings(parts, 3)[1] == Loading { load: 1000, grade: :failing }
}

test "a load that just meets the margin passes, and one that equals the strength fails" {
  expect grade(900, 300, 3) == :sound
  expect grade(900, 300.00001, 3) == :under_margin
  expect grade(900, 900, 1) == :failing
}

test "anchors that are stacked at the foot hold together" {
  parts = [solid(:float, -400), solid(:anchor, 300), solid(:anchor, 250)]
  expect find_hold(parts, 1.5) == Hold { weight: 550, pull: 400, grade: :under_margin }
}

test "an anchor that isn't at the foot is only a weight" {
  parts = [solid(:float, -400), solid(:anchor, 900), rope(10)]
  expect find_hold(parts, 1.5) is none
  expect find_slack(parts) == [false, true, true]
}

test "an anchor that floats doesn't hold, even under a slack mooring" {
  expect find_hold([solid(:instrument, 50), solid(:anchor, -5)], 1)?.grade == :failing
}

expect find_hold([], 1.5) is none
expect least_sound(390.1, 1.5) == 586
expect least_sound(390, 1) == 391
