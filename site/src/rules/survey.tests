import ./quantities { Kilograms }
import ./samples { add_set, around_release, fitting, joined, mooring_of, rope, solid }
import ./stack { Stack }

fn stands_with(line: Part, anchor: Part) -> Bool {
  stack = Stack([solid(:float, -400), line, anchor])
  Survey(mooring_of(stack)).can_stand()
}

test "thin margins leave the depths known, but any one real failure doesn't" {
  expect stands_with(rope(100, strength: 401), solid(:anchor, 401))
  expect not stands_with(rope(100, strength: 400), solid(:anchor, 900))
  expect not stands_with(rope(100), solid(:anchor, 400))
  expect not stands_with(rope(100, weight: 4), solid(:anchor, 900))
  expect not stands_with(rope(500), solid(:anchor, 900))
  expect not stands_with(rope(100), solid(:fitting, 1))
}

test "a row's tension is above its hardware, and a break leaves all of that on the lower section" {
  survey = Survey(mooring_of(joined(around_release([], []))))
  expect survey.rows[..4].map(row => row.stance.below) == [400, 389, 535, 509]
  expect survey.pieces_under(1).map(piece => piece.stance.below) == [388, 386, 385]
  expect survey.pieces_under(4).is_empty() and survey.release_at() == 3
  expect survey.hold?.pull == 505 and survey.rows[0].stance.top == 394.4
  expect survey.rows.filter_map(row => row.if_broken)
    == [:rises(109), :rises(120), :stays_down(-26), :below_release]
}

test "a joint's trouble is the worst that any of its pieces has" {
  // The hook carries the float's 10 kg, and a sinker of 10 kg leaves nothing to hold itself up.
  (strength, weight, expected) =
    each((30, 1, ""), (29, 1, "overloaded"), (29, 10, "slack"), (10, 10, "would break"))
  var stack = Stack([solid(:float, -10), solid(:anchor, 900)])
  set = add_set(edit stack, "Hook", [
    fitting("Hook", 0.1, 0, strength: strength),
    fitting("Sinker", 0.1, Kilograms(weight)),
  ])
  stack.set_standard(set)
  expect (worst_trouble(Survey(mooring_of(stack)).pieces_under(0))?.label else "") == expected
}
