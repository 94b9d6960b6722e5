import ./samples { around_release, joined, mooring_of, rope, solid }
import ./stack { Stack }

fn stands_with(line: Part, anchor: Part) -> Bool {
  stack = Stack([solid(:float, -400), line, anchor])
  Survey(mooring_of(stack)).can_stand()
}

test "thin margins leave the depths known, but any one real failure doesn't" {
  expect stands_with(rope(100, strength: 401), solid(:anchor, 401))
  expect not stands_with(rope(100, strength: 400), solid(:anchor, 900))
  expect not stands_with(rope(100), solid(:anchor, 400))
  expect not stands_with(rope(100, weight: 4), solid(:anchor, 900))
  expect not stands_with(rope(500), solid(:anchor, 900))
  expect not stands_with(rope(100), solid(:fitting, 1))
}

test "a row's tension is above its hardware, and a break leaves all of that on the lower section" {
  survey = Survey(mooring_of(joined(around_release([], []))))
  expect survey.rows[..4].map(row => row.stance.below) == [400, 389, 535, 509]
  expect survey.pieces_under(1).map(piece => piece.stance.below) == [388, 386, 385]
  expect survey.pieces_under(4).is_empty() and survey.release_at() == 3
  expect survey.hold?.pull == 505 and survey.rows[0].stance.top == 394.4
  expect survey.rows.filter_map(row => row.if_broken)
    == [:rises(109), :rises(120), :stays_down(-26), :below_release]
}
