import ./samples { rope, solid }
import ./stack { Stack }

fn stands_with(line: Part, anchor: Part) -> Bool {
  stack = Stack([solid(:float, -400), line, anchor])
  Survey(Mooring { name: "Test", water_depth: 500, stack }).can_stand()
}

test "thin margins leave the depths known, but any one real failure doesn't" {
  expect stands_with(rope(100, strength: 401), solid(:anchor, 401))
  expect not stands_with(rope(100, strength: 400), solid(:anchor, 900))
  expect not stands_with(rope(100), solid(:anchor, 400))
  expect not stands_with(rope(100, weight: 4), solid(:anchor, 900))
  expect not stands_with(rope(500), solid(:anchor, 900))
  expect not stands_with(rope(100), solid(:fitting, 1))
}
