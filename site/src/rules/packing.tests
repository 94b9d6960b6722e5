import ./samples { rope, solid }

test "identical parts are counted together, wherever they are in the stack" {
  float = solid(:float, -25)
  expect packing_list([float, rope(50), float, rope(50), float])
    == [Lot { part: float, count: 3 }, Lot { part: rope(50), count: 2 }]
}

test "parts that differ in any one way are listed apart" {
  ropes = [
    rope(50),
    rope(50.01),
    rope(50, weight: 0.001),
    rope(50, strength: 2001),
    rope(50, stretch: 10.1),
    Part { ..rope(50), name: "Spare" },
    Part { ..rope(50), kind: :chain },
  ]

  expect packing_list(ropes) == ropes.map(part => Lot { part, count: 1 })
}

expect packing_list([]).is_empty()

// Otherwise a sheet would change each time that it was read.
test "a name that's been tidied stays as it is" (part: Part) {
  expect part.tidied().tidied() == part.tidied()
}
