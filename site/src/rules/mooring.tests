import ./samples { rope, solid }

fn two_instruments() -> Mooring {
  var stack = Stack([
    solid(:float, -1000),
    solid(:instrument, 0),
    rope(10, weight: 1, stretch: 0),
    solid(:instrument, 0),
    rope(10),
    solid(:anchor, 2000),
  ])
  stack.set_desired(2, 567.5)
  stack.set_desired(4, 968.5)
  Mooring { name: "Test", water_depth: 2000, stack }
}

fn depths(mooring: Mooring) -> (Meters, Meters) {
  stances = stand(mooring.stack.parts(), mooring.water_depth)
  (stances[1].depth(), stances[3].depth())
}

test "recutting every line settles, though each cut disturbs the other instrument" {
  var mooring = two_instruments()
  mooring.recut_all()
  expect depths(mooring) == (567.5, 968.5)
  expect mooring.stack.parts().map(part => part.length) == [1, 1, 400, 1, 1000, 1]
}

test "if two instruments choose the same line, the upper one gets its depth" {
  var mooring = two_instruments()
  mooring.stack.choose_line(2, 5)
  mooring.recut_all()
  expect depths(mooring) == (567.5, 578.5)
}

test "a depth that's out of reach cuts nothing" {
  var mooring = two_instruments()
  mooring.stack.set_desired(4, 2500)
  mooring.recut(3)
  expect mooring.stack.parts() == two_instruments().stack.parts()
}

test "a sheet reads back from its file" {
  expect json.try_decode<Mooring>(json.encode(two_instruments())) == two_instruments()
}
