import ./samples { plain_stack, rope, solid }

fn plain_request() -> Request {
  Request { parts: plain_stack(), water_depth: 500, instrument: 2, line: 4 }
}

test "a rope is cut short by as much as it will stretch" {
  // It has to span 500 − 200 − 3.5 = 296.5 m, and stretches by 2.1%.
  expect plain_request().cut_for(200) == :length(290.4)
}

test "the weight of a longer line is allowed for in the stretch of the rope below it" {
  parts = [
    solid(:float, -1000),
    solid(:instrument, 0),
    rope(10, weight: 1, stretch: 0),
    rope(1000),
    solid(:anchor, 2000),
  ]

  // With 400 m of line, the rope carries 600 kg and stretches by 30 m.
  request = Request { parts, water_depth: 2000, instrument: 1, line: 2 }
  expect request.cut_for(568.5) == :length(400)
}

test "a depth that no cut reaches is refused, with the nearest that can be had" {
  expect plain_request().cut_for(499) == :too_deep(496.49)
  expect plain_request().cut_for(496.49) == :length(0.01)
  expect Request { ..plain_request(), water_depth: 20_000 }.cut_for(0) == :too_shallow(7744.5)
}

type Reachable = Meters where 0 <= it <= 496.49

test "any depth in reach is met to the centimeter" (desired: Reachable) {
  :length(length) = plain_request().cut_for(desired) else panic("it's in reach")
  expect (plain_request().depth_with(length) - desired).abs() <= 0.01
}
