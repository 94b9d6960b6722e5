import random
import ./catalog { Stock }
import ./quantities { Kilograms }
import ./safety { find_loadings, find_slack }
import ./samples { draw_heavy_rig, plain_stack, rope, solid }

fn plain_request() -> Request {
  Request { parts: plain_stack(), water_depth: 500, instrument: 2, line: 4 }
}

test "a rope is cut short by as much as it will stretch" {
  // It has to span 500 − 200 − 3.5 = 296.5 m, and stretches by 2.1%.
  expect plain_request().cut_for(200) == :length(290.4)
}

test "the weight of a longer line is allowed for in the stretch of the rope below it" {
  parts = [
    solid(:float, -1000),
    solid(:instrument, 0),
    rope(10, weight: 1, stretch: 0),
    rope(1000),
    solid(:anchor, 2000),
  ]

  // With 400 m of line, the rope carries 600 kg and stretches by 30 m.
  request = Request { parts, water_depth: 2000, instrument: 1, line: 2 }
  expect request.cut_for(568.5) == :length(400)
}

test "a depth that no cut reaches is refused, with the nearest that can be had" {
  expect plain_request().cut_for(499) == :too_deep(496.49)
  expect plain_request().cut_for(496.49) == :length(0.01)
  expect Request { ..plain_request(), water_depth: 20_000 }.cut_for(0) == :too_shallow(7744.5)
}

// Each meter of this line takes 3 kg off the rope, and so 1.26 m out of its stretch.
fn heavy_request() -> Request {
  parts = [
    solid(:float, -300),
    solid(:instrument, 0),
    rope(5, weight: 3, stretch: 0),
    rope(2000, strength: 950, stretch: 20),
    solid(:anchor, 900),
  ]

  Request { parts, water_depth: 2500, instrument: 1, line: 2 }
}

test "a depth is reached even if it takes a longer line to go deeper" {
  // With 50 m, the rope carries 150 kg and stretches by 63.16 m.
  :length(length) = heavy_request().cut_for(385.34) else panic("it's in reach")
  expect heavy_request().depth_with(length) == 385.34 and (length - 50).abs() < 0.05

  // At 100 m there's no stretch left to take out.
  expect heavy_request().cut_for(399) == :too_deep(398.5)
}

type Reachable = Meters where 0 <= it <= 496.49

test "any depth in reach is met to the centimeter" (desired: Reachable) {
  :length(length) = plain_request().cut_for(desired) else panic("it's in reach")
  expect (plain_request().depth_with(length) - desired).abs() <= 0.01
}

type Taut = Meters where 0.01 <= it <= 99.99
type Heavy = Kilograms where 0 <= it <= 3

test "a depth that some cut gives is met, however heavy the line" (length: Taut, weight: Heavy) {
  var request = heavy_request()
  request.parts[2].weight = weight
  desired = request.depth_with(length)
  reached = match request.cut_for(desired) {
    :length(found) => request.depth_with(found)
    :too_deep(limit) | :too_shallow(limit) => limit
  }

  expect (reached - desired).abs() <= 0.01
}

test "of three cuts that give a depth, the one at which the mooring stands is taken" {
  parts = List.filled(3, Stock.foam_sphere.part()) + [
    Stock.ctd.part(),
    Stock.heavy_chain.cut(330),
    Stock.polypropylene.cut(2000),
    Stock.three_wheels.part(),
  ]

  // About 46 m would break the rope, and about 447 m would leave it slack. With 319 m it carries
  // 304 kg and stretches by 128 m, so the CTD is 0.35 + 319 + 2,128 + 0.8 m above the seabed.
  request = Request { parts, water_depth: 3000, instrument: 3, line: 4 }
  :length(length) = request.cut_for(551.85) else panic("it's in reach")
  expect (length - 319).abs() < 0.05
}

test "a depth that only a slack cut gives is still cut" {
  parts = List.filled(2, Stock.foam_sphere.part()) + [
    Stock.ctd.part(),
    Stock.heavy_chain.cut(200),
    Stock.glass_four.part(),
    Stock.polypropylene.cut(2000),
    Stock.three_wheels.part(),
  ]

  // The chain goes slack at 279 m. The glass floats keep the rope taut until 308.33 m, when it
  // stretches by 1.69 m, and the CTD is 0.35 + 308.33 + 4 + 2,001.69 + 0.8 m above the seabed.
  request = Request { parts, water_depth: 3000, instrument: 2, line: 3 }
  :length(length) = request.cut_for(680) else panic("a cut gives that depth")
  expect request.depth_with(length) == 680 and length > 279
  expect request.cut_for(700) == :too_deep(684.83)
}

fn draw_request(edit rng: random.Rng) -> Request {
  parts = draw_heavy_rig(edit rng) + [solid(:anchor, 5000)]
  Request { parts, water_depth: 12_000, instrument: 1, line: 2 }
}

test "whatever a cut does to the mooring, a refusal's limit is no shallower than its depth" (
  seed: u64,
) {
  set_time_limit(120s)
  var rng = random.new(seed)
  for _ in 0..10 {
    request = draw_request(edit rng)
    :too_deep(limit) = request.cut_for(12_000) else panic("nothing reaches the seabed")
    expect request.cut_for(limit) is :length(_)

    // Each stretch is rounded, so some cut that's near the deepest may just pass it.
    for _ in 0..20 {
      length = Meters.units(1 + rng.below(min(3 * request.parts[2].length.units, 1_200_000)))
      expect request.depth_with(length) <= limit + 0.03
    }
  }
}

fn has_no_fault(request: Request, length: Length) -> Bool {
  parts = request.parts_with(length)
  not find_slack(parts).has(true) and find_loadings(parts, 1).all(it => it.grade != :failing)
}

test "the standing cuts end just where the page would flag slack or a break" (seed: u64) {
  var rng = random.new(seed)
  request = draw_request(edit rng)
  if not has_no_fault(request, request.parts[2].length) { return }
  (short, long) = request.standing_cuts()
  expect has_no_fault(request, short) and has_no_fault(request, long)
  expect short == shortest_cut or not has_no_fault(request, short - 0.01)
  expect long == max_length or not has_no_fault(request, long + 0.01)
}

type Centimeters = Int where 0 <= it <= 100_000

test "a line that only lifts gets the nearest cut, and is refused just past its true limit" (
  above_limit: Centimeters,
) {
  line = each(Stock.wire, Stock.nylon, Stock.polypropylene).part()
  parts = [Stock.foam_sphere.part(), Stock.ctd.part(), line, rope(900), Stock.three_wheels.part()]
  request = Request { parts, water_depth: 3000, instrument: 1, line: 2 }
  limit = request.depth_with(shortest_cut)
  expect request.cut_for(limit + 0.04) == :too_deep(limit)

  desired = limit - Meters.units(above_limit)
  :length(length) = request.cut_for(desired) else panic("it's in reach")
  for other in [max(length - 0.01, shortest_cut), length + 0.01] {
    expect (request.depth_with(length) - desired).abs()
      <= (request.depth_with(other) - desired).abs()
  }
}
