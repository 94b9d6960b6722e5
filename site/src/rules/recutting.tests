import random
import ./catalog { Stock }
import ./quantities { Kilograms, Length, Meters, Percent }
import ./samples {
  draw_heavy_rig, in_deepest_water, moored, mooring_of, rope, solid, two_instruments,
}
import ./spacing { recut_all }
import ./stack { Stack }

test "a depth that's out of reach cuts nothing" {
  var mooring = two_instruments()
  mooring.stack.set_desired(4, 2500)
  recut(edit mooring, 3)
  expect mooring.stack.parts() == two_instruments().stack.parts()
}

type Figure = Int where 1 <= it <= 2500
type Share = Int where 1 <= it <= 99
type Stretchy = Int where 1 <= it <= 40

// A heavy line over a long rope that stretches. A short cut may break the rope, and a long one
// leaves it slack, so several cuts may give the same depth.
data Rig {
  lift: Figure,
  grams_per_meter: Figure,
  line_stretch: Stretchy?,
  rope_length: Figure,
  rope_strength: Figure,
  rope_stretch: Stretchy,
  lift_used: Share,  // By the weight of the line, in percent.
}

fn Rig.mooring(self) -> Mooring {
  grams = 2 * @grams_per_meter
  centimeters = (@lift * 1000 * @lift_used / grams).clamp(1, 400_000)
  stack = Stack([
    solid(:float, Kilograms(-@lift)),
    solid(:instrument, 0),
    rope(
      Meters.units(centimeters),
      weight: Kilograms.units(grams),
      strength: 3000,
      stretch: Percent(@line_stretch else 0),
    ),
    rope(Meters(2 * @rope_length), strength: @rope_strength, stretch: Percent(@rope_stretch)),
    solid(:anchor, 3000),
  ])

  mooring_of(stack, water_depth: 12_000)
}

fn expect_standing_cut(rig: Rig) { expect_stands_again(rig.mooring()) }

// Asks for the depth that the second part has now, once the line under it has been cut short.
fn expect_stands_again(standing: Mooring) {
  var mooring = copy standing
  goal = Survey(mooring)
  if not goal.can_stand() { return }
  mooring.stack.set_desired(2, Length.of(goal.rows[1].stance.depth()))
  mooring.stack.set_part(3, Part { ..goal.rows[2].part, length: 1 })

  var one = copy mooring, all = copy mooring
  recut(edit one, 1)
  recut_all(edit all)
  for survey in [Survey(one), Survey(all)] {
    expect survey.can_stand() and survey.rows[1].miss() is none
  }
}

test "if a mooring can stand with its instrument at a depth, it's cut so that it does" (rig: Rig) {
  expect_standing_cut(rig)
}

test "a standing cut is found though the line's length makes almost no difference" {
  expect_standing_cut(Rig {
    lift: 314,
    grams_per_meter: 1829,
    line_stretch: 2,
    rope_length: 483,
    rope_strength: 353,
    rope_stretch: 10,
    lift_used: 22,
  })

  expect_standing_cut(Rig {
    lift: 382,
    grams_per_meter: 1201,
    line_stretch: 2,
    rope_length: 1357,
    rope_strength: 2213,
    rope_stretch: 34,
    lift_used: 58,
  })
}

// Generated figures favor the ends of their ranges, where a line is seldom heavy enough to matter.
test "a standing cut is found for each of a thousand moorings whose figures are spread evenly" {
  set_time_limit(120s)
  var rng = random.new(1)
  for _ in 0..1000 {
    expect_standing_cut(Rig {
      lift: 1 + rng.below(2500),
      grams_per_meter: 1 + rng.below(2500),
      line_stretch: Stretchy.of(rng.below(80)),
      rope_length: 1 + rng.below(2500),
      rope_strength: 1 + rng.below(2500),
      rope_stretch: 1 + rng.below(40),
      lift_used: 1 + rng.below(99),
    })
  }
}

test "a standing cut is found whichever of the parts below the line sets the limit" (seed: u64) {
  set_time_limit(120s)
  var rng = random.new(seed)
  for _ in 0..20 {
    expect_stands_again(in_deepest_water(draw_heavy_rig(edit rng) + [solid(:anchor, 5000)]))
  }
}

test "a cut spares a rope that's further down than the next part" {
  parts = List.filled(3, Stock.foam_sphere.part()) + [
    Stock.ctd.part(),
    Stock.heavy_chain.cut(330),
    Stock.trap.part(),
    Stock.polypropylene.cut(2000),
    Stock.three_wheels.part(),
  ]

  // 17.15 m gives this depth too, and breaks the rope.
  var mooring = moored(parts, water_depth: 3000)
  mooring.stack.choose_line(4, 5)
  mooring.stack.set_desired(4, 580)
  recut(edit mooring, 3)
  expect (mooring.stack.parts()[4].length - 376.42).abs() <= 0.05
  expect Survey(mooring).can_stand() and Survey(mooring).rows[3].miss() is none
}

fn over(lift: Kilograms, lines: [Part], anchors: [Part]) -> Mooring {
  in_deepest_water([solid(:float, -lift), solid(:instrument, 0)] + lines + anchors)
}

test "of the cuts that give a depth, one that neither lifts nor breaks an anchor is taken" {
  // The line makes so little difference that 49.98 m, which is too light, gives this depth too.
  lines = [rope(50.01, weight: 3, stretch: 0), rope(2000, strength: 1150, stretch: 20)]
  anchors: List<Part> =
    each([solid(:anchor, 150)], [solid(:anchor, 50), solid(:anchor, 900, strength: 100)])
  expect Survey(over(300, lines, anchors)).can_stand()
  expect_stands_again(over(300, lines, anchors))
}

test "a standing cut is found though rounding hides it from a search by halves" {
  lifting = over(
    626,
    [
      rope(70.7, weight: 4.604, strength: 3000, stretch: 27),
      rope(549, weight: -0.005, strength: 1065, stretch: 23),
      rope(1151, weight: 0.001, strength: 2346, stretch: 7),
    ],
    [solid(:anchor, 302.173)],
  )

  // This one's top is just at the surface, and a centimeter more would take it out of the water.
  surfacing = over(
    2348,
    [
      rope(440.84, weight: 4.474, strength: 3000, stretch: 38),
      rope(1264, weight: 0.003, strength: 1457, stretch: 37),
      rope(1995, weight: 0.027, strength: 1513, stretch: 7),
      rope(1077, weight: 0.011, strength: 2329, stretch: 28),
    ],
    [solid(:anchor, 900)],
  )

  mooring = each(lifting, Mooring { ..surfacing, water_depth: 5048.11 })
  expect Survey(mooring).can_stand()
  expect_stands_again(mooring)
}

// Leaves next to nothing to spare in the anchors' weight, one part's strength or the water's depth.
fn barely_standing(edit rng: random.Rng) -> Mooring {
  var parts = draw_heavy_rig(edit rng) + [solid(:anchor, 1), solid(:anchor, 5000)]
  survey = Survey(in_deepest_water(parts))
  match rng.below(3) {
    0 => parts[parts.size - 1].weight =
      Kilograms.units(survey.rows[parts.size - 1].stance.above.units / 100 + 1 + rng.below(100))
    1 => {
      row = survey.rows[3 + rng.below(parts.size - 3)]
      parts[row.at].strength = row.loading.load.to_int(:down) + 1
    }
    else => return moored(parts, water_depth: 12_000 - max(survey.rows[0].stance.top, 0))
  }

  in_deepest_water(parts)
}

test "a mooring that only just stands is cut so that it still does" (seed: u64) {
  set_time_limit(120s)
  var rng = random.new(seed)
  for _ in 0..20 { expect_stands_again(barely_standing(edit rng)) }
}
