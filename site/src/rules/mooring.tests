import random
import ./catalog { Stock }
import ./quantities { Kilograms, Meters, Percent }
import ./samples { add_set, draw_heavy_rig, fitting, moored, mooring_of, rope, solid }
import ./survey { Survey }

fn two_instruments() -> Mooring {
  var stack = Stack([
    solid(:float, -1000),
    solid(:instrument, 0),
    rope(10, weight: 1, stretch: 0),
    solid(:instrument, 0),
    rope(10),
    solid(:anchor, 2000),
  ])
  stack.set_desired(2, 567.5)
  stack.set_desired(4, 968.5)
  mooring_of(stack, water_depth: 2000)
}

fn depths(mooring: Mooring) -> (Meters, Meters) {
  stances = stand(mooring.stack.parts(), mooring.water_depth)
  (stances[1].depth(), stances[3].depth())
}

test "recutting every line meets both depths, though each cut disturbs the other instrument" {
  var mooring = two_instruments()
  mooring.recut_all()
  expect depths(mooring) == (567.5, 968.5)
  expect mooring.stack.parts().map(part => part.length) == [1, 1, 400, 1, 1000, 1]
}

test "an instrument of an odd length is placed to the centimeter" {
  var mooring = two_instruments()
  mooring.stack.set_part(4, Part { ..solid(:instrument, 0), length: 0.75 })
  mooring.recut_all()
  expect depths(mooring) == (567.5, 968.5)
}

test "if two instruments choose the same line, the upper one gets its depth" {
  var mooring = two_instruments()
  mooring.stack.choose_line(2, 5)
  mooring.recut_all()
  expect depths(mooring) == (567.5, 578.5)
}

test "the lower one gets a shared line if the upper one's depth is out of reach" {
  var mooring = two_instruments()
  mooring.stack.choose_line(2, 5)
  mooring.stack.set_desired(2, 2500)
  mooring.recut_all()
  expect depths(mooring) == (957.5, 968.5)
}

test "an instrument gets its depth though the one below it can't" {
  var mooring = two_instruments()
  mooring.stack.set_desired(4, 2500)
  mooring.recut_all()
  expect depths(mooring).0 == 567.5 and mooring.stack.parts()[4].length == 10
}

test "two instruments whose lines both move them don't wear those lines away" {
  var stack = Stack([
    solid(:float, -400),
    solid(:instrument, 0),
    rope(50),
    solid(:instrument, 0),
    rope(100),
    rope(200),
    solid(:anchor, 900),
  ])
  stack.set_desired(2, 87.5)
  stack.set_desired(4, 150)
  stack.choose_line(2, 6)
  var mooring = mooring_of(stack)
  mooring.recut_all()

  // The ropes have to span 500 − 87.5 − 2.5 = 410 m, and each stretches by 2%.
  expect mooring.stack.parts().map(part => part.length) == [1, 1, 50, 1, 100, 251.96, 1]
}

type Line = wire | polyester | nylon | polypropylene | light_chain | heavy_chain
type Span = Int where 1 <= it <= 2500

// An instrument and the line under it, with the length that it has and the length that it needs.
data Section { line: Line, has: Span, needs: Span, has_depth: Bool, choice: u8 }
type Sections = List<Section> where 1 <= it.size <= 5

fn strung(sections: [Section], length_of: fn(Section) -> Span) -> Mooring {
  var parts: List<Part> = [Stock.foam_sphere.part(), Stock.foam_sphere.part()]
  for section in sections {
    stock = Stock.from_name(section.line.name) else panic("the catalog has each line")
    parts += [Stock.ctd.part(), stock.cut(Meters(length_of(section)))]
  }

  moored(parts + [solid(:anchor, 2000)], water_depth: 12_000)
}

// The desired depths are those that the needed lengths give, so they can all be met.
fn misses_after_recut(sections: [Section]) -> List<Meters> {
  goal = Survey(strung(sections, it => it.needs))
  var mooring = strung(sections, it => if it.has_depth { it.has } else { it.needs })
  for number, section in sections {
    (instrument, line) = (goal.rows[2 + 2 * number], goal.rows[3 + 2 * number])
    if section.has_depth {
      mooring.stack.set_desired(instrument.id, Length.of(instrument.stance.depth()))
    }

    mooring.stack.choose_line(instrument.id, line.id)
  }

  mooring.recut_all()
  Survey(mooring).rows.filter_map(row => row.miss())
}

test "where each instrument has its own line, Recut all meets depths that can be met" (
  sections: Sections,
) {
  if Survey(strung(sections, it => it.needs)).can_stand() {
    expect misses_after_recut(sections) == []
  }
}

test "a long chain that's far off doesn't stop its own cut from being found" {
  expect misses_after_recut([
    Section { line: :light_chain, has: 240, needs: 1, has_depth: true, choice: 0 },
    Section { line: :wire, has: 1, needs: 275, has_depth: true, choice: 0 },
  ]) == []
}

test "the rounding of many cuts doesn't add up" {
  section = Section { line: :nylon, has: 1, needs: 37, has_depth: true, choice: 0 }
  var mooring = strung(List.filled(150, section), it => it.has)
  for number in 0..150 {
    mooring.stack.set_desired(3 + 2 * number, Length.of(Meters.units(10_000 + 3701 * number)))
  }

  mooring.recut_all()
  expect Survey(mooring).rows.filter_map(row => row.miss()) == []
}

fn with_any_choices(sections: [Section]) -> Mooring {
  var mooring = strung(sections, it => it.has)
  for number, section in sections {
    id = mooring.stack.rows[2 + 2 * number].id
    if section.has_depth {
      mooring.stack.set_desired(id, Length.of(Meters(12_000 - section.needs * (5 - number))))
    }

    mooring.stack.choose_line(id, id + 1 + 2 * (Int(section.choice) % 3))
  }

  mooring
}

test "whatever the depths and the chosen lines, a second Recut all cuts nothing" (
  sections: Sections,
) {
  var mooring = with_any_choices(sections)
  mooring.recut_all()
  once = copy mooring
  mooring.recut_all()
  expect mooring == once
}

test "no line is cut against a higher instrument whose depth is out of reach" {
  before = with_any_choices([
    Section { line: :wire, has: 1, needs: 2, has_depth: true, choice: 1 },
    Section { line: :wire, has: 1, needs: 2, has_depth: true, choice: 2 },
    Section { line: :heavy_chain, has: 1, needs: 1, has_depth: false, choice: 0 },
    Section { line: :polypropylene, has: 4, needs: 1, has_depth: false, choice: 0 },
  ])
  var mooring = copy before
  mooring.recut_all()
  expect mooring == before
}

test "Recut all only cuts a line if that puts an instrument at its depth" (sections: Sections) {
  before = with_any_choices(sections)
  var mooring = copy before
  mooring.recut_all()
  rows = Survey(mooring).rows
  for line in rows {
    if line.part == before.stack.rows[line.at].part { continue }
    expect rows.any(
      row => row.desired is not none
        and row.miss() is none
        and mooring.stack.line_for(row.at) == line.at
    )
  }
}

test "a cut that just misses a depth doesn't leave a lower instrument off its own" {
  before = with_any_choices([
    Section { line: :polypropylene, has: 1, needs: 1, has_depth: false, choice: 0 },
    Section { line: :polypropylene, has: 1, needs: 1, has_depth: true, choice: 0 },
    Section { line: :light_chain, has: 1, needs: 1, has_depth: true, choice: 0 },
    Section { line: :light_chain, has: 1, needs: 1, has_depth: false, choice: 0 },
  ])
  var mooring = copy before
  mooring.recut_all()
  expect mooring == before
}

test "a depth that's out of reach cuts nothing" {
  var mooring = two_instruments()
  mooring.stack.set_desired(4, 2500)
  mooring.recut(3)
  expect mooring.stack.parts() == two_instruments().stack.parts()
}

// Five CTDs in 12,000 m of water, each over 100 m of wire. A depth of 0 stands for none.
fn asked_for(depths: [Length]) -> Mooring {
  section = Section { line: :wire, has: 100, needs: 100, has_depth: false, choice: 0 }
  var mooring = strung(List.filled(5, section), it => it.has)
  for number, depth in depths {
    if depth > 0 { mooring.stack.set_desired(3 + 2 * number, depth) }
  }

  mooring
}

expect asked_for([100, 100.01, 300]).first_out_of_order() is none
expect asked_for([100, 100]).first_out_of_order() == (2, 4)
expect asked_for([100, 300, 50, 400, 20]).first_out_of_order() == (4, 6)
expect asked_for([100, 12_000, 300]).first_out_of_order() is none
expect asked_for([100, 11_999.99, 300]).first_out_of_order() == (4, 6)
expect asked_for([300, 12_000, 0, 100]).first_out_of_order() == (2, 8)

test "one instrument is recut though its depth is out of order, but all of them aren't" {
  var mooring = asked_for([9000, 8000])
  mooring.recut_all()
  expect mooring == asked_for([9000, 8000])
  mooring.recut(4)
  expect Survey(mooring).rows[4].miss() is none
}

test "a sheet reads back from its file" {
  expect json.try_decode<Mooring>(json.encode(two_instruments())) == two_instruments()
}

test "a sheet's file has the names and the order that earlier ones have" {
  text = `{"name":"Test","water_depth":500.00,"stack":{"entries":[{"id":1,"part":{"kind":"rope",`
    + `"name":"Rope","length":5.00,"weight":0.000,"strength":2000,"stretch":10.0},"desired":9.00,`
    + `"line_id":1,"under":"bare"}],"hardware":{"sets":[],"next_id":2},"next_id":2},`
    + `"margins":{"strength":3.0,"anchor":1.5,"reserve":25},"packed":[],"accepted":[]}`
  read = read_mooring(text) else panic("it reads")
  expect read.stack.parts() == [rope(5)] and json.encode(read) == text
}

type Share = Int where 1 <= it <= 99
type Stretchy = Int where 1 <= it <= 40

// A heavy line over a long rope that stretches. A short cut may break the rope, and a long one
// leaves it slack, so several cuts may give the same depth.
data Rig {
  lift: Span,
  grams_per_meter: Span,
  line_stretch: Stretchy?,
  rope_length: Span,
  rope_strength: Span,
  rope_stretch: Stretchy,
  lift_used: Share,  // By the weight of the line, in percent.
}

fn Rig.mooring(self) -> Mooring {
  grams = 2 * @grams_per_meter
  centimeters = (@lift * 1000 * @lift_used / grams).clamp(1, 400_000)
  stack = Stack([
    solid(:float, Kilograms(-@lift)),
    solid(:instrument, 0),
    rope(
      Meters.units(centimeters),
      weight: Kilograms.units(grams),
      strength: 3000,
      stretch: Percent(@line_stretch else 0),
    ),
    rope(Meters(2 * @rope_length), strength: @rope_strength, stretch: Percent(@rope_stretch)),
    solid(:anchor, 3000),
  ])

  mooring_of(stack, water_depth: 12_000)
}

fn expect_standing_cut(rig: Rig) { expect_stands_again(rig.mooring()) }

// Asks for the depth that the second part has now, once the line under it has been cut short.
fn expect_stands_again(standing: Mooring) {
  var mooring = copy standing
  goal = Survey(mooring)
  if not goal.can_stand() { return }
  mooring.stack.set_desired(2, Length.of(goal.rows[1].stance.depth()))
  mooring.stack.set_part(3, Part { ..goal.rows[2].part, length: 1 })

  var one = copy mooring, all = copy mooring
  one.recut(1)
  all.recut_all()
  for survey in [Survey(one), Survey(all)] {
    expect survey.can_stand() and survey.rows[1].miss() is none
  }
}

test "if a mooring can stand with its instrument at a depth, it's cut so that it does" (rig: Rig) {
  expect_standing_cut(rig)
}

test "a standing cut is found though the line's length makes almost no difference" {
  expect_standing_cut(Rig {
    lift: 314,
    grams_per_meter: 1829,
    line_stretch: 2,
    rope_length: 483,
    rope_strength: 353,
    rope_stretch: 10,
    lift_used: 22,
  })

  expect_standing_cut(Rig {
    lift: 382,
    grams_per_meter: 1201,
    line_stretch: 2,
    rope_length: 1357,
    rope_strength: 2213,
    rope_stretch: 34,
    lift_used: 58,
  })
}

// Generated figures favor the ends of their ranges, where a line is seldom heavy enough to matter.
test "so is any of a thousand moorings whose figures are spread evenly" {
  set_time_limit(120s)
  var rng = random.new(1)
  for _ in 0..1000 {
    expect_standing_cut(Rig {
      lift: 1 + rng.below(2500),
      grams_per_meter: 1 + rng.below(2500),
      line_stretch: Stretchy.of(rng.below(80)),
      rope_length: 1 + rng.below(2500),
      rope_strength: 1 + rng.below(2500),
      rope_stretch: 1 + rng.below(40),
      lift_used: 1 + rng.below(99),
    })
  }
}

fn in_deepest_water(parts: [Part]) -> Mooring { moored(parts, water_depth: 12_000) }

test "so is one with several parts below its line, whichever of them sets the limit" (seed: u64) {
  set_time_limit(120s)
  var rng = random.new(seed)
  for _ in 0..20 {
    expect_stands_again(in_deepest_water(draw_heavy_rig(edit rng) + [solid(:anchor, 5000)]))
  }
}

test "a cut spares a rope that's further down than the next part" {
  parts = List.filled(3, Stock.foam_sphere.part()) + [
    Stock.ctd.part(),
    Stock.heavy_chain.cut(330),
    Stock.trap.part(),
    Stock.polypropylene.cut(2000),
    Stock.three_wheels.part(),
  ]

  // 17.15 m gives this depth too, and breaks the rope.
  var mooring = moored(parts, water_depth: 3000)
  mooring.stack.choose_line(4, 5)
  mooring.stack.set_desired(4, 580)
  mooring.recut(3)
  expect (mooring.stack.parts()[4].length - 376.42).abs() <= 0.05
  expect Survey(mooring).can_stand() and Survey(mooring).rows[3].miss() is none
}

fn over(lift: Kilograms, lines: [Part], anchors: [Part]) -> Mooring {
  in_deepest_water([solid(:float, -lift), solid(:instrument, 0)] + lines + anchors)
}

test "of the cuts that give a depth, one that neither lifts nor breaks an anchor is taken" {
  // The line makes so little difference that 49.98 m, which is too light, gives this depth too.
  lines = [rope(50.01, weight: 3, stretch: 0), rope(2000, strength: 1150, stretch: 20)]
  anchors: List<Part> =
    each([solid(:anchor, 150)], [solid(:anchor, 50), solid(:anchor, 900, strength: 100)])
  expect Survey(over(300, lines, anchors)).can_stand()
  expect_stands_again(over(300, lines, anchors))
}

test "so is one that rounding hides from a search by halves" {
  lifting = over(
    626,
    [
      rope(70.7, weight: 4.604, strength: 3000, stretch: 27),
      rope(549, weight: -0.005, strength: 1065, stretch: 23),
      rope(1151, weight: 0.001, strength: 2346, stretch: 7),
    ],
    [solid(:anchor, 302.173)],
  )

  // This one's top is just at the surface, and a centimeter more would take it out of the water.
  surfacing = over(
    2348,
    [
      rope(440.84, weight: 4.474, strength: 3000, stretch: 38),
      rope(1264, weight: 0.003, strength: 1457, stretch: 37),
      rope(1995, weight: 0.027, strength: 1513, stretch: 7),
      rope(1077, weight: 0.011, strength: 2329, stretch: 28),
    ],
    [solid(:anchor, 900)],
  )

  mooring = each(lifting, Mooring { ..surfacing, water_depth: 5048.11 })
  expect Survey(mooring).can_stand()
  expect_stands_again(mooring)
}

// Leaves next to nothing to spare in the anchors' weight, one part's strength or the water's depth.
fn barely_standing(edit rng: random.Rng) -> Mooring {
  var parts = draw_heavy_rig(edit rng) + [solid(:anchor, 1), solid(:anchor, 5000)]
  survey = Survey(in_deepest_water(parts))
  match rng.below(3) {
    0 => parts[parts.size - 1].weight =
      Kilograms.units(survey.rows[parts.size - 1].stance.above.units / 100 + 1 + rng.below(100))
    1 => {
      row = survey.rows[3 + rng.below(parts.size - 3)]
      parts[row.at].strength = row.loading.load.to_int(:down) + 1
    }
    else => return moored(parts, water_depth: 12_000 - max(survey.rows[0].stance.top, 0))
  }

  in_deepest_water(parts)
}

test "a mooring that only just stands is cut so that it still does" (seed: u64) {
  set_time_limit(120s)
  var rng = random.new(seed)
  for _ in 0..20 { expect_stands_again(barely_standing(edit rng)) }
}

// Asks for the depths that two instruments have now, once the lines under them have been cut short.
fn expect_both_stand_again(parts: [Part], lower: Size) {
  var mooring = in_deepest_water(parts)
  goal = Survey(mooring)
  if not goal.can_stand() { return }
  for at in [1, lower] {
    mooring.stack.set_desired(goal.rows[at].id, Length.of(goal.rows[at].stance.depth()))
    mooring.stack.set_part(goal.rows[at + 1].id, Part { ..parts[at + 1], length: 1 })
  }

  mooring.recut_all()
  expect Survey(mooring).can_stand() and Survey(mooring).rows.all(row => row.miss() is none)
}

fn expect_drawn_pairs_stand(seed: u64) {
  var rng = random.new(seed)
  for _ in 0..20 {
    upper = draw_heavy_rig(edit rng)

    // The lower instrument takes most of the lift that's left, so its line is nearly slack.
    left = -upper.sum(part => part.wet_weight()).to_int(:down)
    foot = [
      solid(:instrument, Kilograms(max(left - 40 - rng.below(100), 0))),
      rope(Meters(1 + rng.below(500)), weight: 0.07),
      solid(:anchor, Kilograms(50 + rng.below(200))),
    ]

    expect_both_stand_again(upper + foot, upper.size)
  }
}

test "Recut all leaves a mooring standing if it can, with a heavy line between two instruments" (
  seed: u64,
) {
  set_time_limit(120s)
  expect_drawn_pairs_stand(seed)
}

test "so it does where that takes a second redraft" {
  expect_drawn_pairs_stand(7_191_272_363_015_260_511)
}

test "Recut all spares a joint that's below the next instrument" {
  // 339.85 m of the heavy line gives these depths too, and leaves the last rope slack.
  parts = [
    solid(:float, -1525),
    solid(:instrument, 0),
    rope(332.82, weight: 3.803, strength: 3000, stretch: 0),
    rope(1049, weight: 0.008, strength: 1414, stretch: 6),
    rope(345, weight: -0.004, strength: 945, stretch: 37),
    rope(872, weight: 0.015, strength: 937, stretch: 9),
    solid(:instrument, 165, strength: 996),
    solid(:instrument, 30),
    rope(348, weight: 0.07),
    solid(:anchor, 5000),
  ]

  expect Survey(in_deepest_water(parts)).can_stand()
  expect_both_stand_again(parts, 7)
}

test "a depth at or under the seabed doesn't keep Recut all from those that can be met" (
  sections: Sections,
  mistyped: u8,
  excess: Span?,
) {
  chosen = Int(mistyped) % sections.size
  goal = Survey(Mooring { ..strung(sections, it => it.needs), water_depth: 9000 })
  if not goal.can_stand() { return }
  var mooring = Mooring { ..strung(sections, it => it.has), water_depth: 9000 }
  for number in 0..sections.size {
    (instrument, line) = (goal.rows[2 + 2 * number], goal.rows[3 + 2 * number])
    desired = if number == chosen {
      Meters(9000 + (excess else 0))
    } else {
      instrument.stance.depth()
    }

    mooring.stack.set_desired(instrument.id, Length.of(desired))
    mooring.stack.choose_line(instrument.id, line.id)
    if number == chosen { mooring.stack.set_part(line.id, line.part) }
  }

  mooring.recut_all()
  expect Survey(mooring).rows.filter(row => row.miss() is not none).map(row => row.at)
    == [2 + 2 * chosen]
}

test "a piece's name is tidied as a sheet is read, and is then packed with a row that reads the same" {
  var stack = Stack([fitting("Pear link", 0.1, 1), rope(1)])
  id = add_set(edit stack, "Link", [fitting(" Pear\u{a0}link", 0.1, 1)])
  stack.set_standard(id)
  read = read_mooring(json.encode(mooring_of(stack))) else panic("it reads")
  expect packing_list(read.stack.all_parts()).map(lot => (lot.part.name, lot.count))
    == [("Rope", 1), ("Pear link", 2)]
}
