import random
import ./catalog { Stock }
import ./depth_order { first_out_of_order }
import ./quantities { Kilograms }
import ./recutting { recut }
import ./samples {
  draw_heavy_rig, in_deepest_water, moored, mooring_of, rope, solid, two_instruments,
}
import ./statics { stand }

fn depths(mooring: Mooring) -> (Meters, Meters) {
  stances = stand(mooring.stack.parts(), mooring.water_depth)
  (stances[1].depth(), stances[3].depth())
}

test "recutting every line meets both depths, though each cut disturbs the other instrument" {
  var mooring = two_instruments()
  recut_all(edit mooring)
  expect depths(mooring) == (567.5, 968.5)
  expect mooring.stack.parts().map(part => part.length) == [1, 1, 400, 1, 1000, 1]
}

test "an instrument of an odd length is placed to the centimeter" {
  var mooring = two_instruments()
  mooring.stack.set_part(4, Part { ..solid(:instrument, 0), length: 0.75 })
  recut_all(edit mooring)
  expect depths(mooring) == (567.5, 968.5)
}

test "if two instruments choose the same line, the upper one gets its depth" {
  var mooring = two_instruments()
  mooring.stack.choose_line(2, 5)
  recut_all(edit mooring)
  expect depths(mooring) == (567.5, 578.5)
}

test "the lower one gets a shared line if the upper one's depth is out of reach" {
  var mooring = two_instruments()
  mooring.stack.choose_line(2, 5)
  mooring.stack.set_desired(2, 2500)
  recut_all(edit mooring)
  expect depths(mooring) == (957.5, 968.5)
}

test "an instrument gets its depth though the one below it can't" {
  var mooring = two_instruments()
  mooring.stack.set_desired(4, 2500)
  recut_all(edit mooring)
  expect depths(mooring).0 == 567.5 and mooring.stack.parts()[4].length == 10
}

test "two instruments whose lines both move them don't wear those lines away" {
  var stack = Stack([
    solid(:float, -400),
    solid(:instrument, 0),
    rope(50),
    solid(:instrument, 0),
    rope(100),
    rope(200),
    solid(:anchor, 900),
  ])
  stack.set_desired(2, 87.5)
  stack.set_desired(4, 150)
  stack.choose_line(2, 6)
  var mooring = mooring_of(stack)
  recut_all(edit mooring)

  // The ropes have to span 500 − 87.5 − 2.5 = 410 m, and each stretches by 2%.
  expect mooring.stack.parts().map(part => part.length) == [1, 1, 50, 1, 100, 251.96, 1]
}

type Line = wire | polyester | nylon | polypropylene | light_chain | heavy_chain
type Span = Int where 1 <= it <= 2500

// An instrument and the line under it, with the length that it has and the length that it needs.
data Section { line: Line, has: Span, needs: Span, has_depth: Bool, choice: u8 }
type Sections = List<Section> where 1 <= it.size <= 5

fn strung(sections: [Section], length_of: fn(Section) -> Span) -> Mooring {
  var parts: List<Part> = [Stock.foam_sphere.part(), Stock.foam_sphere.part()]
  for section in sections {
    stock = Stock.from_name(section.line.name) else panic("the catalog has each line")
    parts += [Stock.ctd.part(), stock.cut(Meters(length_of(section)))]
  }

  moored(parts + [solid(:anchor, 2000)], water_depth: 12_000)
}

// The desired depths are those that the needed lengths give, so they can all be met.
fn misses_after_recut(sections: [Section]) -> List<Meters> {
  goal = Survey(strung(sections, it => it.needs))
  var mooring = strung(sections, it => if it.has_depth { it.has } else { it.needs })
  for number, section in sections {
    (instrument, line) = (goal.rows[2 + 2 * number], goal.rows[3 + 2 * number])
    if section.has_depth {
      mooring.stack.set_desired(instrument.id, Length.of(instrument.stance.depth()))
    }

    mooring.stack.choose_line(instrument.id, line.id)
  }

  recut_all(edit mooring)
  Survey(mooring).rows.filter_map(row => row.miss())
}

test "where each instrument has its own line, Recut all meets depths that can be met" (
  sections: Sections,
) {
  if Survey(strung(sections, it => it.needs)).can_stand() {
    expect misses_after_recut(sections) == []
  }
}

test "a long chain that's far off doesn't stop its own cut from being found" {
  expect misses_after_recut([
    Section { line: :light_chain, has: 240, needs: 1, has_depth: true, choice: 0 },
    Section { line: :wire, has: 1, needs: 275, has_depth: true, choice: 0 },
  ]) == []
}

test "the rounding of many cuts doesn't add up" {
  section = Section { line: :nylon, has: 1, needs: 37, has_depth: true, choice: 0 }
  var mooring = strung(List.filled(150, section), it => it.has)
  for number in 0..150 {
    mooring.stack.set_desired(3 + 2 * number, Length.of(Meters.units(10_000 + 3701 * number)))
  }

  recut_all(edit mooring)
  expect Survey(mooring).rows.filter_map(row => row.miss()) == []
}

fn with_any_choices(sections: [Section]) -> Mooring {
  var mooring = strung(sections, it => it.has)
  for number, section in sections {
    id = mooring.stack.rows[2 + 2 * number].id
    if section.has_depth {
      mooring.stack.set_desired(id, Length.of(Meters(12_000 - section.needs * (5 - number))))
    }

    mooring.stack.choose_line(id, id + 1 + 2 * (Int(section.choice) % 3))
  }

  mooring
}

test "whatever the depths and the chosen lines, a second Recut all cuts nothing" (
  sections: Sections,
) {
  var mooring = with_any_choices(sections)
  recut_all(edit mooring)
  once = copy mooring
  recut_all(edit mooring)
  expect mooring == once
}

test "no line is cut against a higher instrument whose depth is out of reach" {
  before = with_any_choices([
    Section { line: :wire, has: 1, needs: 2, has_depth: true, choice: 1 },
    Section { line: :wire, has: 1, needs: 2, has_depth: true, choice: 2 },
    Section { line: :heavy_chain, has: 1, needs: 1, has_depth: false, choice: 0 },
    Section { line: :polypropylene, has: 4, needs: 1, has_depth: false, choice: 0 },
  ])
  var mooring = copy before
  recut_all(edit mooring)
  expect mooring == before
}

test "Recut all only cuts a line if that puts an instrument at its depth" (sections: Sections) {
  before = with_any_choices(sections)
  var mooring = copy before
  recut_all(edit mooring)
  rows = Survey(mooring).rows
  for line in rows {
    if line.part == before.stack.rows[line.at].part { continue }
    expect rows.any(
      row => row.desired is not none
        and row.miss() is none
        and mooring.stack.line_for(row.at) == line.at
    )
  }
}

test "a cut that just misses a depth doesn't leave a lower instrument off its own" {
  before = with_any_choices([
    Section { line: :polypropylene, has: 1, needs: 1, has_depth: false, choice: 0 },
    Section { line: :polypropylene, has: 1, needs: 1, has_depth: true, choice: 0 },
    Section { line: :light_chain, has: 1, needs: 1, has_depth: true, choice: 0 },
    Section { line: :light_chain, has: 1, needs: 1, has_depth: false, choice: 0 },
  ])
  var mooring = copy before
  recut_all(edit mooring)
  expect mooring == before
}

// Five CTDs in 12,000 m of water, each over 100 m of wire. A depth of 0 stands for none.
fn asked_for(depths: [Length]) -> Mooring {
  section = Section { line: :wire, has: 100, needs: 100, has_depth: false, choice: 0 }
  var mooring = strung(List.filled(5, section), it => it.has)
  for number, depth in depths {
    if depth > 0 { mooring.stack.set_desired(3 + 2 * number, depth) }
  }

  mooring
}

expect first_out_of_order(asked_for([100, 100.01, 300])) is none
expect first_out_of_order(asked_for([100, 100])) == (2, 4)
expect first_out_of_order(asked_for([100, 300, 50, 400, 20])) == (4, 6)
expect first_out_of_order(asked_for([100, 12_000, 300])) is none
expect first_out_of_order(asked_for([100, 11_999.99, 300])) == (4, 6)
expect first_out_of_order(asked_for([300, 12_000, 0, 100])) == (2, 8)

test "one instrument is recut though its depth is out of order, but all of them aren't" {
  var mooring = asked_for([9000, 8000])
  recut_all(edit mooring)
  expect mooring == asked_for([9000, 8000])
  recut(edit mooring, 4)
  expect Survey(mooring).rows[4].miss() is none
}

// Asks for the depths that two instruments have now, once the lines under them have been cut short.
fn expect_both_stand_again(parts: [Part], lower: Size) {
  var mooring = in_deepest_water(parts)
  goal = Survey(mooring)
  if not goal.can_stand() { return }
  for at in [1, lower] {
    mooring.stack.set_desired(goal.rows[at].id, Length.of(goal.rows[at].stance.depth()))
    mooring.stack.set_part(goal.rows[at + 1].id, Part { ..parts[at + 1], length: 1 })
  }

  recut_all(edit mooring)
  expect Survey(mooring).can_stand() and Survey(mooring).rows.all(row => row.miss() is none)
}

fn expect_drawn_pairs_stand(seed: u64) {
  var rng = random.new(seed)
  for _ in 0..20 {
    upper = draw_heavy_rig(edit rng)

    // The lower instrument takes most of the lift that's left, so its line is nearly slack.
    left = -upper.sum(part => part.wet_weight()).to_int(:down)
    foot = [
      solid(:instrument, Kilograms(max(left - 40 - rng.below(100), 0))),
      rope(Meters(1 + rng.below(500)), weight: 0.07),
      solid(:anchor, Kilograms(50 + rng.below(200))),
    ]

    expect_both_stand_again(upper + foot, upper.size)
  }
}

test "Recut all leaves a mooring standing if it can, with a heavy line between two instruments" (
  seed: u64,
) {
  set_time_limit(120s)
  expect_drawn_pairs_stand(seed)
}

test "Recut all leaves a mooring standing where that takes a second redraft" {
  expect_drawn_pairs_stand(7_191_272_363_015_260_511)
}

test "Recut all spares a joint that's below the next instrument" {
  // 339.85 m of the heavy line gives these depths too, and leaves the last rope slack.
  parts = [
    solid(:float, -1525),
    solid(:instrument, 0),
    rope(332.82, weight: 3.803, strength: 3000, stretch: 0),
    rope(1049, weight: 0.008, strength: 1414, stretch: 6),
    rope(345, weight: -0.004, strength: 945, stretch: 37),
    rope(872, weight: 0.015, strength: 937, stretch: 9),
    solid(:instrument, 165, strength: 996),
    solid(:instrument, 30),
    rope(348, weight: 0.07),
    solid(:anchor, 5000),
  ]

  expect Survey(in_deepest_water(parts)).can_stand()
  expect_both_stand_again(parts, 7)
}

test "a depth at or under the seabed doesn't keep Recut all from those that can be met" (
  sections: Sections,
  mistyped: u8,
  excess: Span?,
) {
  chosen = Int(mistyped) % sections.size
  goal = Survey(Mooring { ..strung(sections, it => it.needs), water_depth: 9000 })
  if not goal.can_stand() { return }
  var mooring = Mooring { ..strung(sections, it => it.has), water_depth: 9000 }
  for number in 0..sections.size {
    (instrument, line) = (goal.rows[2 + 2 * number], goal.rows[3 + 2 * number])
    desired = if number == chosen {
      Meters(9000 + (excess else 0))
    } else {
      instrument.stance.depth()
    }

    mooring.stack.set_desired(instrument.id, Length.of(desired))
    mooring.stack.choose_line(instrument.id, line.id)
    if number == chosen { mooring.stack.set_part(line.id, line.part) }
  }

  recut_all(edit mooring)
  expect Survey(mooring).rows.filter(row => row.miss() is not none).map(row => row.at)
    == [2 + 2 * chosen]
}
