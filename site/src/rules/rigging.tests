// Compares a sheet that has hardware with one on which every piece is typed as a row.
import random
import ./assessment { Assessment }
import ./hardware { Piece, Under }
import ./mooring { Mooring }
import ./packing { packing_list }
import ./parts { Kind }
import ./quantities { Kilograms, Length, Meters }
import ./recutting { cut_needed, recut }
import ./samples { add_set, draw_heavy_rig, fitting, mooring_of, rope, solid }
import ./spacing { recut_all }
import ./stack { Stack }
import ./survey { Survey }

fn draw_piece(edit rng: random.Rng) -> Piece {
  strength = if rng.below(8) == 0 { 1 + rng.below(1500) } else { 9000 }
  fitting("Piece", Meters.units(10 * rng.below(3)), Kilograms(rng.below(4)), strength: strength)
}

fn draw_rows(edit rng: random.Rng) -> List<Part> {
  // Any parts in any order, most of which wouldn't stand.
  if rng.below(3) == 0 {
    return List.filled_by(
      rng.below(9),
      _ => solid(Kind.all[rng.below(Kind.all.size)], Kilograms(rng.below(40) - 25)),
    )
  }

  foot = [
    solid(:instrument, 5),
    rope(Meters(1 + rng.below(500)), weight: 0.07),
    solid(:float, Kilograms(-rng.below(90))),
    solid(:release, 22),
  ]
  draw_heavy_rig(edit rng) + foot + List.filled(1 + rng.below(2), solid(:anchor, 2000))
}

fn draw_sheet(edit rng: random.Rng) -> Mooring {
  var stack = Stack(draw_rows(edit rng))
  var choices: List<Under> = [:standard, :standard, :bare, :named(1)]
  for name in ["A", "B"] {
    id = add_set(edit stack, name, List.filled_by(1 + rng.below(6), _ => draw_piece(edit rng)))
    choices.push(:named(id))
    if rng.below(2) == 0 { stack.set_standard(id) }
  }

  for id in 1..=stack.rows.size { stack.choose_under(id, choices[rng.below(choices.size)]) }

  // The depths are within some meters of what they are now, so that most can be met.
  for row in Survey(mooring_of(stack, water_depth: 12_000)).rows {
    if row.part.kind != :instrument or rng.below(4) == 0 { continue }
    stack.set_desired(row.id, Length.of(row.stance.depth() + Meters.units(rng.below(2000) - 1000)))
    if rng.below(4) == 0 { stack.choose_line(row.id, row.id + 1 + rng.below(4)) }
  }

  mooring_of(stack, water_depth: 12_000)
}

// Adds each piece as a crew would by hand, going by README.md's rules. The rows keep their ids.
fn typed_out(mooring: Mooring) -> Mooring {
  (rows, hardware) = (mooring.stack.rows, mooring.stack.hardware)
  var stack = copy mooring.stack
  stack.set_standard(none)
  for at, row in reverse rows {
    stack.choose_under(row.id, :bare)
    if at + 1 == rows.size or rows[at..].all(it => it.part.kind == :anchor) { continue }
    for set in hardware.sets {
      if row.under == :named(set.id) or (row.under == :standard and hardware.standard == set.id) {
        for piece in reverse set.pieces { _ = stack.insert(at + 1, piece) }
      }
    }
  }

  Mooring { ..mooring, stack }
}

test "tensions, depths, flags and the packing list are as with every piece typed" (seed: u64) {
  var rng = random.new(seed)
  mooring = draw_sheet(edit rng)
  typed = typed_out(mooring)
  (found, expected) = (Assessment(mooring), Assessment(typed))
  expect found.survey.all.map(it => (it.part, it.stance, it.loading, it.is_slack))
    == expected.survey.rows.map(it => (it.part, it.stance, it.loading, it.is_slack))
  expect found.survey.hold == expected.survey.hold
  expect found.survey.can_stand() == expected.survey.can_stand()
  expect found.flags.map(it => (it.fault, it.is_grave))
    == expected.flags.map(it => (it.fault, it.is_grave))
  expect packing_list(mooring.stack.all_parts()) == packing_list(typed.stack.parts())

  // A joint's verdict is that of the worst of the breaks in it.
  for row in found.survey.rows {
    at = typed.stack.position(row.id) else panic("it kept its id")
    expect row.stance == expected.survey.rows[at].stance
    expect row.if_broken == expected.survey.rows[at].if_broken
    for piece in found.survey.pieces_under(row.at) {
      is_lost = expected.survey.rows[piece.index].if_broken?.floats() != true
      expect not (is_lost and row.if_broken?.floats() == true)
    }
  }
}

test "each cut, and Recut all, is as with every piece typed" (seed: u64) {
  set_time_limit(120s)
  var rng = random.new(seed)
  mooring = draw_sheet(edit rng)
  for at, row in mooring.stack.rows {
    var one = copy mooring, typed = typed_out(mooring)
    place = typed.stack.position(row.id) else panic("it kept its id")
    expect cut_needed(one, at) == cut_needed(typed, place)
    recut(edit one, at)
    recut(edit typed, place)
    expect typed_out(one) == typed
  }

  var all = copy mooring, typed = typed_out(mooring)
  recut_all(edit all)
  recut_all(edit typed)
  expect typed_out(all) == typed
}

test "the drawn sheets have hardware, and many are cut" {
  var rng = random.new(1), cut = 0, standing = 0
  for _ in 0..100 {
    before = draw_sheet(edit rng)
    var after = copy before
    recut_all(edit after)
    if before.stack.all_parts().size == before.stack.rows.size { continue }
    cut += Int(after != before)
    standing += Int(Survey(after).can_stand())
  }

  expect cut >= 30 and standing >= 5
}
