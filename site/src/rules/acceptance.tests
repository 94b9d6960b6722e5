import ./assessment { Assessment }
import ./mooring { Mooring, read_mooring }
import ./examples { Example }
import ./parts { Kilograms, Meters, Part }
import ./samples { add_set, around_release, ctd, fitting, rope, solid, wheel, with_ctd }
import ./stack { Stack }

fn moored(parts: [Part]) -> Mooring {
  Mooring { name: "Test", water_depth: 500, stack: Stack(parts) }
}

// As the page does, this tidies the sheet after a change.
fn change(edit mooring: Mooring, make_change: fn(edit Mooring)) {
  make_change(edit mooring)
  mooring.tidy()
}

fn accept_all(edit mooring: Mooring) {
  found = Assessment(mooring)
  for caution in found.flags.filter_map(flag => caution_of(flag, found.survey)) {
    change(edit mooring, it => it.accept(caution))
  }
}

fn flagged(mooring: Mooring) -> List<Text> { Assessment(mooring).flags.map(flag => flag.title) }

fn accepted(mooring: Mooring) -> List<Text> { Assessment(mooring).accepted.map(flag => flag.title) }

// What's still flagged, and what's accepted, once the crew has accepted all that it can.
fn sorted_out(take mooring: Mooring) -> (Text, Text) {
  accept_all(edit mooring)
  (flagged(mooring).join("; "), accepted(mooring).join("; "))
}

// The CTD is cut to be at 200 m, is then 2 m too deep, and that's accepted.
fn too_deep() -> Mooring {
  var mooring = moored(with_ctd())
  mooring.stack.set_desired(2, 200)
  mooring.recut(1)
  mooring.water_depth = 502
  accept_all(edit mooring)
  mooring
}

const breaks = "A break could leave gear on the seabed"

test "a slip in the table, and an anchor that only misses its margin, can be accepted" {
  parts = [
    solid(:float, -400), solid(:float, 0), wheel(), solid(:float, -150), solid(:release, 30),
    solid(:anchor, 600),
  ]
  expect sorted_out(moored(parts))
    == (
      "",
      "The anchor is too light for its margin; 2. Float doesn't float; 3. Wheel isn't on the seabed",
    )
}

test "a red fault can't be accepted, and nor can an overloaded part or piece" {
  var mooring =
    moored([solid(:float, -400), solid(:release, 0, strength: 1000), solid(:anchor, 300)])
  hook = add_set(edit mooring.stack, "Hook", [fitting("Hook", 0.1, 0, strength: 1000)])
  mooring.stack.choose_under(1, :named(hook))
  expect sorted_out(mooring)
    == (
      "The anchor is too light to hold; Hook under row 1 is overloaded; 2. Release is overloaded",
      "",
    )
}

test "gear that no release could bring back stays flagged" {
  expect sorted_out(moored(around_release([], [ctd()]))) == ("5. CTD would stay on the seabed", "")
  expect sorted_out(moored([solid(:float, -400), solid(:anchor, 900)]))
    == ("There's no release", "")
  expect sorted_out(moored([rope(100, weight: -1), solid(:anchor, 900)]))
    == ("", "There's no release")
}

test "the caution about breaks can be accepted only if no break leaves gear down" {
  // Under the top float, all but the lower float weighs 39 kg.
  (weight, expected) =
    each((Kilograms.units(-39_001), ("", breaks)), (Kilograms(-39), (breaks, "")))
  var parts = with_ctd()
  parts[3].weight = weight
  expect sorted_out(moored(parts)) == expected

  // Only a rope and the release would stay down.
  bare = [solid(:float, -400), rope(100), solid(:release, 22), solid(:anchor, 900)]
  expect sorted_out(moored(bare)) == ("", breaks)
}

test "an accepted caution about breaks is flagged again once it leaves gear down, in the same words" {
  var mooring = moored(with_ctd())
  mooring.stack.set_part(4, solid(:float, -40))
  mooring.margins.reserve = 5
  accept_all(edit mooring)
  [before] = Assessment(mooring).accepted else panic("one is accepted")
  change(edit mooring, it => {
    it.stack.set_part(4, solid(:float, -39))
    it.margins.reserve = 4
  })

  expect Assessment(mooring).flags == [before] and mooring.accepted.is_empty()
}

test "the caution about breaks follows its worst row, and doesn't pass to another" {
  lower = [rope(100), solid(:float, -30), solid(:release, 22), solid(:anchor, 1500)]
  var mooring = moored([solid(:float, -200), solid(:float, -200)] + lower)
  accept_all(edit mooring)
  change(edit mooring, it => _ = it.stack.insert(0, solid(:float, -10)))
  [before] = Assessment(mooring).accepted else panic("one is accepted")
  expect before.detail.contains("under row 3 (Float), and needs 17 kg more")
  change(edit mooring, it => it.stack.move(2, 1))
  expect Assessment(mooring).flags == [before] and mooring.accepted.is_empty()
}

test "an acceptance goes by the figures as they're written" {
  (water_depth, desired, kept) = each(
    (Meters.units(50_204), Meters(200), 1),
    (Meters.units(50_205), Meters(200), 0),
    (Meters(498), Meters(200), 0),  // It's as far off, but too shallow.
    (Meters(503), Meters(201), 0),  // It's as far off, but from another depth.
  )
  var mooring = too_deep()
  change(edit mooring, it => {
    it.water_depth = water_depth
    it.stack.set_desired(2, desired)
  })

  expect (mooring.accepted.size, accepted(mooring).size, flagged(mooring).size)
    == (kept, kept, 1 - kept)
}

test "a figure in a row's name is only part of the name" {
  var mooring = too_deep()
  change(edit mooring, it => it.stack.set_part(2, Part { ..ctd(), name: "CTD 37" }))
  expect accepted(mooring) == ["2. CTD 37 is 2.0 m too deep"]
}

test "a caution that has changed since it was seen isn't accepted" {
  var mooring = too_deep()
  seen = copy mooring.accepted[0]
  change(edit mooring, it => it.water_depth = 503)
  change(edit mooring, it => it.accept(seen))
  expect flagged(mooring) == ["2. CTD is 3.0 m too deep"] and mooring.accepted.is_empty()
}

test "a file keeps an acceptance unless it has lapsed, and an earlier one has none" {
  text = json.encode(too_deep())
  expect read_mooring(text) == too_deep()
  expect read_mooring(text.replace("502", "503"))?.accepted.size == 0
  earlier = text.cut_text(`,"accepted"`).0 + "}"
  expect read_mooring(earlier) == Mooring { ..too_deep(), accepted: [] }
  expect Example.all.all(example => example.mooring().accepted.is_empty())
}
