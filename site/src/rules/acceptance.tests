import random
import ./assessment { Assessment }
import ./mooring { Mooring, read_mooring }
import ./examples { Example }
import ./flags { flags_of }
import ./parts { Part }
import ./quantities { Kilograms, Meters, Ratio }
import ./recutting { recut }
import ./samples {
  add_set, around_release, ctd, fitting, joined, moored, mooring_of, rope, solid, wheel, with_ctd,
}
import ./spacing { recut_all }

// As the page does, this reconciles the sheet after a change.
fn change(edit mooring: Mooring, make_change: fn(edit Mooring)) {
  make_change(edit mooring)
  mooring.reconcile()
}

fn accept_all(edit mooring: Mooring) {
  found = Assessment(mooring)
  for caution in found.flags.filter_map(flag => caution_of(flag, found.survey)) {
    change(edit mooring, it => it.accept(caution))
  }
}

fn flagged(mooring: Mooring) -> List<Text> { Assessment(mooring).flags.map(flag => flag.title) }

fn accepted(mooring: Mooring) -> List<Text> { Assessment(mooring).accepted.map(flag => flag.title) }

// What's still flagged, and what's accepted, once the crew has accepted all that it can.
fn sorted_out(take mooring: Mooring) -> (Text, Text) {
  accept_all(edit mooring)
  (flagged(mooring).join("; "), accepted(mooring).join("; "))
}

// The CTD is cut to be at 200 m, is then 2 m too deep, and that's accepted.
fn too_deep() -> Mooring {
  var mooring = moored(with_ctd())
  mooring.stack.set_desired(2, 200)
  recut(edit mooring, 1)
  mooring.water_depth = 502
  accept_all(edit mooring)
  mooring
}

const breaks = "A break could leave gear on the seabed"

test "a slip in the table, and an anchor that only misses its margin, can be accepted" {
  parts = [
    solid(:float, -400), solid(:float, 0), wheel(), solid(:float, -150), solid(:release, 30),
    solid(:anchor, 600),
  ]
  expect sorted_out(moored(parts))
    == (
      "",
      "The anchor is too light for its margin; 2. Float doesn't float; 3. Wheel isn't on the seabed",
    )
}

test "a red fault can't be accepted, and nor can an overloaded part or piece" {
  var mooring =
    moored([solid(:float, -400), solid(:release, 0, strength: 1000), solid(:anchor, 300)])
  hook = add_set(edit mooring.stack, "Hook", [fitting("Hook", 0.1, 0, strength: 1000)])
  mooring.stack.choose_under(1, :named(hook))
  expect sorted_out(mooring)
    == (
      "The anchor is too light to hold; Hook under row 1 is overloaded; 2. Release is overloaded",
      "",
    )
}

test "gear that no release could bring back stays flagged" {
  expect sorted_out(moored(around_release([], [ctd()]))) == ("5. CTD would stay on the seabed", "")
  expect sorted_out(moored([solid(:float, -400), solid(:anchor, 900)]))
    == ("There's no release", "")
  expect sorted_out(moored([rope(100, weight: -1), solid(:anchor, 900)]))
    == ("", "There's no release")
}

test "the caution about breaks can be accepted only if no break leaves gear down" {
  // Under the top float, all but the lower float weighs 39 kg.
  (weight, expected) =
    each((Kilograms.units(-39_001), ("", breaks)), (Kilograms(-39), (breaks, "")))
  var parts = with_ctd()
  parts[3].weight = weight
  expect sorted_out(moored(parts)) == expected

  // Only a rope and the release would stay down.
  bare = [solid(:float, -400), rope(100), solid(:release, 22), solid(:anchor, 900)]
  expect sorted_out(moored(bare)) == ("", breaks)
}

test "an accepted caution about breaks is flagged again once it leaves gear down, in the same words" {
  var mooring = moored(with_ctd())
  mooring.stack.set_part(4, solid(:float, -40))
  mooring.margins.reserve = 5
  accept_all(edit mooring)
  [before] = Assessment(mooring).accepted else panic("one is accepted")
  change(edit mooring, it => {
    it.stack.set_part(4, solid(:float, -39))
    it.margins.reserve = 4
  })

  expect Assessment(mooring).flags == [before] and mooring.accepted.is_empty()
}

test "the caution about breaks follows its worst row, and doesn't pass to another" {
  lower = [rope(100), solid(:float, -30), solid(:release, 22), solid(:anchor, 1500)]
  var mooring = moored([solid(:float, -200), solid(:float, -200)] + lower)
  accept_all(edit mooring)
  change(edit mooring, it => _ = it.stack.insert(0, solid(:float, -10)))
  [before] = Assessment(mooring).accepted else panic("one is accepted")
  expect before.detail.contains("under row 3 (Float), and needs 17 kg more")
  change(edit mooring, it => it.stack.move(2, 1))
  expect Assessment(mooring).flags == [before] and mooring.accepted.is_empty()
}

test "an acceptance goes by the figures as they're written" {
  (water_depth, desired, kept) = each(
    (Meters.units(50_204), Meters(200), 1),
    (Meters.units(50_205), Meters(200), 0),
    (Meters(498), Meters(200), 0),  // It's as far off, but too shallow.
    (Meters(503), Meters(201), 0),  // It's as far off, but from another depth.
  )
  var mooring = too_deep()
  change(edit mooring, it => {
    it.water_depth = water_depth
    it.stack.set_desired(2, desired)
  })

  expect (mooring.accepted.size, accepted(mooring).size, flagged(mooring).size)
    == (kept, kept, 1 - kept)
}

test "an acceptance of the anchor's margin lapses with the anchor's weight, its pull or the margin" {
  var mooring = moored([solid(:float, -400), solid(:release, 30), solid(:anchor, 500)])
  accept_all(edit mooring)
  expect mooring.accepted.size == 1
  change(edit mooring, it => match each(0..3) {
    0 => it.stack.set_part(3, solid(:anchor, 499))
    1 => it.stack.set_part(2, solid(:release, 30.1))
    else => it.margins.anchor = 1.6
  })

  expect flagged(mooring) == ["The anchor is too light for its margin"] and mooring.accepted == []
}

test "a figure in a row's name is only part of the name" {
  var mooring = too_deep()
  change(edit mooring, it => it.stack.set_part(2, Part { ..ctd(), name: "CTD 37" }))
  expect accepted(mooring) == ["2. CTD 37 is 2.0 m too deep"]
}

test "a caution that has changed since it was seen isn't accepted" {
  var mooring = too_deep()
  seen = copy mooring.accepted[0]
  change(edit mooring, it => it.water_depth = 503)
  change(edit mooring, it => it.accept(seen))
  expect flagged(mooring) == ["2. CTD is 3.0 m too deep"] and mooring.accepted.is_empty()
}

test "a file keeps an acceptance unless it has lapsed, and an earlier one has none" {
  text = json.encode(too_deep())
  expect read_mooring(text) == too_deep()
  expect read_mooring(text.replace("502", "503"))?.accepted.size == 0
  earlier = text.cut_text(`,"accepted"`).0 + "}"
  expect read_mooring(earlier) == Mooring { ..too_deep(), accepted: [] }
  expect Example.all.all(example => example.mooring().accepted.is_empty())
}

// If these were written any other way, the acceptances in earlier sheets would lapse.
test "each kind of acceptance is saved with the figures that earlier sheets have" {
  var mooring = moored([
    solid(:float, -400), ctd(), solid(:float, 0), wheel(), solid(:float, -70), solid(:release, 30),
    solid(:anchor, 500),
  ])
  mooring.stack.set_desired(2, 490)
  accept_all(edit mooring)
  expect mooring.accepted.map(caution => json.encode(caution)) == [
    `{"concern":"anchor_margin","figures":["500.0 kg","410.0 kg","1.5","615"]}`,
    `{"concern":"breaks","row_id":1,"figures":["3 joints","15"]}`,
    `{"concern":"sinking_float","row_id":3,"figures":[]}`,
    `{"concern":"hanging_anchor","row_id":4,"figures":[]}`,
    `{"concern":"off_depth","row_id":2,"figures":["4.5 m too deep","490"]}`,
  ]

  var unreleased = moored([rope(100, weight: -1), solid(:anchor, 900)])
  accept_all(edit unreleased)
  expect json.encode(unreleased.accepted) == `[{"concern":"no_release","figures":[]}]`
}

// A flag's words, with a row's id in place of its number and its name.
fn words_of(flag: Flag, mooring: Mooring) -> Text {
  var words = "|{flag.title}. {flag.detail}"
  for at, row in mooring.stack.rows {
    words = words.replace("|{at + 1}. {row.part.name} ", "|#{row.id} ")
    words = words.replace("row {at + 1} ({row.part.name})", "#{row.id}")
  }

  words
}

fn is_always_flagged(flag: Flag, mooring: Mooring) -> Bool {
  rows = Survey(mooring).rows
  gear = rows.filter(row => row.part.kind is :instrument | :float)
  if flag.title == "There's no release" { return not gear.is_empty() }
  if flag.title == breaks {
    return gear.any(
      it => rows[it.at..].any(row => row.part.kind == :release)
        and rows[..it.at].any(row => row.if_broken?.label() == "Stays down")
    )
  }

  flag.is_grave or flag.title.ends_with("overloaded") or flag.title.ends_with("stay on the seabed")
}

// With so few figures, a caution often comes back as it was, or is the same as another row's.
fn edit_at_random(edit mooring: Mooring, edit rng: random.Rng) {
  size = mooring.stack.rows.size
  at = rng.below(size)
  (row, few) = (copy mooring.stack.rows[at], rng.below(3))
  match rng.below(12) {
    0 => mooring.stack.move(row.id, at + few - 1)
    1 => mooring.stack.set_part(row.id, Part { ..row.part, name: "Spare {few}" })
    2 => _ = mooring.stack.insert(at + 1, row.part)
    3 => if size > 7 { mooring.stack.remove(row.id) }
    4 => mooring.stack.set_part(row.id, Part {
      ..row.part,
      weight: row.part.weight + Kilograms(few - 1),
    })
    5 => mooring.water_depth = Meters.units(50_000 + 4 * few)
    6 => if row.part.kind == :instrument { mooring.stack.set_desired(row.id, Meters(390 + few)) }
    7 => mooring.margins.reserve = 25 + 60 * few
    8 => mooring.margins.anchor = Ratio(2 + few)
    9 => mooring.margins.strength = Ratio(3 + 6 * few)
    10 => mooring.stack.choose_under(row.id, if few == 0 { :standard } else { :bare })
    else => recut_all(edit mooring)
  }
}

test "after any edits, just those cautions are accepted whose words have stayed as they were seen" (
  seed: u64,
) {
  var rng = random.new(seed), parts = with_ctd(), seen = List<Text>()
  for part in [ctd(), wheel(), solid(:float, 0)] { parts.insert(2, part) }

  var mooring = mooring_of(joined(parts))
  mooring.stack.set_desired(2, 390)
  for _ in 0..40 {
    found = Assessment(mooring)
    listed = found.flags + found.accepted
    if rng.below(3) == 0 and listed.get(rng.below(listed.size + 1)) is some(flag) {
      words = words_of(flag, mooring)
      expect (caution_of(flag, found.survey) is none) == is_always_flagged(flag, mooring)
      caution = caution_of(flag, found.survey) else continue
      if seen.has(words) {
        mooring.take_back(caution)
        seen.retain(other => other != words)
      } else {
        mooring.accept(caution)
        seen.push(words)
      }
    } else {
      // No edit, and no cut, goes any differently for what's accepted.
      var plain = Mooring { ..mooring, accepted: [] }, same_rng = copy rng
      edit_at_random(edit plain, edit same_rng)
      edit_at_random(edit mooring, edit rng)
      expect plain == Mooring { ..mooring, accepted: [] }
    }

    mooring.reconcile()
    all = flags_of(Survey(Mooring { ..mooring, accepted: [] }))
    seen.retain(
      words => all.any(it => words_of(it, mooring) == words and not is_always_flagged(it, mooring))
    )
    now = Assessment(mooring)
    expect now.accepted == all.filter(it => seen.has(words_of(it, mooring)))
    expect now.flags == all.filter(it => not seen.has(words_of(it, mooring)))
  }
}
