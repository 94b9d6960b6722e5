import ./mooring { Mooring }
import ./parts { Kind, Part }
import ./quantities { Kilograms, Length, Reserve }
import ./samples {
  add_set, around_release, ctd, fitting, joined, mooring_of, plain_stack, rope, solid,
}
import ./safety { Margins }
import ./stack { Stack }

fn flags_for(stack: Stack, margins: Margins = Margins {}) -> List<Flag> {
  flags_of(Survey(Mooring { ..mooring_of(stack), margins }))
}

fn titles(parts: [Part]) -> List<Text> { flags_for(Stack(parts)).map(flag => flag.title) }

fn details(parts: [Part]) -> List<Text> { flags_for(Stack(parts)).map(flag => flag.detail) }

expect titles([]).is_empty()
expect titles([solid(:float, -90), solid(:release, 30), solid(:anchor, 90)]).is_empty()

test "the joints that a float could save are counted" {
  [flag] = flags_for(Stack(plain_stack())) else panic("there's one flag")
  expect flag.detail.starts_with("There's too little lift left below 3 joints.")
}

test "each instrument and each float below the lowest release has its own caution" {
  below = Kind.all.filter(kind => kind != :release).map(kind => solid(kind, 1)) + [ctd()]
  expect titles(around_release([], below)) == [
    "5. Float would stay on the seabed",
    "6. Instrument would stay on the seabed",
    "11. CTD would stay on the seabed",
    "5. Float doesn't float",
    "10. Anchor isn't on the seabed",
  ]

  expect titles(around_release([], [solid(:float, -90), solid(:release, 22)])) == []
}

test "each slack section has its own flag, with the lift that it lacks" {
  parts = [
    solid(:instrument, 5),
    rope(100, weight: 0.2),
    solid(:float, -30),
    solid(:release, 40),
    solid(:anchor, 90),
  ]

  expect titles(parts)[..2] == ["Slack under parts 1 to 2", "Slack under 4. Release"]
  expect details(parts)[0].contains("more than 25.0 kg")
  expect details(parts)[1].contains("more than 35.0 kg")
}

test "the grave flags come first" {
  parts = [
    solid(:float, -400, strength: 1199),
    solid(:release, 0, strength: 400),
    solid(:anchor, 400),
  ]
  expect titles(parts)
    == ["2. Release would break", "The anchor is too light to hold", "1. Float is overloaded"]
  expect details(parts)[1].ends_with("A margin of 1.5× needs 600 kg.")
  expect details(parts)[2].ends_with("A margin of 3× needs 1,200 kg.")
}

test "an overload is given with the load at the part's worse end" {
  parts = [solid(:float, -400), solid(:release, 30, strength: 1000), solid(:anchor, 900)]
  expect details(parts)
    == ["It carries 400.0 kg and breaks at 1,000 kg. A margin of 3× needs 1,200 kg."]
}

test "stretch alone can bring a mooring to the surface" {
  parts = [solid(:float, -400), rope(490), solid(:anchor, 900)]
  expect details(parts)[0].starts_with("It's 1.8 m taller")
}

test "likely slips are pointed out" {
  expect titles([solid(:float, 400), solid(:anchor, 900), solid(:fitting, 1)]) == [
    "Slack under parts 1 to 3",
    "Nothing holds the mooring down",
    "There's no release",
    "1. Float doesn't float",
    "2. Anchor isn't on the seabed",
  ]
}

test "slack, overload and a light anchor are flagged just when a plain tally finds them" (
  drawn: List<(i8, u8)>,
  anchor_weight: u8,
) {
  hanging = drawn.map(
    ((weight, strength)) => solid(:fitting, Kilograms(weight), strength: Int(strength) + 1)
  )
  stack = Stack(hanging + [solid(:anchor, Kilograms(anchor_weight))])
  faults = flags_for(stack).map(flag => flag.fault)
  var pull = 0
  for index, (weight, strength) in drawn {
    load = max(pull.abs(), (pull - weight).abs())
    pull -= weight
    expect faults.any(it => it is :slack(first, last) and first <= index <= last) == (pull <= 0)
    expect faults.has(:overloaded(index)) == (load * 3 > Int(strength) + 1)
  }

  expect faults.has(:light_anchor) == (anchor_weight == 0 or pull * 3 > Int(anchor_weight) * 2)
}

fn depth_titles(desired: Length) -> List<Text> {
  var stack = Stack(plain_stack())
  stack.set_desired(3, desired)
  flags_for(stack).filter(flag => flag.fault is :off_depth(_)).map(flag => flag.title)
}

test "an instrument is flagged once it's over 5 cm from its desired depth" {
  expect depth_titles(292.35).is_empty()
  expect depth_titles(292.36) == ["3. Instrument is 0.1 m too shallow"]
  expect depth_titles(290) == ["3. Instrument is 2.3 m too deep"]
}

test "a piece is graded as a part is, and named with the row that it's under" {
  (strength, expected) = each(
    (389, "red: Snap hook under row 2 would break"),
    (390, "amber: Snap hook under row 2 is overloaded"),
    (1166, "amber: Snap hook under row 2 is overloaded"),
    (1167, ""),
  )
  var stack = joined(around_release([], []))
  hook = add_set(edit stack, "Hook", [fitting("Snap hook", 0.1, 1, strength: strength)])
  stack.choose_under(2, :named(hook))
  expect flags_for(stack)
      .map(it => "{if it.is_grave { "red" } else { "amber" }}: {it.title}")
      .join("; ")
    == expected
}

test "slack in a joint is flagged though the rows on both sides of it are taut" {
  (weight, expected) = each(
    (Kilograms.units(-15_100), ""),
    (Kilograms(-15), "Shackle under row 2 is slack"),
    (Kilograms(-14), "Slack from Link under row 2 to Shackle under row 2"),
    (Kilograms(-11), "Slack from 2. Rope to Shackle under row 2"),
  )
  var parts = around_release([], [])
  parts[0].weight = weight
  flags = flags_for(joined(parts))
  expect flags.map(it => it.title).join("; ") == expected and flags.all(it => it.is_grave)
}

test "slack that begins in a joint says at which piece" {
  var parts = around_release([], [])
  parts[0].weight = -14
  [flag] = flags_for(joined(parts)) else panic("there's one flag")
  expect flag.title == "Slack from Link under row 2 to Shackle under row 2"
  expect flag.detail
    == "Nothing holds this section up. It needs more than 1.0 kg of extra lift above it. "
      + "It begins at piece 2 of its joint."
}

test "rows keep their numbers in a flag, whatever hardware is above them" {
  var stack = joined([
    solid(:float, -20),
    solid(:instrument, 30),
    rope(1),
    solid(:float, -99),
    solid(:release, 0, strength: 60),
    solid(:anchor, 900),
  ])
  stack.choose_under(3, :bare)
  expect flags_for(stack).map(it => it.title)
    == ["Slack under parts 2 to 3", "5. Release would break"]
}

fn caution_about_breaks(stack: Stack, reserve: Reserve) -> Text {
  flags = flags_for(stack, margins: Margins { reserve })
  flags.first_where(flag => flag.fault == :unrecoverable)?.detail else ""
}

test "the caution about breaks counts each joint once, and names the worst and what it lacks" {
  stack = joined(around_release([], []))
  expect caution_about_breaks(stack, 109) == ""
  expect caution_about_breaks(stack, 125)
    == "There's too little lift left below 2 joints. The worst is under row 1 (Float), "
      + "and needs 16 kg more. Add floats just above the release."
}

test "of joints that are tied it names the highest, and a neutral section needs more lift" {
  stack = Stack([solid(:float, -99), rope(5), rope(5), solid(:release, 10), solid(:anchor, 900)])
  expect caution_about_breaks(stack, 0).contains("under row 1 (Float), and needs 11 kg more.")
  expect caution_about_breaks(stack, 1).contains("under row 1 (Float), and needs 11 kg more.")
  expect caution_about_breaks(stack, 2).contains("under row 1 (Float), and needs 12 kg more.")
}
