import ./catalog { Stock }
import ./samples { fitting, shackle }

test "every sheet starts with one set, and no standard" {
  [set] = Hardware().sets else panic("there's one set")
  expect set.name == "Shackle, link, shackle" and Hardware().standard is none
  expect set.pieces == [
    Stock.shackle.part(),
    fitting("Pear link", 0.1, 0.5, strength: 12_000),
    Stock.shackle.part(),
  ]
}

test "a name that reads like another set's clashes, but a set can keep its own" {
  set = HardwareSet { id: 2, name: "Shackle,\u{a0}link, shackle ", pieces: [shackle()] }
  expect Hardware().clashes_with(set)
  expect not Hardware().clashes_with(HardwareSet { ..set, id: 1 })
}

test "a deleted set stays deleted in a file, and its id isn't used again" {
  var hardware = Hardware()
  hardware.remove(1)
  hardware.set_standard(1)
  expect hardware.sets.is_empty() and hardware.standard is none and hardware.next_id == 2
  expect json.try_decode<Hardware>(json.encode(hardware)) == hardware
}

fn file_of(sets: [(Text, List<Part>)], standard: Int = 1) -> Text {
  written = List.filled_by(
    sets.size,
    at => "\{\"id\":{at + 1},\"name\":\"{sets[at].0}\",\"pieces\":{json.encode(sets[at].1)}}",
  )
  "\{\"sets\":[{written.join(",")}],\"standard\":{standard},\"next_id\":9}"
}

test "a file with a set that can't be made isn't read" {
  one: List<Part> = [shackle()]
  expect json.try_decode<Hardware>(file_of([("A", one), ("B", List.filled(6, one[0]))])) is not none
  for text in [
    file_of([("A", [])]),
    file_of([("A", List.filled(7, one[0]))]),
    file_of([("A", [Part { ..one[0], weight: -0.001 }])]),
    file_of([("A", [Part { ..one[0], kind: :release }])]),
    file_of([(" ", one)]),
    file_of([("A", one), ("A", one)]),
    file_of([("A", one)], standard: 2),
  ] {
    expect json.try_decode<Hardware>(text) is none
  }
}
