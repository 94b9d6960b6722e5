import ./samples { fitting, shackle }

fn reason_for(name: Str, pieces: [PieceDraft]) -> Text {
  _ = SetDraft { id: 2, name, pieces }.read(Hardware()) catch mistake { return mistake.reason }
  ""
}

test "a piece is read as a row is" {
  typed = PieceDraft { name: " Snap\u{a0}hook", length: "0,1", weight: "0", strength: "1,167" }
  expect SetDraft { id: 2, name: " Hook ", pieces: [typed] }.read(Hardware())
    == HardwareSet { id: 2, name: "Hook", pieces: [fitting("Snap hook", 0.1, 0, strength: 1167)] }
}

test "any piece reads back from its fields" (part: Part) {
  piece = fitting("Piece", part.length, part.weight.abs(), strength: part.strength)
  expect PieceDraft(piece).read(1) == piece
}

test "a set that can't be made is told why" {
  good = PieceDraft(shackle())
  expect reason_for("A", List.filled(6, good)) == ""
  for count in [0, 7] {
    expect reason_for("A", List.filled(count, good)) == "A set has one to six pieces."
  }

  expect reason_for(" \u{a0}", [good]) == "The set's name can't be blank."
  expect reason_for("Shackle,  link, shackle", [good]).starts_with("Another set is already called")
  for (bad, reason) in [
    (PieceDraft { ..good, name: " " }, "name can't be blank"),
    (PieceDraft { ..good, length: "12001" }, "length must be from 0 to 12,000 m"),
    (PieceDraft { ..good, weight: "-0.001" }, "weight must be from 0 to 100,000 kg"),
    (PieceDraft { ..good, weight: "1,800" }, "weight must be from 0 to 100,000 kg"),
    (PieceDraft { ..good, strength: "0" }, "breaking load must be a whole number"),
  ] {
    expect reason_for("A", [good, bad]).starts_with("Piece 2's {reason}")
  }
}
