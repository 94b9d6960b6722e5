// Parts with round figures, so that the tests' answers can be worked out by hand.
import ./parts { Kind, Length, Part, Strength, Stretch, Weight }

pub fn solid(kind: Kind, weight: Weight, strength: Strength = 9000) -> Part {
  Part { kind, name: kind.label, length: 1, weight, strength }
}

pub fn rope(
  length: Length,
  weight: Weight = 0,
  strength: Strength = 2000,
  stretch: Stretch = 10,
) -> Part {
  Part { kind: :rope, name: "Rope", length, weight, strength, stretch }
}

// Every part breaks at 8,000 kg, and none stretches. Gear may go on either side of the release.
pub fn around_release(above: [Part], below: [Part]) -> List<Part> {
  upper: List<Part> = [solid(:float, -400), rope(100, weight: 0.07, stretch: 0), solid(:float, -150)]
  parts = upper + above + [solid(:release, 22)] + below + [solid(:anchor, 1500)]
  parts.map(part => Part { ..part, strength: 8000 })
}

pub fn ctd() -> Part { Part { ..solid(:instrument, 10), name: "CTD" } }

pub fn chain(length: Length, weight: Weight) -> Part {
  Part { ..rope(length, weight: weight, strength: 8000, stretch: 0), kind: :chain, name: "Chain" }
}

// Its joints carry 400, 380, 360, 420, 420 and 390 kg.
pub fn plain_stack() -> List<Part> {
  [
    solid(:float, -400),
    rope(100, weight: 0.2),
    solid(:instrument, 20),
    solid(:float, -60),
    rope(200),
    solid(:release, 30),
    solid(:anchor, 800),
  ]
}
