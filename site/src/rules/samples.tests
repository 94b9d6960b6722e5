// Parts with round figures, so that the tests' answers can be worked out by hand.
import ./parts { Kind, Length, Part, Strength, Stretch, Weight }

pub fn solid(kind: Kind, weight: Weight, strength: Strength = 9000) -> Part {
  Part { kind, name: kind.label, length: 1, weight, strength }
}

pub fn rope(
  length: Length,
  weight: Weight = 0,
  strength: Strength = 2000,
  stretch: Stretch = 10,
) -> Part {
  Part { kind: :rope, name: "Rope", length, weight, strength, stretch }
}

// Its joints carry 400, 380, 360, 420, 420 and 390 kg.
pub fn plain_stack() -> List<Part> {
  [
    solid(:float, -400),
    rope(100, weight: 0.2),
    solid(:instrument, 20),
    solid(:float, -60),
    rope(200),
    solid(:release, 30),
    solid(:anchor, 800),
  ]
}
