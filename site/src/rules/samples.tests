// Parts with round figures, so that the tests' answers can be worked out by hand.
import random
import ./hardware { HardwareSet, Piece, Pieces }
import ./mooring { Mooring }
import ./quantities { Kilograms, Length, Meters, Percent, Strength, Stretch, WaterDepth, Weight }
import ./stack { Stack }
import ./parts { Kind, Part }

pub fn solid(kind: Kind, weight: Weight, strength: Strength = 9000) -> Part {
  Part { kind, name: kind.label, length: 1, weight, strength }
}

pub fn rope(
  length: Length,
  weight: Weight = 0,
  strength: Strength = 2000,
  stretch: Stretch = 10,
) -> Part {
  Part { kind: :rope, name: "Rope", length, weight, strength, stretch }
}

// Every part breaks at 8,000 kg, and none stretches. Gear may go on either side of the release.
pub fn around_release(above: [Part], below: [Part]) -> List<Part> {
  upper: List<Part> = [
    solid(:float, -400),
    rope(100, weight: 0.07, stretch: 0),
    solid(:float, -150),
  ]
  parts = upper + above + [solid(:release, 22)] + below + [solid(:anchor, 1500)]
  parts.map(part => Part { ..part, strength: 8000 })
}

pub fn ctd() -> Part { Part { ..solid(:instrument, 10), name: "CTD" } }

// A float, a CTD, a rope, a float, a release and an anchor, none of which raises a flag.
pub fn with_ctd() -> List<Part> {
  var parts = around_release([], [])
  parts.insert(1, Part { ..ctd(), strength: 8000 })
  parts
}

pub fn wheel() -> Part { Part { ..solid(:anchor, 20, strength: 8000), name: "Wheel" } }

pub fn chain(length: Length, weight: Weight) -> Part {
  Part { ..rope(length, weight: weight, strength: 8000, stretch: 0), kind: :chain, name: "Chain" }
}

// Its joints carry 400, 380, 360, 420, 420 and 390 kg.
pub fn plain_stack() -> List<Part> {
  [
    solid(:float, -400),
    rope(100, weight: 0.2),
    solid(:instrument, 20),
    solid(:float, -60),
    rope(200),
    solid(:release, 30),
    solid(:anchor, 800),
  ]
}

// A float, an instrument and a heavy line, over up to five parts of which any may be the first to
// break or go slack. It has no anchor yet.
pub fn draw_heavy_rig(edit rng: random.Rng) -> List<Part> {
  (lift, grams) = (200 + rng.below(2300), 1 + rng.below(5000))
  centimeters = (lift * 1000 * (1 + rng.below(99)) / grams).clamp(1, 300_000)
  stretch = Percent(rng.below(2) * rng.below(40))
  line = rope(
    Meters.units(centimeters),
    weight: Kilograms.units(grams),
    strength: 3000,
    stretch: stretch,
  )
  var parts: List<Part> = [solid(:float, Kilograms(-lift)), solid(:instrument, 0), line]
  for _ in 0..=rng.below(5) {
    strength = 100 + rng.below(2500)
    parts.push(match rng.below(5) {
      0 => solid(:float, Kilograms(-rng.below(300)), strength: strength)
      1 => solid(:instrument, Kilograms(rng.below(200)), strength: strength)
      else => rope(
        Meters(1 + rng.below(1200)),
        weight: Kilograms.units(rng.below(40) - 10),
        strength: strength,
        stretch: Percent(rng.below(40)),
      )
    })
  }

  parts
}

pub fn fitting(name: Str, length: Length, weight: Weight, strength: Strength = 6000) -> Piece {
  Part { kind: :fitting, name, length, weight, strength }
}

pub fn shackle() -> Piece { fitting("Shackle", 0.1, 1) }

// Returns the new set's id.
pub fn add_set(edit stack: Stack, name: Str, pieces: Pieces) -> Int {
  id = stack.hardware.next_id
  stack.put_set(HardwareSet { id, name, pieces })
  id
}

// These rows, with a standard set that's 0.4 m long and weighs 4 kg.
pub fn joined(parts: [Part]) -> Stack {
  var stack = Stack(parts)
  id = add_set(edit stack, "Plain", [shackle(), fitting("Link", 0.2, 2), shackle()])
  stack.set_standard(id)
  stack
}

pub fn mooring_of(stack: Stack, water_depth: WaterDepth = 500) -> Mooring {
  Mooring { name: "Test", water_depth, stack }
}

pub fn moored(parts: [Part], water_depth: WaterDepth = 500) -> Mooring {
  mooring_of(Stack(parts), water_depth: water_depth)
}

pub fn in_deepest_water(parts: [Part]) -> Mooring { moored(parts, water_depth: 12_000) }

// A mooring that stands, with instruments 3 m apart.
pub fn instrument_string(count: Int) -> List<Part> {
  var parts: List<Part> = [solid(:float, -400)]
  for _ in 0..count { parts += [solid(:instrument, 1), rope(3, stretch: 0)] }

  parts + [solid(:float, -300), solid(:release, 22), solid(:anchor, 1500)]
}

// Each instrument has a desired depth, and a line of its own that's far too short.
pub fn two_instruments() -> Mooring {
  var stack = Stack([
    solid(:float, -1000),
    solid(:instrument, 0),
    rope(10, weight: 1, stretch: 0),
    solid(:instrument, 0),
    rope(10),
    solid(:anchor, 2000),
  ])
  stack.set_desired(2, 567.5)
  stack.set_desired(4, 968.5)
  mooring_of(stack, water_depth: 2000)
}
