// What a mooring is made of. Every figure is an exact decimal, so no sum of them is ever rounded.
import json { Json }
import unicode
import ./quantities { Force, Length, Strength, Stretch, Weight }

// A line is cut to length, and is weighed by the meter.
pub table Kind | label: Str   | is_line: Bool {
  float        | "Float"      | false
  instrument   | "Instrument" | false
  rope         | "Rope"       | true
  chain        | "Chain"      | true
  fitting      | "Fitting"    | false
  release      | "Release"    | false
  anchor       | "Anchor"     | false
}

pub Kind is Json

pub data Part {
  kind: Kind,
  name: Text,
  length: Length,
  weight: Weight,  // In water, so it's negative for a part that floats. A line's is per meter.
  strength: Strength,  // The load at which it breaks.
  stretch: Stretch = 0,  // How much longer it is at that load.
} where kind.is_line or stretch == 0

pub Part is Json

// Odd spaces and accents would keep two parts that look alike apart on the packing list.
pub fn tidied_name(name: Str) -> Text { unicode.nfc(unicode.words(name).join(" ")) }

pub fn Part.tidied(self) -> Part {
  claim result == Part { ..self, name: result.name }

  Part { ..self, name: tidied_name(@name) }
}

// What the whole part weighs in water.
pub fn Part.wet_weight(self) -> Force {
  // The units of a weight are grams, and those of a length are centimeters.
  spec kilogram = Force(1)
  claim if @kind is :rope | :chain {
    result * 1000 * 100 == kilogram * @weight.units * @length.units
  } else {
    result * 1000 == kilogram * @weight.units
  }

  centimeters = if @kind.is_line { @length.units } else { 100 }
  Force.units(@weight.units * centimeters)
}

pub fn Part.breaking_load(self) -> Force {
  claim result == Force(1) * @strength

  Force(@strength)
}
