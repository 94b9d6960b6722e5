// The page's units, and each kind of figure that can be typed: its range, its reader, and what a
// refusal says that it must be. A cell's text has a type of its own, since the grid takes its
// message from a `where`.
import ./typing { respell }

pub type Meters = Decimal(2)
pub type Kilograms = Decimal(3)
pub type Percent = Decimal(1)
pub type Ratio = Decimal(1)

// Kilograms of force, with enough places to hold a weight per meter times a length.
pub type Force = Decimal(5)

// This is longer than the deepest ocean is deep.
pub const max_length: Meters = 12_000

pub type Length = Meters where 0 <= it <= max_length, "must be from 0 to 12,000 m"
pub const length_range = "from 0 to 12,000 m, to the centimeter"

pub type TypedLength = Text
  where read_length(it) is not none, "must be from 0 to 12000, to the centimeter"

pub fn read_length(typed: Str) -> Length? { Length.of(try Meters.read(respell(typed))) }

pub type WaterDepth = Meters where 1 <= it <= max_length, "must be from 1 to 12,000 m"
pub const water_depth_range = "from 1 to 12,000 m, to the centimeter"

pub fn read_water_depth(typed: Str) -> WaterDepth? { WaterDepth.of(try read_length(typed)) }

pub type Weight = Kilograms where -100_000 <= it <= 100_000, "must be within 100,000 kg of zero"

pub type TypedWeight = Text
  where read_weight(it) is not none, "must be within 100000 of zero, written like 1800 or -0.004"

// A weight has three places, so "1,800" could be a chain's 1.8 kg or an anchor's 1800.
pub fn read_weight(typed: Str) -> Weight? {
  text = respell(typed)
  if typed.has(',') and not text.has('.') { return none }
  Weight.of(try Kilograms.read(text))
}

pub const sinking_weight_range = "from 0 to 100,000 kg, written like 1800 or 0.6"

pub fn read_sinking_weight(typed: Str) -> Weight? {
  weight = try read_weight(typed)
  if weight >= 0 { weight } else { none }
}

pub type Strength = Int where 1 <= it <= 10_000_000, "must be from 1 to 10,000,000 kg"
pub const strength_range = "a whole number from 1 to 10 million"

pub type TypedStrength = Text
  where read_strength(it) is not none, "must be a whole number from 1 to 10 million"

pub fn read_strength(typed: Str) -> Strength? { Strength.of(try respell(typed).to_int()) }

pub type Stretch = Percent where 0 <= it <= 500, "must be from 0 to 500%"

pub type TypedStretch = Text
  where read_stretch(it) is not none, "must be from 0 to 500, to one decimal place"

pub fn read_stretch(typed: Str) -> Stretch? { Stretch.of(try Percent.read(respell(typed))) }

pub type Factor = Ratio where 1 <= it <= 20, "must be from 1 to 20"
pub const factor_range = "from 1 to 20, to one decimal place"

pub fn read_factor(typed: Str) -> Factor? { Factor.of(try Ratio.read(respell(typed))) }

pub type Reserve = Int where 0 <= it <= 100_000, "must be from 0 to 100,000 kg"
pub const reserve_range = "a whole number from 0 to 100,000 kg"

pub fn read_reserve(typed: Str) -> Reserve? { Reserve.of(try respell(typed).to_int()) }
