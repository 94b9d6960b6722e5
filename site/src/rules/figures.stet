// Numbers as the page writes them.
import ./parts { Part }
import ./quantities { Force, Meters }

// Rounds to a number of places, with commas and a true minus sign, as in "−1,204.5".
pub fn rounded<D: Decimal>(value: D, places: Int) -> Text {
  require 0 <= places <= D.places

  step = 10.pow(D.places - places)
  digits = (value.units.abs() + step / 2) / step
  sign = if value.units < 0 and digits > 0 { "−" } else { "" }
  whole = "{sign}{(digits / 10.pow(places)).with_commas()}"
  if places == 0 { whole } else { "{whole}.{(digits % 10.pow(places)).zero_pad(places)}" }
}

// Writes a figure in full, without the zeros at the end of its fraction.
pub fn exact<D: Decimal>(value: D) -> Text {
  var places: Int = D.places
  while places > 0 and value.units % 10.pow(D.places - places + 1) == 0 { places -= 1 }

  rounded(value, places)
}

// The same as it would be typed, for a field.
pub fn plain<D: Decimal>(figure: D) -> Text { exact(figure).replace(",", "").replace("−", "-") }

pub fn kg(force: Force) -> Text { "{rounded(force, 1)} kg" }

pub fn meters(length: Meters) -> Text { "{rounded(length, 1)} m" }

// Takes how much deeper an instrument is than desired.
pub fn describe_miss(miss: Meters) -> Text {
  "{meters(miss.abs())} too {if miss > 0 { "deep" } else { "shallow" }}"
}

pub fn weight_of(part: Part) -> Text {
  "{exact(part.weight)} {if part.kind.is_line { "kg/m" } else { "kg" }}"
}

pub fn describe(part: Part) -> Text {
  "{exact(part.length)} m · {weight_of(part)} · breaks at {part.strength.with_commas()} kg"
}

expect kg(-1204.45) == "−1,204.5 kg"
expect kg(999.96) == "1,000.0 kg"
expect kg(-0.04) == "0.0 kg"
expect exact(Meters(1200)) == "1,200"
expect exact(Meters.units(5)) == "0.05"
expect exact(Meters.units(-150)) == "−1.5"
