// The three checks that a mooring has to pass: it's taut, it's strong enough, and it stays put.
import json { Json }
import ./parts { Kind, Part }
import ./quantities { Factor, Force, Reserve }
import ./statics { lift, tensions }

// How much the crew wants to spare. No factor is under 1, so no margin can hide a real failure.
pub data Margins {
  strength: Factor = 3,   // A part's strength, over its load.
  anchor: Factor = 1.5,   // The anchor's weight, over the pull on it.
  reserve: Reserve = 25,  // The kilograms of lift that should be left after a break.
}

pub Margins is Json

// Returns where the anchors at the foot of the stack begin. Those rest on the seabed, and all else
// hangs in the water, even an anchor that's higher up.
pub fn base_of(parts: [Part]) -> Size {
  claim result <= parts.size
  claim every index in result..parts.size { parts[index].kind == :anchor }
  claim result == 0 or parts[result - 1].kind != :anchor

  if parts.find_last_where(part => part.kind != :anchor) is some(index) { index + 1 } else { 0 }
}

// Says of each part whether it's slack, because nothing pulls up on the joint under it.
pub fn find_slack(parts: [Part]) -> List<Bool> {
  claim result.size == parts.size
  claim every index, is_slack in result {
    is_slack == (index < base_of(parts) and lift(parts[..index + 1]) <= 0)
  }

  (pulls, base) = (tensions(parts), base_of(parts))
  List.filled_by(parts.size, index => index < base and pulls[index + 1] <= 0)
}

pub type Grade = sound | under_margin | failing

// Grades a strength against a load, or an anchor's weight against the pull on it.
fn grade(capacity: Force, demand: Force, factor: Factor) -> Grade {
  claim result == due_grade(capacity, demand, factor)

  if demand >= capacity { return :failing }
  needed = i128(demand.units) * factor.units
  if needed > i128(capacity.units) * 10 { :under_margin } else { :sound }
}

spec fn due_grade(capacity: Force, demand: Force, factor: Factor) -> Grade {
  if demand < capacity and demand.units * factor.units <= capacity.units * 10 { return :sound }
  if demand < capacity { :under_margin } else { :failing }
}

pub data Loading { load: Force, grade: Grade }

// A part's load is the greater of those at its ends. A slack part may hang from a float that's
// lower down, so a negative tension counts as a pull too. Only the seabed carries an anchor's
// weight.
spec fn load_on(parts: [Part], index: Int) -> Force {
  (above, below) = (lift(parts[..index]), lift(parts[..index + 1]))
  if index < base_of(parts) {
    max(max(above, -above), max(below, -below))
  } else {
    max(max(above, below), 0)
  }
}

pub fn find_loadings(parts: [Part], factor: Factor) -> List<Loading> {
  claim result.size == parts.size
  claim every index, loading in result {
    loading.load == load_on(parts, index)
      and loading.grade == due_grade(parts[index].breaking_load(), loading.load, factor)
  }

  // Whatever the margin, a part that the floats above it would tear apart is never passed.
  claim every index, part in parts {
    if lift(parts[..index]) >= Force(part.strength) { result[index].grade == :failing }
  }

  (pulls, base) = (tensions(parts), base_of(parts))
  List.filled_by(parts.size, index => {
    (above, below) = (pulls[index], pulls[index + 1])
    load = if index < base { max(above.abs(), below.abs()) } else { max(max(above, below), 0) }
    Loading { load, grade: grade(parts[index].breaking_load(), load, factor) }
  })
}

pub data Hold { weight: Force, pull: Force, grade: Grade }

// Returns none if there's no anchor at the foot of the stack.
pub fn find_hold(parts: [Part], factor: Factor) -> Hold? {
  claim (result is none) == (parts.last()?.kind != some(Kind.anchor))
  claim if result is some(hold) {
    hold.weight == lift(parts[..base_of(parts)]) - lift(parts)
      and hold.pull == max(lift(parts[..base_of(parts)]), 0)
      and hold.grade == due_grade(hold.weight, hold.pull, factor)
  }

  // A mooring that would float away, anchor and all, is never said to hold.
  claim if lift(parts) >= 0 and result is some(hold) { hold.grade == :failing }

  (pulls, base) = (tensions(parts), base_of(parts))
  if base == parts.size { return none }
  (weight, pull) = (pulls[base] - pulls[parts.size], max(pulls[base], 0))
  Hold { weight, pull, grade: grade(weight, pull, factor) }
}

// The fewest whole kilograms of strength, or of anchor, that would pass.
pub fn least_sound(demand: Force, factor: Factor) -> Force {
  require demand >= 0
  claim due_grade(result, demand, factor) == :sound
  claim due_grade(result - 1, demand, factor) != :sound

  with_margin = Int((i128(demand.units) * factor.units + 999_999) / 1_000_000)
  Force(max(with_margin, demand.units / 100_000 + 1))
}
