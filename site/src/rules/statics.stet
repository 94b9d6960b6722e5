// Tensions, stretch and depths in still water. Parts are always listed from the top down.
import ./parts { Part }
import ./quantities { Force, Meters }

// The net buoyancy of some parts, which is negative if they'd sink.
pub spec fn lift(parts: [Part]) -> Force { -parts.sum(part => part.wet_weight()) }

// Returns the pull on the top of each part, and then the pull under the last one.
pub fn tensions(parts: [Part]) -> List<Force> {
  claim result.size == parts.size + 1
  claim every index in 0..=parts.size { result[index] == lift(parts[..index]) }

  var pulls: List<Force> = [0]
  for index, part in parts { pulls.push(pulls[index] - part.wet_weight()) }

  pulls
}

// Stretch is in proportion to the mean of the tensions at the two ends. A line can't push, and
// can't carry more than its strength, so each end's tension is held within those.
pub fn stretch(part: Part, above: Force, below: Force) -> Meters {
  claim result >= 0
  claim if part.stretch == 0 or (above <= 0 and below <= 0) { result == 0 }

  // It's length × stretch at break × mean tension ÷ strength, to the nearest centimeter.
  claim is_rounding_of(
    result.units,
    part.length.units * part.stretch.units * (carried(part, above) + carried(part, below)),
    1000 * 2 * Force(part.strength).units,
  )

  // However hard it's pulled, it's never longer than it would be when it broke.
  claim result.units * 1000 <= part.length.units * part.stretch.units + 500

  limit = part.breaking_load().units
  both_ends = above.units.clamp(0, limit) + below.units.clamp(0, limit)
  numerator = i128(part.length.units) * part.stretch.units * both_ends
  denominator = i128(limit) * 2 * 1000  // A stretch is counted in thousandths.
  Meters.units(Int((numerator + denominator / 2) / denominator))
}

spec fn carried(part: Part, tension: Force) -> Int {
  if tension < 0 { 0 } else { min(tension, Force(part.strength)).units }
}

// Whether this is the whole number that's nearest to a fraction. A half goes up.
spec fn is_rounding_of(whole: Int, numerator: Int, denominator: Int) -> Bool {
  (2 * whole - 1) * denominator <= 2 * numerator < (2 * whole + 1) * denominator
}

// How one part stands in the water. `top` and `bottom` are depths.
pub data Stance { above: Force, below: Force, stretch: Meters, top: Meters, bottom: Meters }
  where top <= bottom

// A part's depth is that of its middle.
pub fn Stance.depth(self) -> Meters {
  // It's as far from one end as from the other, but for an odd centimeter, which goes below it.
  claim 0 <= (@bottom - result) - (result - @top) <= 0.01

  @top + (@bottom - @top).div(2, :down)
}

spec fn Stance.fits(self, part: Part) -> Bool {
  @stretch == stretch(part, @above, @below) and @bottom - @top == part.length + @stretch
}

// Stands the parts on the seabed, one on another.
pub fn stand(parts: [Part], water_depth: Meters) -> List<Stance> {
  claim result.size == parts.size

  // Each joint's tension includes every part above it.
  claim every index, stance in result {
    stance.above == lift(parts[..index]) and stance.below == lift(parts[..index + 1])
  }

  // Each part takes up its stretched length, with no gaps, and the last ends at the seabed.
  claim every index, stance in result { stance.fits(parts[index]) }
  claim every index in 1..result.size { result[index].top == result[index - 1].bottom }
  claim if result.last() is some(lowest) { lowest.bottom == water_depth }

  // No part reaches above one that's listed before it.
  claim every lower, stance in result {
    every upper in 0..lower { result[upper].bottom <= stance.top }
  }

  pulls = tensions(parts)
  var stances = List<Stance>(), bottom = water_depth
  for index, part in reverse parts {
    invariant bottom == (stances.first()?.top else water_depth)
    invariant every done, stance in stances {
      stance.above == pulls[index + done]
        and stance.below == pulls[index + done + 1]
        and stance.fits(parts[index + done])
    }

    (above, below) = (pulls[index], pulls[index + 1])
    extra = stretch(part, above, below)
    top = bottom - part.length - extra
    stances.insert(0, Stance { above, below, stretch: extra, top, bottom })
    bottom = top
  }

  stances
}
