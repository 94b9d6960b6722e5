// What comes back if the mooring parts at a joint, and the crew then lets go of the anchor.
import ./parts { Part }
import ./quantities { Force, Reserve }
import ./statics { lift, tensions }

// Each Force is the net buoyancy of the lower section, from the break down to the release.
pub type Outcome =
  | rises(Force)
  | marginal(Force)  // It floats, but with less than the reserve.
  | stays_down(Force)
  | below_release  // The release goes adrift with the upper section.
  | no_release

pub fn Outcome.label(self) -> Literal {
  match self {
    :rises(_) => "Floats back"
    :marginal(_) => "Barely floats"
    :stays_down(_) => "Stays down"
    :below_release => "Below the release"
    :no_release => "No release"
  }
}

pub fn Outcome.floats(self) -> Bool { self is :rises(_) | :marginal(_) }

pub fn Outcome.lift_left(self) -> Force? {
  if self is :rises(left) | :marginal(left) | :stays_down(left) { left } else { none }
}

// Returns the release that lets go of the anchor, which is the lowest.
pub fn release_of(parts: [Part]) -> Size? {
  claim (result is none) == not parts.any(part => part.kind == :release)
  claim if result is some(found) {
    found < parts.size
      and parts[found].kind == :release
      and every index in found + 1..parts.size { parts[index].kind != :release }
  }

  parts.find_last_where(part => part.kind == :release)
}

// Returns the outcome of a break at each joint. Joint 0 is the one under the first part.
pub fn outcomes(parts: [Part], reserve: Reserve) -> List<Outcome> {
  claim result.size == max(parts.size - 1, 0)
  claim every joint, outcome in result { is_true_of(outcome, parts, joint, reserve) }

  joints = max(parts.size - 1, 0)
  release = release_of(parts) else return List.filled(joints, Outcome.no_release)
  pulls = tensions(parts)
  List.filled_by(joints, joint => {
    if joint >= release { return Outcome.below_release }

    // The pull under the release, less the share of it that came from above the break.
    judge(pulls[release + 1] - pulls[joint + 1], reserve)
  })
}

fn judge(left: Force, reserve: Reserve) -> Outcome {
  if left <= 0 { return :stays_down(left) }
  if left < Force(reserve) { :marginal(left) } else { :rises(left) }
}

// The fewest whole kilograms of extra lift with which a break would pass.
pub fn lift_lacking(left: Force, reserve: Reserve) -> Int {
  claim passes(left + Force(1) * result, reserve)
  claim not passes(left + Force(1) * (result - 1), reserve)

  // Even with no reserve, a section that's exactly neutral stays down.
  least = max(Force(reserve).units, 1)
  (least - left.units).ceil_div(Force(1).units)
}

spec fn passes(left: Force, reserve: Reserve) -> Bool { left > 0 and left >= Force(reserve) }

// The lower section has the release itself in it, but nothing under that.
spec fn is_true_of(outcome: Outcome, parts: [Part], joint: Int, reserve: Reserve) -> Bool {
  release = release_of(parts) else return outcome == :no_release
  if joint >= release { return outcome == :below_release }
  left = lift(parts[joint + 1..release + 1])
  match outcome {
    :rises(shown) => shown == left and left > 0 and left >= Force(reserve)
    :marginal(shown) => shown == left and 0 < left < Force(reserve)
    :stays_down(shown) => shown == left and left <= 0
    else => false
  }
}
