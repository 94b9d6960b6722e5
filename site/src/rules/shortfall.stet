// The breaks that would leave too little lift, and the worst of them.
import ./flags/specification { is_only_tackle }
import ./quantities { Force }
import ./recovery { lift_lacking }
import ./survey { Row, Survey }

pub data Shortfall {
  joint_count: Size,
  worst: Row,    // The row above the joint that has the least lift below it.
  lacking: Int,  // The whole kilograms of lift that it needs.
}

// Returns none if every joint that counts has enough lift below it, or if there's no release.
pub fn shortfall_of(survey: Survey) -> Shortfall? {
  joints = doubtful_joints(survey.all, try survey.release_index)
  worst = try worst_of(joints)
  lacking = lift_lacking(lift_below(worst), survey.margins.reserve)
  Shortfall { joint_count: joints.size, worst, lacking }
}

// Returns the row above each joint that the caution about breaks counts.
fn doubtful_joints(all: [Row], release_index: Size) -> List<Row> {
  proved require every index, row in all { row.index == index }
  claim result == all.filter(
    row => row.piece == 0
      and row.if_broken is not some(:rises(_))
      and not is_only_tackle(all, row.index, release_index)
  )

  // Floats are shackled or chained to their release, and no lift could help a break in that tackle.
  last_above_tackle = all.find_last_where(
    row => row.index < release_index and row.part.kind is not :fitting | :chain | :release
  ) else return []
  all.filter(
    row => row.index < last_above_tackle and row.piece == 0 and row.if_broken is not some(:rises(_))
  )
}

// Of joints that are tied, this is the highest.
fn worst_of(joints: [Row]) -> Row? {
  claim (result is none) == joints.is_empty()
  claim if result is some(worst) {
    joints.has(worst) and every other in joints {
      lift_below(worst) < lift_below(other)
        or (lift_below(worst) == lift_below(other) and worst.index <= other.index)
    }
  }

  joints.min_by(row => (lift_below(row), row.index))
}

fn lift_below(row: Row) -> Force {
  row.if_broken?.lift_left() else panic("a joint above the release has a lift")
}
