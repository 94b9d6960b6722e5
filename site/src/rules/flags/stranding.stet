// The cautions about what would stay on the seabed.
import ../flags { Flag }
import ../shortfall { shortfall_of }
import ../survey { Row, Survey }
import ./specification { are_due, covers }

pub fn recovery_flag(survey: Survey) -> Flag? {
  if survey.release is none {
    return Flag {
      fault: :no_release,
      is_grave: false,
      title: "There's no release",
      detail: "Without one, the anchor can't be let go.",
    }
  }

  shortfall = try shortfall_of(survey)
  worst = shortfall.worst
  joints = shortfall.joint_count.with_noun("joint", "joints")
  lacking = shortfall.lacking.with_commas()
  Flag {
    fault: :unrecoverable,
    is_grave: false,
    title: "A break could leave gear on the seabed",
    detail: "There's too little lift left below {joints}. "
      + "The worst is under row {worst.at + 1} ({worst.part.name}), "
      + "and needs {lacking} kg more. Add floats just above the release.",
    figures: [joints, lacking],
  }
}

pub fn stranded_flags(survey: Survey) -> List<Flag> {
  claim are_due(result, survey)
  claim every at: Size { covers(result, :below_release(at), survey) }

  release = survey.release else return []
  survey.all.filter_map(row => stranded_flag(row, release))
}

fn stranded_flag(row: Row, release: Size) -> Flag? {
  if row.index <= release or row.part.kind is not :instrument | :float { return none }
  Flag {
    fault: :below_release(row.index),
    is_grave: false,
    title: "{row.title()} would stay on the seabed",
    detail: "It would be left behind with the anchor. Move it above the release.",
  }
}
