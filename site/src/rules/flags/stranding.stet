// The cautions about what would stay on the seabed.
import ../flags { Flag }
import ../shortfall { shortfall_of }
import ../survey { Row, Survey }
import ./specification { are_due, covers }

pub fn recovery_flag(survey: Survey) -> Flag? {
  if survey.release_index is none {
    return Flag(
      :no_release,
      [:words("There's no release")],
      [:words("Without one, the anchor can't be let go.")],
    )
  }

  shortfall = try shortfall_of(survey)
  Flag(
    :unrecoverable,
    [:words("A break could leave gear on the seabed")],
    [
      :words("There's too little lift left below "),
      :figure(shortfall.joint_count.with_noun("joint", "joints")),
      :words(". The worst is under "),
      :name("row {shortfall.worst.at + 1} ({shortfall.worst.part.name})"),
      :words(", and needs "),
      :figure(shortfall.lacking.with_commas()),
      :words(" kg more. Add floats just above the release."),
    ],
  )
}

pub fn stranded_flags(survey: Survey) -> List<Flag> {
  claim are_due(result, survey)
  claim every index: Size { covers(result, :below_release(index), survey) }

  release_index = survey.release_index else return []
  survey.all.filter_map(row => stranded_flag(row, release_index))
}

fn stranded_flag(row: Row, release_index: Size) -> Flag? {
  if row.index <= release_index or row.part.kind is not :instrument | :float { return none }
  Flag.always_shown(
    :below_release(row.index),
    "{row.title()} would stay on the seabed",
    "It would be left behind with the anchor. Move it above the release.",
  )
}
