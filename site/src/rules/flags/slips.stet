// The cautions about the two likely slips in filling in the table.
import ../flags { Flag }
import ../survey { Row, Survey }
import ./specification { are_due, covers }

pub fn slip_flags(survey: Survey) -> List<Flag> {
  claim are_due(result, survey)
  claim every index: Size { covers(result, :hanging_anchor(index), survey) }
  claim every index: Size { covers(result, :sinking_float(index), survey) }

  survey.all.filter_map(slip_flag)
}

fn slip_flag(row: Row) -> Flag? {
  if row.part.kind == :float and row.part.weight >= 0 {
    return Flag(
      :sinking_float(row.index),
      [:name(row.title()), :words(" doesn't float")],
      [:words("Type a float's lift as a negative weight in water.")],
    )
  }

  if row.part.kind != :anchor or row.is_on_seabed { return none }
  Flag(
    :hanging_anchor(row.index),
    [:name(row.title()), :words(" isn't on the seabed")],
    [:words("It has other parts below it, so it counts as a weight that hangs in the line.")],
  )
}
