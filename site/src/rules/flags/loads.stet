// The flags for a part that's too weak for its load, and an anchor that's too light or missing.
import ../figures { exact, kg }
import ../flags { Flag }
import ../safety { least_sound }
import ../survey { Row, Survey }
import ./specification { are_due, covers }

pub fn load_flags(survey: Survey) -> List<Flag> {
  claim are_due(result, survey)
  claim every at: Size { covers(result, :overloaded(at), survey) }

  survey.all.filter_map(row => load_flag(survey, row))
}

fn load_flag(survey: Survey, row: Row) -> Flag? {
  (load, grade, factor) = (row.loading.load, row.loading.grade, survey.margins.strength)
  if grade == :sound { return none }

  // A joint's two shackles have the same title.
  subject = if row.piece > 0 { "Piece {row.piece} of that joint" } else { "It" }
  Flag {
    fault: :overloaded(row.index),
    is_grave: grade == :failing,
    title: "{row.title()} {if grade == :failing { "would break" } else { "is overloaded" }}",
    detail: "{subject} carries {kg(load)} and breaks at {row.part.strength.with_commas()} kg. "
      + "A margin of {exact(factor)}× needs {exact(least_sound(load, factor))} kg.",
  }
}

pub fn anchor_flag(survey: Survey) -> Flag? {
  hold = survey.hold else return Flag {
    fault: :no_anchor,
    is_grave: true,
    title: "Nothing holds the mooring down",
    detail: "The last part has to be an anchor.",
  }

  if hold.grade == :sound { return none }
  factor = survey.margins.anchor
  (weight, pull) = (kg(hold.weight), kg(hold.pull))
  (margin, needed) = (exact(factor), exact(least_sound(hold.pull, factor)))
  purpose = if hold.grade == :failing { "to hold" } else { "for its margin" }
  Flag {
    fault: :light_anchor,
    is_grave: hold.grade == :failing,
    title: "The anchor is too light {purpose}",
    detail: "It weighs {weight} in water, against a pull of {pull}. "
      + "A margin of {margin}× needs {needed} kg.",
    figures: [weight, pull, margin, needed],
  }
}
