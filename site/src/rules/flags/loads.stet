// The flags for a part that's too weak for its load, and an anchor that's too light or missing.
import ../figures { exact, kg }
import ../flags { Flag }
import ../safety { least_sound }
import ../survey { Row, Survey }
import ./specification { are_due, covers }

pub fn load_flags(survey: Survey) -> List<Flag> {
  claim are_due(result, survey)
  claim every index: Size { covers(result, :overloaded(index), survey) }

  survey.all.filter_map(row => load_flag(survey, row))
}

fn load_flag(survey: Survey, row: Row) -> Flag? {
  (load, grade, factor) = (row.loading.load, row.loading.grade, survey.margins.strength)
  if grade == :sound { return none }

  // A joint's two shackles have the same title.
  subject = if row.piece > 0 { "Piece {row.piece} of that joint" } else { "It" }
  Flag.always_shown(
    :overloaded(row.index),
    "{row.title()} {if grade == :failing { "would break" } else { "is overloaded" }}",
    "{subject} carries {kg(load)} and breaks at {row.part.strength.with_commas()} kg. "
      + "A margin of {exact(factor)}× needs {exact(least_sound(load, factor))} kg.",
    is_grave: grade == :failing,
  )
}

pub fn anchor_flag(survey: Survey) -> Flag? {
  hold = survey.hold else return Flag.always_shown(
    :no_anchor,
    "Nothing holds the mooring down",
    "The last part has to be an anchor.",
    is_grave: true,
  )

  if hold.grade == :sound { return none }
  (factor, is_grave) = (survey.margins.anchor, hold.grade == :failing)
  Flag(
    :light_anchor,
    [
      :words("The anchor is too light "),
      :words(if is_grave { "to hold" } else { "for its margin" }),
    ],
    [
      :words("It weighs "),
      :figure(kg(hold.weight)),
      :words(" in water, against a pull of "),
      :figure(kg(hold.pull)),
      :words(". A margin of "),
      :figure(exact(factor)),
      :words("× needs "),
      :figure(exact(least_sound(hold.pull, factor))),
      :words(" kg."),
    ],
    is_grave: is_grave,
  )
}
