// What's wrong with a mooring, in words, with what would put it right.
import ./figures { exact, kg, meters }
import ./parts { Force }
import ./safety { least_sound }
import ./survey { Row, Survey }

// A Size is the position of the row that's at fault.
pub type Fault =
  | slack(first: Size, last: Size)
  | overloaded(Size)
  | light_anchor
  | no_anchor
  | at_surface
  | no_release
  | hanging_anchor(Size)
  | sinking_float(Size)
  | unrecoverable
  | off_depth(Size)

pub data Flag { fault: Fault, is_grave: Bool, title: Text, detail: Text }

// Returns the grave flags first.
pub fn flags_of(survey: Survey) -> List<Flag> {
  if survey.rows.is_empty() { return [] }
  whole = [anchor_flag(survey), surface_flag(survey), recovery_flag(survey)]
  flags = slack_runs(survey.rows).map(((first, last)) => slack_flag(survey, first, last))
    + survey.rows.filter_map(row => load_flag(survey, row))
    + whole.filter_map(flag => flag)
    + survey.rows.filter_map(slip_flag)
    + if survey.can_stand() { survey.rows.filter_map(depth_flag) } else { [] }
  flags.sorted_by(flag => not flag.is_grave)
}

// Returns the first and last row of each slack section.
fn slack_runs(rows: [Row]) -> List<(Size, Size)> {
  var runs = List<(Size, Size)>()
  for at, row in rows {
    if not row.is_slack { continue }
    if at > 0 and rows[at - 1].is_slack { runs[runs.size - 1].1 = at } else { runs.push((at, at)) }
  }

  runs
}

fn slack_flag(survey: Survey, first: Size, last: Size) -> Flag {
  lowest = survey.rows[first..=last].map(row => row.stance.below).min()
    else panic("a section has at least one row")
  place = if first == last { survey.rows[first].title() } else { "parts {first + 1} to {last + 1}" }
  Flag {
    fault: :slack(first, last),
    is_grave: true,
    title: "Slack under {place}",
    detail: "Nothing holds this section up. It needs more than {kg(-lowest)} of extra lift above it.",
  }
}

fn load_flag(survey: Survey, row: Row) -> Flag? {
  (load, grade, factor) = (row.loading.load, row.loading.grade, survey.margins.strength)
  if grade == :sound { return none }
  Flag {
    fault: :overloaded(row.at),
    is_grave: grade == :failing,
    title: "{row.title()} {if grade == :failing { "would break" } else { "is overloaded" }}",
    detail: "It carries {kg(load)} and breaks at {row.part.strength.with_commas()} kg. "
      + "A margin of {exact(factor)}× needs {exact(least_sound(load, factor))} kg.",
  }
}

fn anchor_flag(survey: Survey) -> Flag? {
  hold = survey.hold else return Flag {
    fault: :no_anchor,
    is_grave: true,
    title: "Nothing holds the mooring down",
    detail: "The last part has to be an anchor.",
  }

  if hold.grade == :sound { return none }
  factor = survey.margins.anchor
  purpose = if hold.grade == :failing { "to hold" } else { "for its margin" }
  Flag {
    fault: :light_anchor,
    is_grave: hold.grade == :failing,
    title: "The anchor is too light {purpose}",
    detail: "It weighs {kg(hold.weight)} in water, against a pull of {kg(hold.pull)}. "
      + "A margin of {exact(factor)}× needs {exact(least_sound(hold.pull, factor))} kg.",
  }
}

fn surface_flag(survey: Survey) -> Flag? {
  top = (try survey.rows.first()).stance.top
  if top >= 0 { return none }
  Flag {
    fault: :at_surface,
    is_grave: true,
    title: "The mooring would go slack at the surface",
    detail: "It's {exact(-top)} m taller than the water is deep, and a float can't lift in the air.",
  }
}

fn recovery_flag(survey: Survey) -> Flag? {
  release = survey.release else return Flag {
    fault: :no_release,
    is_grave: false,
    title: "There's no release",
    detail: "Without one, the anchor can't be let go.",
  }

  // No float can be put under the joint that's on the release itself, so that one isn't flagged.
  doubtful = survey.rows.count(row => row.at + 1 < release and row.if_broken is not some(:rises(_)))
  if doubtful == 0 { return none }
  Flag {
    fault: :unrecoverable,
    is_grave: false,
    title: "A break could leave gear on the seabed",
    detail: "There's too little lift left below {doubtful.with_noun("joint", "joints")}. "
      + "Add floats just above the release.",
  }
}

// Catches the two likely slips in filling in the table.
fn slip_flag(row: Row) -> Flag? {
  if row.part.kind == :float and row.part.weight >= 0 {
    return Flag {
      fault: :sinking_float(row.at),
      is_grave: false,
      title: "{row.title()} doesn't float",
      detail: "Type a float's lift as a negative weight in water.",
    }
  }

  if row.part.kind != :anchor or row.is_on_seabed { return none }
  Flag {
    fault: :hanging_anchor(row.at),
    is_grave: false,
    title: "{row.title()} isn't on the seabed",
    detail: "It has other parts below it, so it counts as a weight that hangs in the line.",
  }
}

fn depth_flag(row: Row) -> Flag? {
  (miss, desired) = (try row.miss(), try row.desired)
  Flag {
    fault: :off_depth(row.at),
    is_grave: false,
    title: "{row.title()} is {meters(miss.abs())} too {if miss > 0 { "deep" } else { "shallow" }}",
    detail: "Its desired depth is {exact(desired)} m. The Depths tab can recut its line.",
  }
}
