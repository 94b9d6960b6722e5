// What's wrong with a mooring, in words, with what would put it right.
import ./figures { exact, kg, meters }
import ./flags/specification {
  are_complete, are_due, covers, covers_either, is_red_slack, is_section,
}
import ./parts
import ./safety { least_sound }
import ./shortfall { shortfall_of }
import ./survey { Row, Survey }

// A Size is the position of what's at fault, among all the parts, hardware included.
pub type Fault =
  | slack(first: Size, last: Size)
  | overloaded(Size)
  | light_anchor
  | no_anchor
  | at_surface
  | no_release
  | below_release(Size)
  | hanging_anchor(Size)
  | sinking_float(Size)
  | unrecoverable
  | off_depth(Size)

// A flag that can be accepted lists the figures in its words, as they're written there, other than
// a row's number. An acceptance lapses if any of them changes.
pub data Flag { fault: Fault, is_grave: Bool, title: Text, detail: Text, figures: List<Text> = [] }

// Returns the grave flags first.
pub fn flags_of(survey: Survey) -> List<Flag> {
  claim are_due(result, survey) and are_complete(result, survey)
  claim every at in 1..result.size { result[at - 1].is_grave or not result[at].is_grave }

  if survey.all.is_empty() { return [] }
  (slack, loads, whole) = (slack_flags(survey), load_flags(survey), whole_mooring_flags(survey))
  (stranded, slips, depths) = (stranded_flags(survey), slip_flags(survey), depth_flags(survey))
  prove every fault: Fault {
    match fault {
      :slack(_, _) => true
      :overloaded(_) => covers(loads, fault, survey)
      :below_release(_) => covers(stranded, fault, survey)
      :hanging_anchor(_) | :sinking_float(_) => covers(slips, fault, survey)
      :off_depth(_) => covers(depths, fault, survey)
      else => covers(whole, fault, survey)
    }
  }

  // Joining the lists loses no flag. Saying so for each in turn keeps the proof quick.
  proof covers_either(slack, loads, survey)
  proof covers_either(slack + loads, whole, survey)
  proof covers_either(slack + loads + whole, stranded, survey)
  proof covers_either(slack + loads + whole + stranded, slips, survey)
  proof covers_either(slack + loads + whole + stranded + slips, depths, survey)
  flags = slack + loads + whole + stranded + slips + depths
  prove are_complete(flags, survey)
  grave_first(flags)
}

fn grave_first(flags: [Flag]) -> List<Flag> {
  claim every flag in result {
    any other in flags { other == flag }
  }

  claim every flag in flags {
    any other in result { other == flag }
  }

  claim every at in 1..result.size { result[at - 1].is_grave or not result[at].is_grave }

  flags.sorted_by(flag => not flag.is_grave)
}

fn slack_flags(survey: Survey) -> List<Flag> {
  claim are_due(result, survey)
  claim every at, row in survey.all {
    if row.is_slack { is_red_slack(result, at) }
  }

  slack_runs(survey.all).map(((first, last)) => slack_flag(survey, first, last))
}

fn load_flags(survey: Survey) -> List<Flag> {
  claim are_due(result, survey)
  claim every at: Size { covers(result, :overloaded(at), survey) }

  survey.all.filter_map(row => load_flag(survey, row))
}

fn whole_mooring_flags(survey: Survey) -> List<Flag> {
  proved require not survey.all.is_empty()
  claim are_due(result, survey)
  claim covers(result, :light_anchor, survey) and covers(result, :no_anchor, survey)
  claim covers(result, :at_surface, survey)
  claim covers(result, :no_release, survey) and covers(result, :unrecoverable, survey)

  [anchor_flag(survey), surface_flag(survey), recovery_flag(survey)].filter_map(flag => flag)
}

fn stranded_flags(survey: Survey) -> List<Flag> {
  claim are_due(result, survey)
  claim every at: Size { covers(result, :below_release(at), survey) }

  release = survey.release else return []
  survey.all.filter_map(row => stranded_flag(row, release))
}

fn slip_flags(survey: Survey) -> List<Flag> {
  claim are_due(result, survey)
  claim every at: Size { covers(result, :hanging_anchor(at), survey) }
  claim every at: Size { covers(result, :sinking_float(at), survey) }

  survey.all.filter_map(slip_flag)
}

fn depth_flags(survey: Survey) -> List<Flag> {
  claim are_due(result, survey)
  claim every at: Size { covers(result, :off_depth(at), survey) }

  if survey.can_stand() { survey.all.filter_map(depth_flag) } else { [] }
}

// Returns the first and last row of each slack section.
fn slack_runs(rows: [Row]) -> List<(Size, Size)> {
  claim every run in result { is_section(rows, run.0, run.1) }
  claim every at, row in rows {
    if row.is_slack {
      any run in result { run.0 <= at <= run.1 }
    }
  }

  var runs = List<(Size, Size)>()
  for at, row in rows {
    invariant every run in runs {
      run.0 <= run.1 < at
        and (every inside in run.0..=run.1 { rows[inside].is_slack })
        and (run.0 == 0 or not rows[run.0 - 1].is_slack)
        and (run.1 + 1 == at or not rows[run.1 + 1].is_slack)
    }

    invariant every later in 0..runs.size {
      every earlier in 0..later { runs[earlier].1 < runs[later].0 }
    }

    invariant if at > 0 and rows[at - 1].is_slack {
      runs.size > 0 and runs[runs.size - 1].1 == at - 1
    }

    invariant every done in 0..at {
      if rows[done].is_slack {
        any run in runs { run.0 <= done <= run.1 }
      }
    }

    if not row.is_slack { continue }
    if at > 0 and rows[at - 1].is_slack { runs[runs.size - 1].1 = at } else { runs.push((at, at)) }
  }

  runs
}

fn slack_flag(survey: Survey, first: Size, last: Size) -> Flag {
  lowest = survey.all[first..=last].map(row => row.stance.below).min()
    else panic("a section has at least one row")
  (top, bottom) = (survey.all[first], survey.all[last])
  Flag {
    fault: :slack(first, last),
    is_grave: true,
    title: slack_title(top, bottom),
    detail: "Nothing holds this section up. It needs more than {kg(-lowest)} of extra lift above it."
      + if top.piece > 0 { " It begins at piece {top.piece} of its joint." } else { "" },
  }
}

fn slack_title(top: Row, bottom: Row) -> Text {
  if top.index == bottom.index {
    if top.piece > 0 { "{top.title()} is slack" } else { "Slack under {top.title()}" }
  } else if top.piece > 0 or bottom.piece > 0 {
    "Slack from {top.title()} to {bottom.title()}"
  } else {
    "Slack under parts {top.at + 1} to {bottom.at + 1}"
  }
}

fn load_flag(survey: Survey, row: Row) -> Flag? {
  (load, grade, factor) = (row.loading.load, row.loading.grade, survey.margins.strength)
  if grade == :sound { return none }

  // A joint's two shackles have the same title.
  subject = if row.piece > 0 { "Piece {row.piece} of that joint" } else { "It" }
  Flag {
    fault: :overloaded(row.index),
    is_grave: grade == :failing,
    title: "{row.title()} {if grade == :failing { "would break" } else { "is overloaded" }}",
    detail: "{subject} carries {kg(load)} and breaks at {row.part.strength.with_commas()} kg. "
      + "A margin of {exact(factor)}× needs {exact(least_sound(load, factor))} kg.",
  }
}

fn anchor_flag(survey: Survey) -> Flag? {
  hold = survey.hold else return Flag {
    fault: :no_anchor,
    is_grave: true,
    title: "Nothing holds the mooring down",
    detail: "The last part has to be an anchor.",
  }

  if hold.grade == :sound { return none }
  factor = survey.margins.anchor
  (weight, pull) = (kg(hold.weight), kg(hold.pull))
  (margin, needed) = (exact(factor), exact(least_sound(hold.pull, factor)))
  purpose = if hold.grade == :failing { "to hold" } else { "for its margin" }
  Flag {
    fault: :light_anchor,
    is_grave: hold.grade == :failing,
    title: "The anchor is too light {purpose}",
    detail: "It weighs {weight} in water, against a pull of {pull}. "
      + "A margin of {margin}× needs {needed} kg.",
    figures: [weight, pull, margin, needed],
  }
}

fn surface_flag(survey: Survey) -> Flag? {
  top = (try survey.all.first()).stance.top
  if top >= 0 { return none }
  Flag {
    fault: :at_surface,
    is_grave: true,
    title: "The mooring would go slack at the surface",
    detail: "It's {exact(-top)} m taller than the water is deep, and a float can't lift in the air.",
  }
}

fn recovery_flag(survey: Survey) -> Flag? {
  if survey.release is none {
    return Flag {
      fault: :no_release,
      is_grave: false,
      title: "There's no release",
      detail: "Without one, the anchor can't be let go.",
    }
  }

  shortfall = try shortfall_of(survey)
  worst = shortfall.worst
  joints = shortfall.joint_count.with_noun("joint", "joints")
  lacking = shortfall.lacking.with_commas()
  Flag {
    fault: :unrecoverable,
    is_grave: false,
    title: "A break could leave gear on the seabed",
    detail: "There's too little lift left below {joints}. "
      + "The worst is under row {worst.at + 1} ({worst.part.name}), "
      + "and needs {lacking} kg more. Add floats just above the release.",
    figures: [joints, lacking],
  }
}

fn stranded_flag(row: Row, release: Size) -> Flag? {
  if row.index <= release or row.part.kind is not :instrument | :float { return none }
  Flag {
    fault: :below_release(row.index),
    is_grave: false,
    title: "{row.title()} would stay on the seabed",
    detail: "It would be left behind with the anchor. Move it above the release.",
  }
}

// Catches the two likely slips in filling in the table.
fn slip_flag(row: Row) -> Flag? {
  if row.part.kind == :float and row.part.weight >= 0 {
    return Flag {
      fault: :sinking_float(row.index),
      is_grave: false,
      title: "{row.title()} doesn't float",
      detail: "Type a float's lift as a negative weight in water.",
    }
  }

  if row.part.kind != :anchor or row.is_on_seabed { return none }
  Flag {
    fault: :hanging_anchor(row.index),
    is_grave: false,
    title: "{row.title()} isn't on the seabed",
    detail: "It has other parts below it, so it counts as a weight that hangs in the line.",
  }
}

fn depth_flag(row: Row) -> Flag? {
  (miss, desired) = (try row.miss(), exact(try row.desired))
  distance = "{meters(miss.abs())} too {if miss > 0 { "deep" } else { "shallow" }}"
  Flag {
    fault: :off_depth(row.index),
    is_grave: false,
    title: "{row.title()} is {distance}",
    detail: "Its desired depth is {desired} m. The Depths tab can recut its line.",
    figures: [distance, desired],
  }
}
