// The flag for each section that nothing holds up.
import ../figures { kg }
import ../flags { Flag }
import ../survey { Row, Survey }
import ./specification { are_due, is_red_slack, is_section }

pub fn slack_flags(survey: Survey) -> List<Flag> {
  claim are_due(result, survey)
  claim every index, row in survey.all {
    if row.is_slack { is_red_slack(result, index) }
  }

  slack_runs(survey.all).map(((first, last)) => slack_flag(survey, first, last))
}

fn slack_flag(survey: Survey, first: Size, last: Size) -> Flag {
  lowest = survey.all[first..=last].map(row => row.stance.below).min()
    else panic("a section has at least one row")
  (top, bottom) = (survey.all[first], survey.all[last])
  Flag.always_shown(
    :slack(first, last),
    slack_title(top, bottom),
    "Nothing holds this section up. It needs more than {kg(-lowest)} of extra lift above it."
      + if top.piece > 0 { " It begins at piece {top.piece} of its joint." } else { "" },
    is_grave: true,
  )
}

fn slack_title(top: Row, bottom: Row) -> Text {
  if top.index == bottom.index {
    if top.piece > 0 { "{top.title()} is slack" } else { "Slack under {top.title()}" }
  } else if top.piece > 0 or bottom.piece > 0 {
    "Slack from {top.title()} to {bottom.title()}"
  } else {
    "Slack under parts {top.at + 1} to {bottom.at + 1}"
  }
}

// Returns the first and last row of each slack section.
fn slack_runs(rows: [Row]) -> List<(Size, Size)> {
  claim every run in result { is_section(rows, run.0, run.1) }
  claim every index, row in rows {
    if row.is_slack {
      any run in result { run.0 <= index <= run.1 }
    }
  }

  var runs = List<(Size, Size)>()
  for index, row in rows {
    invariant every run in runs {
      run.0 <= run.1 < index
        and (every inside in run.0..=run.1 { rows[inside].is_slack })
        and (run.0 == 0 or not rows[run.0 - 1].is_slack)
        and (run.1 + 1 == index or not rows[run.1 + 1].is_slack)
    }

    invariant every later in 0..runs.size {
      every earlier in 0..later { runs[earlier].1 < runs[later].0 }
    }

    invariant if index > 0 and rows[index - 1].is_slack {
      runs.size > 0 and runs[runs.size - 1].1 == index - 1
    }

    invariant every done in 0..index {
      if rows[done].is_slack {
        any run in runs { run.0 <= done <= run.1 }
      }
    }

    if not row.is_slack { continue }
    if index > 0 and rows[index - 1].is_slack {
      runs[runs.size - 1].1 = index
    } else {
      runs.push((index, index))
    }
  }

  runs
}
