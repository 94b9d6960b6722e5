// What the page shows of a sheet. The claims go all the way from the parts that were typed to the
// flags, and speak of lifts and strengths, and not of the findings in between. Their
// parts are the rows and every piece of hardware alike.
import ./acceptance { accepting_hides_no_danger, is_covered, some_break_leaves_gear }
import ./flags { Flag, flags_of }
import ./flags/specification {
  flags_follow_breaks, flags_follow_findings, flags_follow_release, is_flagged, is_red,
  is_red_slack,
}
import ./mooring { Mooring }
import ./parts { Part }
import ./quantities { Force, Reserve }
import ./recovery { outcomes, release_of }
import ./safety { base_of }
import ./statics { lift }
import ./survey { Survey }

// `flags` leaves out the cautions that are in `accepted`.
pub data Assessment { survey: Survey, flags: List<Flag>, accepted: List<Flag> }

pub fn Assessment.new(mooring: Mooring) -> Assessment {
  spec parts = mooring.stack.all_parts()
  spec base = base_of(parts)
  spec margins = mooring.margins

  // What's proved of the survey and of its flags is true of these, with nothing left out.
  claim identical(result.survey, Survey(mooring))
  claim result.flags
    == flags_of(result.survey).filter(flag => not is_covered(flag, result.survey, mooring.accepted))
  claim result.accepted
    == flags_of(result.survey).filter(flag => is_covered(flag, result.survey, mooring.accepted))

  // No flag is set aside unless the crew accepted it on that row, and with those figures.
  claim every flag in result.accepted {
    not flag.is_grave and any seen in mooring.accepted { seen.is_of(flag, result.survey) }
  }

  // Each joint's tension includes every part above it.
  claim result.survey.all.size == parts.size
  claim every index, row in result.survey.all {
    row.part == parts[index] and row.stance.below == pull_under(parts, index)
  }

  // A part that hangs in the water is in a red slack section just when nothing pulls up under it.
  claim every index in 0..base {
    is_red_slack(result.flags, index) == (pull_under(parts, index) <= 0)
  }

  // The parts on both sides of a joint have to bear its pull. One that can't is red, whatever the
  // margin, and one that can't with the crew's margin is flagged.
  claim every index, part in parts {
    if greater_pull(parts, index) >= Force(part.strength) {
      is_red(result.flags, :overloaded(index))
    }
  }

  claim every index, part in parts {
    if greater_pull(parts, index) * margins.strength.units > Force(part.strength) * 10 {
      is_flagged(result.flags, :overloaded(index))
    }
  }

  // A mooring with no anchor is red, and so is one that would float away, anchor and all. An
  // anchor that holds but misses its margin is flagged, unless the crew has accepted that.
  claim if 0 < parts.size == base { is_red(result.flags, :no_anchor) }
  claim if base < parts.size and lift(parts) >= 0 { is_red(result.flags, :light_anchor) }
  claim if base < parts.size
      and lift(parts[..base]) > 0
      and lift(parts[..base]) * margins.anchor.units > (lift(parts[..base]) - lift(parts)) * 10 {
    is_flagged(result.flags, :light_anchor) or is_flagged(result.accepted, :light_anchor)
  }

  // An instrument or a float that would stay on the seabed is always flagged, whether it's below
  // the release or a break above the release would leave it there.
  claim every index, part in parts {
    if part.kind is :instrument | :float {
      match release_of(parts) {
        none => is_flagged(result.flags, :no_release)
        some(release) => is_flagged(result.flags, :below_release(index)) == (index > release)
      }
    }
  }

  claim if release_of(parts) is some(release) {
    every index in 0..release {
      every joint in 0..index {
        if parts[index].kind is :instrument | :float and lift(parts[joint + 1..release + 1]) <= 0 {
          is_flagged(result.flags, :unrecoverable)
        }
      }
    }
  }

  // A break is never said to float back if it wouldn't, wherever in that joint's hardware it parts.
  claim floats_wherever_it_parts(result.survey, parts)

  // The upper section is said to surface just when it would, wherever in that hardware it parts.
  claim surfaces_wherever_it_parts(result.survey, parts)

  // The depths are given as known just when there's no red flag.
  claim if parts.size > 0 {
    result.survey.can_stand() == every flag in result.flags { not flag.is_grave }
  }

  survey = Survey(mooring)
  proof breaks_take_the_worst_case(survey, parts, margins.reserve)
  proof upper_sections_take_the_worst_case(survey, parts)
  prove every index, row in survey.all {
    row.is_slack == (index < base and pull_under(parts, index) <= 0)
  }

  prove every index, row in survey.all { row.loading.load >= greater_pull(parts, index) }
  prove every index, row in survey.all {
    if row.loading.load >= Force(parts[index].strength) { row.loading.grade == :failing }
  }

  prove every index, row in survey.all {
    if row.loading.grade == :sound {
      row.loading.load * margins.strength.units <= Force(parts[index].strength) * 10
    }
  }

  prove if base < parts.size
      and lift(parts[..base]) > 0
      and lift(parts[..base]) * margins.anchor.units > (lift(parts[..base]) - lift(parts)) * 10 {
    survey.hold is some(hold) and hold.grade != :sound
  }

  flags = flags_of(survey)
  proof if parts.size > 0 { flags_follow_findings(flags, survey) }
  proof flags_follow_release(flags, survey)
  proof flags_follow_breaks(flags, survey)
  prove if release_of(parts) is some(release) {
    every index in 0..release {
      every joint in 0..index {
        if parts[index].kind is :instrument | :float and lift(parts[joint + 1..release + 1]) <= 0 {
          is_flagged(flags, :unrecoverable) and some_break_leaves_gear(survey)
        }
      }
    }
  }

  proof accepting_hides_no_danger(flags, survey, mooring.accepted)
  Assessment {
    survey,
    flags: flags.filter(flag => not is_covered(flag, survey, mooring.accepted)),
    accepted: flags.filter(flag => is_covered(flag, survey, mooring.accepted)),
  }
}

spec fn floats_wherever_it_parts(survey: Survey, parts: [Part]) -> Bool {
  every index, above in survey.all {
    if survey.rows[above.at].if_broken is some(:rises(_) | :marginal(_)) {
      release_of(parts) is some(release)
        and index < release
        and lift(parts[index + 1..release + 1]) > 0
    }
  }
}

spec fn surfaces_wherever_it_parts(survey: Survey, parts: [Part]) -> Bool {
  every at in 0..survey.rows.size {
    survey.upper_surfaces(at) == every index, above in survey.all {
      if above.at == at { pull_under(parts, index) > 0 }
    }
  }
}

proof fn breaks_take_the_worst_case(survey: Survey, parts: [Part], reserve: Reserve) {
  require survey.all.size == parts.size and survey.has_joints_of(parts)
  require outcomes(parts, reserve) returns _
  require every index, row in survey.all {
    if row.piece == 0 { row.if_broken == outcomes(parts, reserve).get(index) }
  }

  claim floats_wherever_it_parts(survey, parts)

  // A break that would sink has a row at or above it that's said to stay down.
  claim if release_of(parts) is some(release) {
    every index in 0..release {
      row = index - survey.all[index].piece
      if lift(parts[index + 1..release + 1]) <= 0 {
        0 <= row <= index
          and survey.all[row].piece == 0
          and survey.all[row].if_broken is some(:stays_down(_))
      }
    }
  }
}

proof fn upper_sections_take_the_worst_case(survey: Survey, parts: [Part]) {
  require survey.all.size == parts.size and survey.has_joints_of(parts)
  require every index, row in survey.all { row.stance.below == pull_under(parts, index) }

  claim surfaces_wherever_it_parts(survey, parts)
}

spec fn pull_under(parts: [Part], index: Int) -> Force { lift(parts[..index + 1]) }

// Of the pulls in the joints at a part's two ends. There's no joint under the last part.
spec fn greater_pull(parts: [Part], index: Int) -> Force {
  above = pull_under(parts, index - 1)
  if index + 1 < parts.size { max(above, pull_under(parts, index)) } else { above }
}
