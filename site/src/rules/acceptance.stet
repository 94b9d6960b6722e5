// The cautions that the crew can live with, and which flags its acceptances cover.
import json { Json }
import ./flags { Fault, Flag }
import ./flags/specification { are_due, is_flagged, is_red, is_red_slack }
import ./shortfall { shortfall_of }
import ./survey { Row, Survey }

pub type Concern = anchor_margin | no_release | breaks | hanging_anchor | sinking_float | off_depth

pub Concern is Json

// A caution as a sheet keeps it once it's accepted. It has its row's id, and not the number or the
// name, since those may change. One about the whole mooring has no row.
pub data Caution { concern: Concern, row_id: Int?, figures: List<Text> }

pub Caution is Json

// Returns none for a flag that can't be accepted. That's a red one, an overload, or one about an
// instrument or a float that would stay on the seabed, since those are always flagged.
pub fn caution_of(flag: Flag, survey: Survey) -> Caution? {
  claim (result is none) == is_always_flagged(flag, survey)
  claim if result is some(caution) { caution.is_of(flag, survey) }

  if flag.is_grave { return none }
  match flag.fault {
    :off_depth(index) => about(:off_depth, survey.all[index].id, flag)
    :hanging_anchor(index) => about(:hanging_anchor, survey.all[index].id, flag)
    :sinking_float(index) => about(:sinking_float, survey.all[index].id, flag)
    :light_anchor => about(:anchor_margin, none, flag)
    :no_release if not survey.all.any(is_gear) => about(:no_release, none, flag)
    :unrecoverable if not can_break_strand_gear(survey) =>
      about(:breaks, shortfall_of(survey)?.worst.id, flag)
    else => none
  }
}

pub spec fn is_always_flagged(flag: Flag, survey: Survey) -> Bool {
  flag.is_grave or match flag.fault {
    :off_depth(_) | :hanging_anchor(_) | :sinking_float(_) | :light_anchor => false
    :no_release => any gear in survey.all { gear.part.kind is :instrument | :float }
    :unrecoverable => some_break_leaves_gear(survey)
    else => true
  }
}

pub spec fn some_break_leaves_gear(survey: Survey) -> Bool {
  survey.release_index is some(release) and any index, gear in survey.all {
    index < release
      and gear.part.kind is :instrument | :float
      and any joint in 0..index { survey.all[joint].if_broken is some(:stays_down(_)) }
  }
}

// It's about the same thing as the flag, on the same row, and has the same figures.
pub spec fn Caution.is_of(self, flag: Flag, survey: Survey) -> Bool {
  @figures == flag.figures and match @concern {
    :off_depth => flag.fault is :off_depth(index) and @row_id == survey.all.get(index)?.id
    :hanging_anchor => flag.fault is :hanging_anchor(index) and @row_id == survey.all.get(index)?.id
    :sinking_float => flag.fault is :sinking_float(index) and @row_id == survey.all.get(index)?.id
    :breaks => flag.fault == :unrecoverable and @row_id == shortfall_of(survey)?.worst.id
    :anchor_margin => flag.fault == :light_anchor and @row_id is none
    :no_release => flag.fault == :no_release and @row_id is none
  }
}

fn about(concern: Concern, row_id: Int?, flag: Flag) -> Caution {
  Caution { concern, row_id, figures: flag.figures }
}

fn is_gear(row: Row) -> Bool { row.part.kind is :instrument | :float }

// Whether some break would leave down an instrument or a float that's above the release.
fn can_break_strand_gear(survey: Survey) -> Bool {
  release = survey.release_index else return false
  lowest_gear = survey.all[..release].find_last_where(is_gear) else return false
  survey.all[..lowest_gear].any(row => row.if_broken is some(:stays_down(_)))
}

pub fn is_covered(flag: Flag, survey: Survey, accepted: [Caution]) -> Bool {
  claim result
    == (not is_always_flagged(flag, survey) and any seen in accepted { seen.is_of(flag, survey) })

  caution_of(flag, survey) is some(caution) and accepted.has(caution)
}

// Whatever the crew accepts, the flags that are left say all that these did of any danger.
pub proof fn accepting_hides_no_danger(flags: [Flag], survey: Survey, accepted: [Caution]) {
  require are_due(flags, survey)

  spec left = flags.filter(flag => not is_covered(flag, survey, accepted))
  spec aside = flags.filter(flag => is_covered(flag, survey, accepted))
  claim every fault: Fault { is_red(left, fault) == is_red(flags, fault) }
  claim every index: Int { is_red_slack(left, index) == is_red_slack(flags, index) }
  claim (every flag in left { not flag.is_grave }) == every flag in flags { not flag.is_grave }
  claim every index: Size {
    is_flagged(left, :overloaded(index)) == is_flagged(flags, :overloaded(index))
  }

  claim every index: Size {
    is_flagged(left, :below_release(index)) == is_flagged(flags, :below_release(index))
  }

  claim if is_flagged(flags, :light_anchor) {
    is_flagged(left, :light_anchor) or is_flagged(aside, :light_anchor)
  }

  claim if is_flagged(flags, :no_release) and survey.all.any(is_gear) {
    is_flagged(left, :no_release)
  }

  claim if is_flagged(flags, :unrecoverable) and some_break_leaves_gear(survey) {
    is_flagged(left, :unrecoverable)
  }
}
