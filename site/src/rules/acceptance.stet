// The cautions that the crew can live with, and which flags its acceptances cover.
import json { Json }
import ./flags { Flag, worst_break }
import ./survey { Row, Survey }

pub type Concern = anchor_margin | no_release | breaks | hanging_anchor | sinking_float | off_depth

pub Concern is Json

// A caution as a sheet keeps it once it's accepted. It has its row's id, and not the number or the
// name, since those may change. One about the whole mooring has no row.
pub data Caution { concern: Concern, row_id: Int?, figures: List<Text> }

pub Caution is Json

// Returns none for a flag that can't be accepted. That's a red one, an overload, or one about an
// instrument or a float that would stay on the seabed, since those are always flagged.
pub fn caution_of(flag: Flag, survey: Survey) -> Caution? {
  if flag.is_grave { return none }
  match flag.fault {
    :off_depth(at) => about(:off_depth, survey.all[at].id, flag)
    :hanging_anchor(at) => about(:hanging_anchor, survey.all[at].id, flag)
    :sinking_float(at) => about(:sinking_float, survey.all[at].id, flag)
    :light_anchor => about(:anchor_margin, none, flag)
    :no_release if not survey.all.any(is_gear) => about(:no_release, none, flag)
    :unrecoverable if not can_break_strand_gear(survey) =>
      about(:breaks, worst_break(survey)?.id, flag)
    else => none
  }
}

fn about(concern: Concern, row_id: Int?, flag: Flag) -> Caution {
  Caution { concern, row_id, figures: flag.figures }
}

fn is_gear(row: Row) -> Bool { row.part.kind is :instrument | :float }

// Whether some break would leave down an instrument or a float that's above the release.
fn can_break_strand_gear(survey: Survey) -> Bool {
  release = survey.release else return false
  lowest_gear = survey.all[..release].find_last_where(is_gear) else return false
  survey.all[..lowest_gear].any(row => row.if_broken is some(:stays_down(_)))
}

pub fn is_covered(flag: Flag, survey: Survey, accepted: [Caution]) -> Bool {
  caution_of(flag, survey) is some(caution) and accepted.has(caution)
}
