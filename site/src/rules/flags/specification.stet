// When each flag is due, and what follows from that. None of this runs: the code that raises the
// flags is proved against it.
import ../flags { Fault, Flag }
import ../safety { Grade }
import ../survey { Row, Survey }

// Whether a mooring has a fault, and how badly. Failing is red, and under margin is amber.
spec fn due(fault: Fault, survey: Survey) -> Grade {
  opaque

  rows = survey.all
  if rows.is_empty() { return :sound }
  match fault {
    :slack(first, last) => red_if(is_section(rows, first, last))
    :overloaded(index) => rows.get(index)?.loading.grade else :sound
    :light_anchor => survey.hold?.grade else :sound
    :no_anchor => red_if(survey.hold is none)
    :at_surface => red_if(rows[0].stance.top < 0)
    :no_release => amber_if(survey.release_index is none)
    :below_release(index) => amber_if(
      survey.release_index is some(release)
        and index > release
        and rows.get(index) is some(row)
        and row.part.kind is :instrument | :float
    )
    :hanging_anchor(index) =>
      amber_if(rows.get(index) is some(row) and row.part.kind == :anchor and not row.is_on_seabed)
    :sinking_float(index) =>
      amber_if(rows.get(index) is some(row) and row.part.kind == :float and row.part.weight >= 0)
    :unrecoverable => amber_if(
      survey.release_index is some(release) and any index, row in rows {
        row.piece == 0
          and row.if_broken is not some(:rises(_))
          and not is_only_tackle(rows, index, release)
      }
    )
    :off_depth(index) =>
      amber_if(survey.can_stand() and rows.get(index) is some(row) and row.is_off_depth())
  }
}

spec fn red_if(is_so: Bool) -> Grade {
  if is_so { :failing } else { :sound }
}

spec fn amber_if(is_so: Bool) -> Grade {
  if is_so { :under_margin } else { :sound }
}

// These rows are all slack, and those on either side of them aren't.
pub spec fn is_section(rows: [Row], first: Int, last: Int) -> Bool {
  0 <= first <= last < rows.size
    and (every index in first..=last { rows[index].is_slack })
    and (first == 0 or not rows[first - 1].is_slack)
    and (last + 1 == rows.size or not rows[last + 1].is_slack)
}

// Whether nothing but fittings, chain and other releases lies between these two rows.
pub spec fn is_only_tackle(rows: [Row], upper: Int, release: Int) -> Bool {
  every index, row in rows {
    if upper < index < release { row.part.kind is :fitting | :chain | :release }
  }
}

// Nothing is flagged without cause, and each flag is as grave as its cause.
pub spec fn are_due(flags: [Flag], survey: Survey) -> Bool {
  every flag in flags { grade_of(flag) == due(flag.fault, survey) }
}

spec fn grade_of(flag: Flag) -> Grade {
  if flag.is_grave { :failing } else { :under_margin }
}

// Nothing that's wrong is left out.
pub spec fn are_complete(flags: [Flag], survey: Survey) -> Bool {
  (every index, row in survey.all {
    if row.is_slack { is_red_slack(flags, index) }
  }) and every fault: Fault { fault is :slack(_, _) or covers(flags, fault, survey) }
}

pub spec fn covers(flags: [Flag], fault: Fault, survey: Survey) -> Bool {
  due(fault, survey) == :sound or any flag in flags { flag.fault == fault }
}

pub proof fn covers_either(some_flags: [Flag], others: [Flag], survey: Survey) {
  claim every fault: Fault {
    if covers(some_flags, fault, survey) or covers(others, fault, survey) {
      covers(some_flags + others, fault, survey)
    }
  }
}

pub spec fn is_flagged(flags: [Flag], fault: Fault) -> Bool {
  any flag in flags { flag.fault == fault }
}

pub spec fn is_red(flags: [Flag], fault: Fault) -> Bool {
  any flag in flags { flag.fault == fault and flag.is_grave }
}

pub spec fn is_red_slack(flags: [Flag], index: Int) -> Bool {
  any flag in flags {
    flag.is_grave and flag.fault is :slack(first, last) and first <= index <= last
  }
}

spec fn shows(flags: [Flag], fault: Fault, grade: Grade) -> Bool {
  is_flagged(flags, fault) == (grade != :sound) and is_red(flags, fault) == (grade == :failing)
}

// What such flags say of slack, overload and the anchor, and of whether the mooring stands.
pub proof fn flags_follow_findings(flags: [Flag], survey: Survey) {
  require are_due(flags, survey) and are_complete(flags, survey) and survey.all.size > 0
  require every row in survey.all { survey.all[0].stance.top <= row.stance.top }
  claim every index, row in survey.all { is_red_slack(flags, index) == row.is_slack }
  claim every index, row in survey.all { shows(flags, :overloaded(index), row.loading.grade) }
  claim if survey.hold is some(hold) {
    shows(flags, :light_anchor, hold.grade)
  } else {
    is_red(flags, :no_anchor)
  }

  claim if survey.all[0].stance.top < 0 { is_red(flags, :at_surface) }
  claim survey.can_stand() == every flag in flags { not flag.is_grave }
}

// What they say of an instrument or a float that no release could bring back.
pub proof fn flags_follow_release(flags: [Flag], survey: Survey) {
  require are_due(flags, survey) and are_complete(flags, survey)
  claim every index, gear in survey.all {
    if gear.part.kind is :instrument | :float {
      match survey.release_index {
        none => is_flagged(flags, :no_release)
        some(release) => is_flagged(flags, :below_release(index)) == (index > release)
      }
    }
  }
}

// What they say of a break that has an instrument or a float between it and the release.
pub proof fn flags_follow_breaks(flags: [Flag], survey: Survey) {
  require are_complete(flags, survey)
  claim every index, gear in survey.all {
    every joint in 0..index {
      if survey.release_index is some(release)
          and index < release
          and gear.part.kind is :instrument | :float
          and survey.all[joint].piece == 0
          and survey.all[joint].if_broken is not some(:rises(_)) {
        is_flagged(flags, :unrecoverable)
      }
    }
  }
}
