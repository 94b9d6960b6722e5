// The flags for a mooring that reaches the surface, and an instrument that's off its depth.
import ../figures { describe_miss, exact }
import ../flags { Flag }
import ../survey { Row, Survey }
import ./specification { are_due, covers }

pub fn surface_flag(survey: Survey) -> Flag? {
  top = (try survey.all.first()).stance.top
  if top >= 0 { return none }
  Flag.always_shown(
    :at_surface,
    "The mooring would go slack at the surface",
    "It's {exact(-top)} m taller than the water is deep, and a float can't lift in the air.",
    is_grave: true,
  )
}

pub fn depth_flags(survey: Survey) -> List<Flag> {
  claim are_due(result, survey)
  claim every index: Size { covers(result, :off_depth(index), survey) }

  if survey.can_stand() { survey.all.filter_map(depth_flag) } else { [] }
}

fn depth_flag(row: Row) -> Flag? {
  (miss, desired) = (try row.miss(), try row.desired)
  Flag(
    :off_depth(row.index),
    [:name(row.title()), :words(" is "), :figure(describe_miss(miss))],
    [
      :words("Its desired depth is "),
      :figure(exact(desired)),
      :words(" m. The Depths tab can recut its line."),
    ],
  )
}
