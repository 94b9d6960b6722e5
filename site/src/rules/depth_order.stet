// Whether the desired depths get deeper down the table.
import ./mooring { Mooring }
import ./quantities { Length }

// Returns the first two instruments of which the lower isn't asked to be deeper than the upper.
pub fn first_out_of_order(mooring: Mooring) -> (Size, Size)? {
  claim (result is none) == is_in_order(mooring, mooring.stack.rows.size)
  claim if result is some((upper, lower)) {
    upper < lower < mooring.stack.rows.size
      and are_out_of_order(mooring, upper, lower)
      and is_in_order(mooring, lower)
      and every between in upper + 1..lower { not are_out_of_order(mooring, between, lower) }
  }

  var last: (Size, Length)? = none
  for lower in 0..mooring.stack.rows.size {
    invariant if last is some((upper, depth)) {
      upper < lower
        and depth_in_water(mooring, upper) == depth
        and every at in upper + 1..lower { depth_in_water(mooring, at) is none }
    } else {
      every at in 0..lower { depth_in_water(mooring, at) is none }
    }

    desired = depth_in_water(mooring, lower) else continue
    if last is some((upper, depth)) and desired <= depth { return (upper, lower) }
    last = (lower, desired)
  }

  none
}

// An instrument's desired depth, unless that's at or under the seabed.
fn depth_in_water(mooring: Mooring, at: Size) -> Length? {
  require at < mooring.stack.rows.size

  row = mooring.stack.rows[at]
  desired = try row.desired
  if row.part.kind == :instrument and desired < mooring.water_depth { desired } else { none }
}

pub spec fn is_in_order(mooring: Mooring, rows: Int) -> Bool {
  every lower in 0..rows {
    every upper in 0..lower { not are_out_of_order(mooring, upper, lower) }
  }
}

spec fn are_out_of_order(mooring: Mooring, upper: Int, lower: Int) -> Bool {
  (above, below) = (mooring.stack.rows[upper], mooring.stack.rows[lower])
  above.part.kind == :instrument
    and below.part.kind == :instrument
    and above.desired is some(first)
    and below.desired is some(second)
    and second <= first < mooring.water_depth
}
