// Finds how long to cut a line, so that an instrument above it sits at a desired depth.
import ./parts { Length, Meters, Part, max_length }
import ./statics { stand }

pub const shortest_cut: Length = 0.01

// A depth that's out of reach comes with the depth that the shortest or the longest cut gives.
pub type Cut = length(Length) | too_deep(Meters) | too_shallow(Meters)

pub data Request { parts: List<Part>, water_depth: Meters, instrument: Size, line: Size }
  where instrument < line < parts.size

// A line's length changes its weight, and so the stretch of every line below it. That's why each
// try stands the whole mooring up again.
fn Request.depth_with(self, length: Length) -> Meters {
  var parts = copy @parts
  parts[@line].length = length
  stand(parts, @water_depth)[@instrument].depth()
}

// Searches by halves, between a cut that's too short and one that's too long.
pub fn Request.cut_for(self, desired: Meters) -> Cut {
  claim match result {
    :length(length) => @is_nearest(length, desired)
    :too_deep(limit) => limit == @depth_with(shortest_cut) and desired > limit
    :too_shallow(limit) => limit == @depth_with(max_length) and desired < limit
  }

  var short: Length = shortest_cut, long: Length = max_length
  var deep = @depth_with(short), shallow = @depth_with(long)
  if desired > deep { return :too_deep(deep) }
  if desired < shallow { return :too_shallow(shallow) }
  while long - short > 0.01 {
    invariant short < long and shallow <= desired <= deep
    invariant deep == @depth_with(short) and shallow == @depth_with(long)

    middle: Length = (short + long).div(2, :down)
    depth = @depth_with(middle)
    if depth >= desired {
      (short, deep) = (middle, depth)
    } else {
      (long, shallow) = (middle, depth)
    }
  }

  :length(if deep - desired <= desired - shallow { short } else { long })
}

// The desired depth lies between what this cut gives and what one a centimeter away gives, and this
// cut is at least as near to it.
spec fn Request.is_nearest(self, length: Length, desired: Meters) -> Bool {
  miss = @depth_with(length) - desired
  (length < max_length and 0 <= miss <= desired - @depth_with(length + 0.01))
    or (length > 0 and 0 <= -miss <= @depth_with(length - 0.01) - desired)
}
