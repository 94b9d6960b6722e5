// Finds how long to cut a line, so that an instrument above it sits at a desired depth.
import ./parts { Length, Meters, Part, max_length }
import ./statics { stand }

pub const shortest_cut: Length = 0.01

// A depth that's out of reach comes with the nearest that was found.
pub type Cut = length(Length) | too_deep(Meters) | too_shallow(Meters)

pub data Request { parts: List<Part>, water_depth: Meters, instrument: Size, line: Size }
  where instrument < line < parts.size

// A line's length changes its weight, and so the stretch of every line below it. That's why each
// try stands the whole mooring up again.
pub fn Request.depth_with(self, length: Length) -> Meters {
  stand(@parts_with(length), @water_depth)[@instrument].depth()
}

pub fn Request.parts_with(self, length: Length) -> List<Part> {
  claim result.size == @parts.size
  claim every at, part in @parts {
    result[at] == if at == @line { Part { ..part, length } } else { part }
  }

  var parts = copy @parts
  parts[@line].length = length
  parts
}

pub fn Request.cut_for(self, desired: Meters) -> Cut {
  claim @is_answer(result, desired)

  (deep, shallow) = (@depth_with(shortest_cut), @depth_with(max_length))
  if desired < shallow { return :too_shallow(shallow) }
  if desired <= deep { return :length(@search(desired, shortest_cut, max_length)) }
  deepest = @deepest_cut()
  limit = @depth_with(deepest)
  if desired > limit { :too_deep(limit) } else { :length(@search(desired, deepest, shortest_cut)) }
}

// Searches by halves, between a cut that leaves it too deep and one that leaves it too shallow.
fn Request.search(self, desired: Meters, too_deep: Length, too_shallow: Length) -> Length {
  proved require @depth_with(too_shallow) <= desired <= @depth_with(too_deep)
  proved require too_deep != too_shallow
    and too_deep >= shortest_cut
    and too_shallow >= shortest_cut
  claim result >= shortest_cut and @is_nearest(result, desired)

  var low: Length = too_deep, high: Length = too_shallow
  var deep = @depth_with(low), shallow = @depth_with(high)
  while (high - low).abs() > 0.01 {
    invariant low != high and min(low, high) >= shortest_cut and shallow <= desired <= deep
    invariant deep == @depth_with(low) and shallow == @depth_with(high)

    middle: Length = (low + high).div(2, :down)
    depth = @depth_with(middle)
    if depth >= desired { (low, deep) = (middle, depth) } else { (high, shallow) = (middle, depth) }
  }

  if deep - desired <= desired - shallow { low } else { high }
}

// That's usually the shortest. But a meter of heavy chain can take more than a meter of stretch out
// of a long rope below it, and then the instrument sinks as the chain is lengthened, up to a point.
fn Request.deepest_cut(self) -> Length {
  claim result >= shortest_cut and @depth_with(result) >= @depth_with(shortest_cut)

  var short: Length = shortest_cut, long: Length = max_length
  while long - short > 0.02 {
    third = (long - short).div(3, :down)
    if @depth_with(short + third) < @depth_with(long - third) {
      short += third
    } else {
      long -= third
    }
  }

  found = if @depth_with(long) > @depth_with(short) { long } else { short }
  if @depth_with(found) > @depth_with(shortest_cut) { found } else { shortest_cut }
}

// A depth is never refused if it's between those that the shortest and the longest cut give.
pub spec fn Request.is_answer(self, cut: Cut, desired: Meters) -> Bool {
  match cut {
    :length(length) => length >= shortest_cut and @is_nearest(length, desired)
    :too_deep(limit) => desired > limit >= @depth_with(shortest_cut)
      and any length: Length { limit == @depth_with(length) }
    :too_shallow(limit) => limit == @depth_with(max_length) and desired < limit
  }
}

// The desired depth lies between what this cut gives and what one a centimeter away gives, and this
// cut is at least as near to it.
spec fn Request.is_nearest(self, length: Length, desired: Meters) -> Bool {
  depth = @depth_with(length)
  (length < max_length and is_nearer(depth, @depth_with(length + 0.01), desired))
    or (length > 0 and is_nearer(depth, @depth_with(length - 0.01), desired))
}

spec fn is_nearer(depth: Meters, other: Meters, desired: Meters) -> Bool {
  0 <= depth - desired <= desired - other or 0 <= desired - depth <= other - desired
}
