// Finds how long to cut a line, so that an instrument above it sits at a desired depth.
import ./parts { Part }
import ./quantities { Force, Length, Meters, max_length }
import ./rigging { Rigging }
import ./safety { base_of }
import ./statics { lift, stand, tensions }

pub const shortest_cut: Length = 0.01

// Each stretch is rounded, so a search can miss a depth by this much. It's less than the 5 cm at
// which a depth is flagged, because Recut all adds the rounding of a second cut.
const near_enough: Meters = 0.03

// A depth that's out of reach comes with the nearest that was found.
pub type Cut = length(Length) | too_deep(Meters) | too_shallow(Meters)

// `instrument` and `line` are indexes of `parts`, which has the hardware too.
pub data Request { parts: List<Part>, water_depth: Meters, instrument: Size, line: Size }
  where instrument < line < parts.size and parts[line].kind.is_line

// Takes the places in the table of the instrument and its line.
pub fn request_for(
  rigging: Rigging,
  water_depth: Meters,
  instrument_at: Size,
  line_at: Size,
) -> Request {
  Request {
    parts: rigging.parts,
    water_depth,
    instrument: rigging.starts[instrument_at],
    line: rigging.starts[line_at],
  }
}

// A line's length changes its weight, and so the stretch of every line below it. That's why each
// try stands the whole mooring up again.
pub fn Request.depth_with(self, length: Length) -> Meters {
  stand(@parts_with(length), @water_depth)[@instrument].depth()
}

pub fn Request.parts_with(self, length: Length) -> List<Part> {
  claim result.size == @parts.size
  claim every index, part in @parts {
    result[index] == if index == @line { Part { ..part, length } } else { part }
  }

  var parts = copy @parts
  parts[@line].length = length
  parts
}

pub fn Request.cut_for(self, desired: Meters) -> Cut {
  claim @is_answer(result, desired)
  claim if @only_lifts() { @is_best(result, desired) }

  // A meter of heavy chain can take more than a meter of stretch out of a long rope below it, so
  // several cuts may give the same depth. Those at which the mooring stands are tried first.
  (short, long) = @standing_cuts()
  if @cut_among(desired, short, long) is some(length) {
    return :length(@safer_cut(desired, length, short, long) else length)
  }

  deepest = @deepest_cut(short, long)
  if @cut_within(desired, deepest, max_length) is some(length) { return :length(length) }
  limit = @depth_with(deepest)
  if desired > limit { :too_deep(limit) } else { :too_shallow(@depth_with(max_length)) }
}

// Returns the shortest and the longest cut at which no joint below the line is slack or would
// break. If there's no such cut, or the line has no weight to take off them, it returns the limits
// of any cut.
fn Request.standing_cuts(self) -> (Length, Length) {
  claim shortest_cut <= result.0 <= result.1
  claim if @parts[@line].weight > 0 and any length: Length { @is_sound_below(length) } {
    every length: Length { @is_sound_below(length) == (result.0 <= length <= result.1) }
  } else {
    result == (shortest_cut, max_length)
  }

  // This is in the units of a Force, for each centimeter.
  weight = @parts[@line].weight.units
  if weight <= 0 { return (shortest_cut, max_length) }
  (pulls, base) = (tensions(@parts_with(0)), base_of(@parts))
  var short = shortest_cut.units, long = max_length.units
  proof weight_comes_off(self)
  for below in @line + 1..@parts.size {
    invariant every length: Length {
      (short <= length.units <= long) == @is_sound_above(length, below)
    }

    strength = min(@parts[below - 1].breaking_load(), @parts[below].breaking_load())
    short = max(short, (pulls[below] - strength).units.floor_div(weight) + 1)
    if below <= base { long = min(long, pulls[below].units.ceil_div(weight) - 1) }
  }

  if short <= long { (Meters.units(short), Meters.units(long)) } else { (shortest_cut, max_length) }
}

// Depth has at most one turn between two cuts that stand, so two searches cover them.
fn Request.cut_among(self, desired: Meters, short: Length, long: Length) -> Length? {
  proved require shortest_cut <= short <= long
  claim if @is_between(desired, short, long) {
    result is some(length) and @is_nearest(length, desired)
  }

  claim if result is some(length) {
    short <= length <= long and (@is_nearest(length, desired) or @is_near(length, desired))
  }

  if @cut_within(desired, short, long) is some(length) { return length }
  turn = @shallowest_cut(short, long)
  if @cut_within(desired, turn, long) is some(length) { return length }
  for length in [short, turn, long] {
    if (@depth_with(length) - desired).abs() <= near_enough { return length }
  }

  none
}

// The cut that was found may be a little too light to keep the anchor down, or miss by just enough
// to lift the top out of the water. If so, this looks for one that holds and doesn't miss at all.
fn Request.safer_cut(self, desired: Meters, found: Length, short: Length, long: Length) -> Length? {
  proved require shortest_cut <= short <= long
  claim if result is some(length) { short <= length <= long and @depth_with(length) == desired }

  held = try @shortest_held(short, long)
  if found >= held and stand(@parts_with(found), @water_depth)[0].top >= 0 { return none }
  start = try @cut_among(desired, held, long)

  // Rounding can hide it from a search by halves, so each centimeter is tried while it's near.
  for step in [Meters.units(1), Meters.units(-1)] {
    var length: Meters = start
    while held <= length <= long {
      miss = @depth_with(length) - desired
      if miss == 0 { return length }
      if miss.abs() > near_enough { break }
      length += step
    }
  }

  none
}

// Returns the shortest of these cuts whose weight keeps the anchor down, if the line has weight.
fn Request.shortest_held(self, short: Length, long: Length) -> Length? {
  weight = @parts[@line].weight.units
  if weight <= 0 or base_of(@parts) == @parts.size { return none }
  unheld = tensions(@parts_with(0))[@parts.size]
  least = max(short.units, unheld.units.floor_div(weight) + 1)
  if least <= long.units { Meters.units(least) } else { none }
}

// A longer line only sinks the instrument by taking stretch out of those below it, and each stops
// giving any when it goes slack. So the deepest cut is the shortest, or one at which a joint does.
fn Request.deepest_cut(self, short: Length, long: Length) -> Length {
  proved require shortest_cut <= short <= long
  claim result >= shortest_cut and @depth_with(result) >= @depth_with(shortest_cut)

  var deepest = @deeper_cut(shortest_cut, @deeper_cut(short, long))
  weight = @parts[@line].weight.units
  if weight <= 0 { return deepest }
  stances = stand(@parts_with(0), @water_depth)[@line..]

  // A cut that's longer than all that stretch adds more than it could take out.
  longest = min(stances.sum(stance => stance.stretch), max_length)
  for stance in stances {
    last_taut = stance.below.units.floor_div(weight)
    for length in [Meters.units(last_taut), Meters.units(last_taut + 1)] {
      if shortest_cut <= length <= longest { deepest = @deeper_cut(deepest, length) }
    }
  }

  deepest
}

fn Request.deeper_cut(self, one: Length, other: Length) -> Length {
  if @depth_with(other) > @depth_with(one) { other } else { one }
}

// Returns none unless the desired depth is between those that these two cuts give.
fn Request.cut_within(self, desired: Meters, one: Length, other: Length) -> Length? {
  proved require min(one, other) >= shortest_cut
  claim (result is not none) == @is_between(desired, one, other)
  claim if result is some(length) {
    min(one, other) <= length <= max(one, other) and @is_nearest(length, desired)
  }

  (at_one, at_other) = (@depth_with(one), @depth_with(other))
  if at_other <= desired <= at_one { return @search(desired, one, other) }
  if at_one <= desired <= at_other { @search(desired, other, one) } else { none }
}

// Searches by halves, between a cut that leaves it too deep and one that leaves it too shallow.
fn Request.search(self, desired: Meters, too_deep: Length, too_shallow: Length) -> Length {
  proved require @depth_with(too_shallow) <= desired <= @depth_with(too_deep)
  proved require min(too_deep, too_shallow) >= shortest_cut
  claim min(too_deep, too_shallow) <= result <= max(too_deep, too_shallow)
  claim @is_nearest(result, desired)

  var low: Length = too_deep, high: Length = too_shallow
  var deep = @depth_with(low), shallow = @depth_with(high)
  while (high - low).abs() > 0.01 {
    invariant min(too_deep, too_shallow) <= min(low, high)
    invariant max(low, high) <= max(too_deep, too_shallow) and shallow <= desired <= deep
    invariant deep == @depth_with(low) and shallow == @depth_with(high)

    middle: Length = (low + high).div(2, :down)
    depth = @depth_with(middle)
    if depth >= desired { (low, deep) = (middle, depth) } else { (high, shallow) = (middle, depth) }
  }

  if deep - desired <= desired - shallow { low } else { high }
}

// That's one end or the other, unless the line is both heavy and stretchy. Each meter of that
// stretches less than the one above it, so it may first lift the instrument and then sink it.
fn Request.shallowest_cut(self, shortest: Length, longest: Length) -> Length {
  proved require shortest <= longest
  claim shortest <= result <= longest

  var short: Length = shortest, long: Length = longest
  while long - short > 0.02 {
    third = (long - short).div(3, :down)
    if @depth_with(short + third) > @depth_with(long - third) {
      short += third
    } else {
      long -= third
    }
  }

  short
}

// With this cut, no joint below the line is slack, or would break the part on either side of it.
// Anchors that rest on the seabed can't be slack.
spec fn Request.is_sound_below(self, length: Length) -> Bool {
  @is_sound_above(length, @parts.size)
}

spec fn Request.is_sound_above(self, length: Length, end: Int) -> Bool {
  length >= shortest_cut and every below in @line + 1..end {
    pull = lift(@parts_with(length)[..below])
    (pull > 0 or below > base_of(@parts))
      and pull < Force(@parts[below - 1].strength)
      and pull < Force(@parts[below].strength)
  }
}

// Each centimeter of the line takes its weight off every joint below it.
proof fn weight_comes_off(request: Request) {
  claim every length: Length {
    every below in request.line + 1..=request.parts.size {
      lift(request.parts_with(length)[..below]).units
        == lift(request.parts_with(0)[..below]).units
          - request.parts[request.line].weight.units * length.units
    }
  }
}

// A depth is never refused if it's between those that the shortest and the longest cut give. If
// it's between those of the shortest and the longest that stand, it gets one that stands.
pub spec fn Request.is_answer(self, cut: Cut, desired: Meters) -> Bool {
  (short, long) = @standing_cuts()
  if @is_between(desired, short, long) {
    return cut is :length(length) and short <= length <= long and @is_nearest(length, desired)
  }

  match cut {
    :length(length) => length >= shortest_cut
      and (@is_nearest(length, desired) or (short <= length <= long and @is_near(length, desired)))
    :too_deep(limit) => desired > limit >= @depth_with(shortest_cut)
      and any length: Length { length >= shortest_cut and limit == @depth_with(length) }
    :too_shallow(limit) => limit == @depth_with(max_length) and desired < limit
  }
}

// No cut leaves the instrument deeper than a shorter one does.
spec fn Request.only_lifts(self) -> Bool {
  every shorter: Length {
    every longer: Length {
      if shortest_cut <= shorter <= longer { @depth_with(longer) <= @depth_with(shorter) }
    }
  }
}

// No cut at all comes nearer to a depth that's in the standing range, or passes a refusal's limit.
spec fn Request.is_best(self, cut: Cut, desired: Meters) -> Bool {
  (short, long) = @standing_cuts()
  every other: Length {
    if other >= shortest_cut {
      match cut {
        :length(length) => if @is_between(desired, short, long) {
          @miss_with(length, desired) <= @miss_with(other, desired)
        }
        :too_deep(limit) => @depth_with(other) <= limit
        :too_shallow(limit) => @depth_with(other) >= limit
      }
    }
  }
}

// The desired depth lies between what this cut gives and what one a centimeter away gives, and this
// cut is at least as near to it.
spec fn Request.is_nearest(self, length: Length, desired: Meters) -> Bool {
  depth = @depth_with(length)
  (length < max_length and is_nearer(depth, @depth_with(length + 0.01), desired))
    or (length > shortest_cut and is_nearer(depth, @depth_with(length - 0.01), desired))
}

spec fn Request.is_near(self, length: Length, desired: Meters) -> Bool {
  @miss_with(length, desired) <= 0.03
}

spec fn Request.miss_with(self, length: Length, desired: Meters) -> Meters {
  max(@depth_with(length) - desired, desired - @depth_with(length))
}

spec fn Request.is_between(self, desired: Meters, one: Length, other: Length) -> Bool {
  (at_one, at_other) = (@depth_with(one), @depth_with(other))
  min(at_one, at_other) <= desired <= max(at_one, at_other)
}

spec fn is_nearer(depth: Meters, other: Meters, desired: Meters) -> Bool {
  0 <= depth - desired <= desired - other or 0 <= desired - depth <= other - desired
}
