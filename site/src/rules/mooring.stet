// The whole sheet, as it's saved, and the cutting of its lines to its desired depths.
import json { Json }
import ./acceptance { Caution, caution_of }
import ./cutting { Cut, Request, request_for }
import ./flags { flags_of }
import ./packing { Lot, packing_list }
import ./parts { Part }
import ./quantities { Length, WaterDepth }
import ./rigging { one_row_changes }
import ./safety { Margins }
import ./spacing { is_allowed, spaced_parts }
import ./stack { SavedRow, Stack }
import ./statics { stand }
import ./survey { Survey }

pub data Mooring {
  name: Text,
  water_depth: WaterDepth,
  stack: Stack,
  margins: Margins = Margins {},
  packed: List<Lot> = [],  // Whole lots are kept, so a tick lapses if a count or a length changes.
  accepted: List<Caution> = [],
}

pub Mooring is Json

// A sheet in a file or in the browser may be older than the tidying of names.
pub fn read_mooring(text: Str) -> Mooring? {
  var mooring = try json.try_decode<Mooring>(text)
  mooring.reconcile()
  mooring
}

// Every sheet is reconciled as it's read, and after each change. The names come first, so that a
// tick outlasts the tidying of its part's.
pub fn Mooring.reconcile(edit self) {
  @tidy_names()
  @drop_lapsed_ticks()
  @drop_lapsed_acceptances()
}

fn Mooring.tidy_names(edit self) {
  @stack.tidy_names()
  for edit lot in @packed { lot.part = lot.part.tidied() }
}

// A lapsed tick that was kept would count again if its lot came back.
fn Mooring.drop_lapsed_ticks(edit self) {
  lots = packing_list(@stack.all_parts())
  @packed.retain(lot => lots.has(lot))
}

// A lapsed acceptance that was kept would count again if its caution came back.
fn Mooring.drop_lapsed_acceptances(edit self) {
  claim identical(self, Mooring { ..old self, accepted: @accepted })
  claim every caution: Caution {
    @accepted.has(caution)
      == ((old @accepted).has(caution) and any flag in flags_of(Survey(old self)) {
        caution_of(flag, Survey(old self)) == caution
      })
  }

  if @accepted.is_empty() { return }
  survey = Survey(self)
  present = flags_of(survey).filter_map(flag => caution_of(flag, survey))
  @accepted.retain(caution => present.has(caution))
}

// Ticks a lot off the packing list, or takes its tick away.
pub fn Mooring.tick(edit self, lot: Lot, is_packed: Bool) {
  @packed.retain(other => other.part != lot.part)
  if is_packed { @packed.push(lot) }
}

// This takes the caution as the crew saw it, so if that has changed since, it lapses at once.
pub fn Mooring.accept(edit self, seen: Caution) {
  claim identical(self, Mooring { ..old self, accepted: @accepted })
  claim every it: Caution { @accepted.has(it) == (it == seen or (old @accepted).has(it)) }

  if not @accepted.has(seen) { @accepted.push(seen) }
}

pub fn Mooring.take_back(edit self, caution: Caution) {
  claim identical(self, Mooring { ..old self, accepted: @accepted })
  claim every it: Caution {
    @accepted.has(it) == (it != caution and (old @accepted).has(it))
  }

  @accepted.retain(other => other != caution)
}

// What's accepted changes no tension, depth or verdict on a break, and no instrument's cut.
pub proof fn acceptances_change_no_answer(mooring: Mooring, accepted: List<Caution>) {
  spec other = Mooring { ..mooring, accepted }
  claim identical(Survey(other), Survey(mooring))
  claim every at in 0..mooring.stack.rows.size { other.cut_needed(at) == mooring.cut_needed(at) }
}

// Returns the cut that an instrument needs, or none if it has no desired depth or no line below it.
pub fn Mooring.cut_needed(self, instrument: Size) -> Cut? {
  require instrument < @stack.rows.size
  claim if @stack.rows[instrument].desired is some(desired)
      and @stack.line_for(instrument) is some(line) {
    result is some(cut) and @request(instrument, line).is_answer(cut, desired)
  } else {
    result is none
  }

  desired = try @stack.rows[instrument].desired
  line = try @stack.line_for(instrument)
  @request(instrument, line).cut_for(desired)
}

fn Mooring.request(self, instrument: Size, line: Size) -> Request {
  require instrument < line < @stack.rows.size

  request_for(@stack.rigging(), @water_depth, instrument, line)
}

// Makes that cut, if the depth is in reach.
pub fn Mooring.recut(edit self, instrument: Size) {
  require instrument < @stack.rows.size

  // Nothing changes but the length of the instrument's own line.
  claim identical(self, Mooring { ..old self, stack: @stack })
  claim @stack.rows.size == old @stack.rows.size and @stack.hardware == old @stack.hardware
  claim every at, before in old @stack.rows {
    if at == (old @stack).line_for(instrument) {
      differ_only_in_length(before, @stack.rows[at])
    } else {
      @stack.rows[at] == before
    }
  }

  // That line gets the cut that's needed, and the instrument then stands where the search put it.
  claim if (old self).cut_needed(instrument) is some(:length(length)) {
    (old @stack).line_for(instrument) is some(line)
      and @stack.rows[line].part.length == length
      and if (old self).request(instrument, line).depth_with(length) returns depth {
        stand(@stack.all_parts(), @water_depth)[@stack.rigging().starts[instrument]].depth()
          == depth
      }
  } else {
    @stack == old @stack
  }

  line = @stack.line_for(instrument) else return
  some(:length(length)) = @cut_needed(instrument) else return
  row = copy @stack.rows[line]
  @stack.set_part(row.id, Part { ..row.part, length })
  prove @stack.joint_count() == (old @stack).joint_count()
  prove identical(@stack.sets_in_use(), (old @stack).sets_in_use())
  prove identical(@stack.joints(), (old @stack).joints())
  proof one_row_changes((old @stack).parts(), @stack.parts(), @stack.joints(), line)
  prove identical(@stack.all_parts(), (old self).request(instrument, line).parts_with(length))
}

spec fn differ_only_in_length(before: SavedRow, after: SavedRow) -> Bool {
  after == SavedRow { ..before, part: Part { ..before.part, length: after.part.length } }
}

// An instrument's desired depth, unless that's at or under the seabed.
fn Mooring.depth_in_water(self, at: Size) -> Length? {
  require at < @stack.rows.size

  row = @stack.rows[at]
  desired = try row.desired
  if row.part.kind == :instrument and desired < @water_depth { desired } else { none }
}

// Returns the first two instruments of which the lower isn't asked to be deeper than the upper.
pub fn Mooring.first_out_of_order(self) -> (Size, Size)? {
  claim (result is none) == @is_in_order(@stack.rows.size)
  claim if result is some((upper, lower)) {
    upper < lower < @stack.rows.size
      and @are_out_of_order(upper, lower)
      and @is_in_order(lower)
      and every between in upper + 1..lower { not @are_out_of_order(between, lower) }
  }

  var last: (Size, Length)? = none
  for lower in 0..@stack.rows.size {
    invariant if last is some((upper, depth)) {
      upper < lower
        and @depth_in_water(upper) == depth
        and every at in upper + 1..lower { @depth_in_water(at) is none }
    } else {
      every at in 0..lower { @depth_in_water(at) is none }
    }

    desired = @depth_in_water(lower) else continue
    if last is some((upper, depth)) and desired <= depth { return (upper, lower) }
    last = (lower, desired)
  }

  none
}

spec fn Mooring.is_in_order(self, rows: Int) -> Bool {
  every lower in 0..rows {
    every upper in 0..lower { not @are_out_of_order(upper, lower) }
  }
}

spec fn Mooring.are_out_of_order(self, upper: Int, lower: Int) -> Bool {
  (above, below) = (@stack.rows[upper], @stack.rows[lower])
  above.part.kind == :instrument
    and below.part.kind == :instrument
    and above.desired is some(first)
    and below.desired is some(second)
    and second <= first < @water_depth
}

// A redraft moves the lower lines a little, so it can take more than one, and needn't settle.
const max_redrafts = 4

// Makes every cut that's in reach, unless the depths are out of order.
pub fn Mooring.recut_all(edit self) {
  // Nothing changes but the lengths of the lines that are cut for desired depths.
  claim identical(self, Mooring { ..old self, stack: @stack })
  claim @stack.rows.size == old @stack.rows.size and @stack.hardware == old @stack.hardware
  claim every at, row in @stack.rows {
    differ_only_in_length((old @stack).rows[at], row) and is_allowed(old @stack, at, row.part)
  }

  // There's no telling which of them was mistyped.
  claim if not (old self).is_in_order(old @stack.rows.size) { identical(self, old self) }

  if @first_out_of_order() is not none { return }

  // If it doesn't stand, other cuts may give the same depths and spare a joint further down.
  first = @spaced([])
  var latest = copy first
  for _ in 0..max_redrafts {
    if Survey(latest).can_stand() { break }
    next = @spaced(latest.stack.all_parts())
    if next == latest { break }
    latest = next
  }

  (before, after) = (Survey(first), Survey(latest))
  is_as_near = after.rows.all(row => row.miss() is none or before.rows[row.at].miss() is not none)
  self = if after.can_stand() and is_as_near { latest } else { first }
}

fn Mooring.spaced(self, draft: [Part]) -> Mooring {
  claim identical(result, Mooring { ..self, stack: result.stack })
  claim result.stack.rows.size == @stack.rows.size and result.stack.hardware == @stack.hardware
  claim every at, row in result.stack.rows {
    differ_only_in_length(@stack.rows[at], row) and is_allowed(@stack, at, row.part)
  }

  var stack = copy @stack
  for at, part in spaced_parts(@stack, @water_depth, draft) {
    stack.set_part(stack.rows[at].id, part)
  }

  Mooring { ..self, stack }
}
