// Recut all, which cuts the lines of a whole mooring to all its desired depths at once.
import ./cutting { request_for }
import ./depth_order { first_out_of_order, is_in_order }
import ./mooring { Mooring }
import ./parts { Part }
import ./quantities { Length, Meters }
import ./recutting { differ_only_in_length }
import ./rigging { Rigging }
import ./stack { Stack }
import ./survey { Survey }

// A redraft moves the lower lines a little, so it can take more than one, and needn't settle.
const max_redrafts = 4

// Makes every cut that's in reach, unless the depths are out of order.
pub fn recut_all(edit mooring: Mooring) {
  // Nothing changes but the lengths of the lines that are cut for desired depths.
  claim identical(mooring, Mooring { ..old mooring, stack: mooring.stack })
  claim mooring.stack.rows.size == old mooring.stack.rows.size
    and mooring.stack.hardware == old mooring.stack.hardware
  claim every at, row in mooring.stack.rows {
    differ_only_in_length((old mooring.stack).rows[at], row)
      and is_allowed(old mooring.stack, at, row.part)
  }

  // There's no telling which of them was mistyped.
  claim if not is_in_order(old mooring, old mooring.stack.rows.size) {
    identical(mooring, old mooring)
  }

  if first_out_of_order(mooring) is not none { return }

  // If it doesn't stand, other cuts may give the same depths and spare a joint further down.
  first = spaced(mooring, [])
  var latest = copy first
  for _ in 0..max_redrafts {
    if Survey(latest).can_stand() { break }
    next = spaced(mooring, latest.stack.all_parts())
    if next == latest { break }
    latest = next
  }

  (before, after) = (Survey(first), Survey(latest))
  is_as_near = after.rows.all(row => row.miss() is none or before.rows[row.at].miss() is not none)
  mooring = if after.can_stand() and is_as_near { latest } else { first }
}

fn spaced(mooring: Mooring, draft: [Part]) -> Mooring {
  claim identical(result, Mooring { ..mooring, stack: result.stack })
  claim result.stack.rows.size == mooring.stack.rows.size
    and result.stack.hardware == mooring.stack.hardware
  claim every at, row in result.stack.rows {
    differ_only_in_length(mooring.stack.rows[at], row) and is_allowed(mooring.stack, at, row.part)
  }

  var stack = copy mooring.stack
  for at, part in spaced_parts(mooring.stack, mooring.water_depth, draft) {
    stack.set_part(stack.rows[at].id, part)
  }

  Mooring { ..mooring, stack }
}

// An instrument that has a desired depth, and a line to cut for it.
data Aim { instrument: Size, line: Size, desired: Length } where instrument < line

fn aim_at(stack: Stack, instrument: Size) -> Aim? {
  desired = try stack.rows.get(instrument)?.desired
  Aim { instrument, line: try stack.line_for(instrument), desired }
}

// A higher instrument's line that's below this one moves them both, and the higher one wins. If its
// depth is out of reach, this one may take over that line, but may not work against it with
// another.
fn Aim.is_free(self, aims: [Aim], out_of_reach: [Aim]) -> Bool {
  not aims.any(other => other.line > @instrument)
    and not out_of_reach.any(
      other => other == self
        or (other.instrument < @instrument < other.line and other.line != @line)
    )
}

// Returns the rows' parts with their new lengths.
//
// A line's stretch depends only on what's above it. So this works downward, and cuts each line to
// put the next instrument, or else the seabed, the right distance below the top instrument. No
// later cut disturbs that. Working upward would take many passes, and needn't settle.
//
// The lines further down haven't been cut yet, so a cut can only spare their joints if it's given a
// draft of all the parts and their hardware, from an earlier try.
fn spaced_parts(stack: Stack, water_depth: Meters, draft: [Part]) -> List<Part> {
  claim result.size == stack.rows.size
  claim every at, part in result { is_allowed(stack, at, part) }

  joints = stack.joints()
  var parts = stack.parts(), aims = List<Aim>(), out_of_reach = List<Aim>(), at: Size = 0
  while at <= parts.size {
    invariant every other, part in parts { is_allowed(stack, other, part) }
    invariant every aim in aims { aim.line < parts.size and is_line_to_cut(stack, aim.line) }

    next: Aim? = if aim_at(stack, at) is some(aim) and aim.is_free(aims, out_of_reach) {
      aim
    } else {
      none
    }

    if next is none and at < parts.size {
      at += 1
      continue
    }

    if aims.last() is some(upper) {
      line = upper.line
      if cut_between(aims[0], line, next, Rigging(parts, joints), draft, water_depth)
          is some(length) {
        parts[line].length = length
      } else {
        // Go back, and carry on as if it had no desired depth.
        parts[line].length = stack.rows[line].part.length
        out_of_reach.push(upper)
        at = upper.instrument + 1
        _ = aims.pop()
        continue
      }
    }

    if next is some(aim) { aims.push(aim) }
    at += 1
  }

  parts
}

// Returns the cut that puts the top instrument at its depth when the next is at its own. To hold
// the next one there, it's stood on a make-believe seabed, with any draft of the parts below it
// made rigid.
fn cut_between(
  top: Aim,
  line: Size,
  next: Aim?,
  rigging: Rigging,
  draft: [Part],
  water_depth: Meters,
) -> Length? {
  var request = request_for(rigging, water_depth, top.instrument, line)
  if next is some(lower) {
    held = rigging.starts[lower.instrument]
    height = rigging.parts[held].length
    request.parts.truncate(held + 1)
    request.water_depth = lower.desired + height - height.div(2, :down)
    for index in held + 1..draft.size {
      request.parts.push(Part { ..draft[index], stretch: 0 })
      request.water_depth += draft[index].length
    }
  }

  if request.cut_for(top.desired) is :length(length) { length } else { none }
}

// A part stays as it was, but for the length of a line that's cut for some desired depth.
pub spec fn is_allowed(stack: Stack, at: Int, part: Part) -> Bool {
  before = stack.rows[at].part
  part == before or (is_line_to_cut(stack, at) and part == Part { ..before, length: part.length })
}

spec fn is_line_to_cut(stack: Stack, line: Int) -> Bool {
  any at, row in stack.rows { row.desired is not none and stack.line_for(at) == line }
}
