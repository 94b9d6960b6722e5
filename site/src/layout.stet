// Where things go in the drawing. At true scale an instrument would be under a pixel high, so each
// part gets enough room to be seen, and the rest is shared out by length.
import ./rules/parts { Meters }
import ./rules/survey { Row, Survey }

pub const width = 300.0

const sky = 30.0
const sand = 34.0
const usual_room = 650.0
const least_shared_room = 160.0
const least_open_water = 22.0
const joint_room = 7.0

pub data Span { top: F64, bottom: F64 }

pub fn Span.middle(self) -> F64 { (@top + @bottom) / 2.0 }

fn Span.part_way(self, share: F64) -> F64 { @top + (@bottom - @top) * share }

// There's a span for each part, hardware included.
pub data Layout { sea: Span, water_depth: Meters, spans: List<Span> }

pub fn Layout.new(survey: Survey) -> Layout {
  top = survey.rows.first()?.stance.top else survey.water_depth
  shared = max(usual_room - least_open_water - survey.all.sum(least_room), least_shared_room)
  per_meter = shared / F64(survey.water_depth - min(top, 0))

  var y = sky + least_open_water + F64(max(top, 0)) * per_meter
  var surface = sky, spans = List<Span>()
  for row in survey.all {
    length = F64(row.stance.bottom - row.stance.top)
    span = Span { top: y, bottom: y + least_room(row) + length * per_meter }
    if row.stance.top < 0 <= row.stance.bottom {
      surface = span.part_way(F64(-row.stance.top) / length)
    }

    spans.push(span)
    y = span.bottom
  }

  Layout { sea: Span { top: surface, bottom: y }, water_depth: survey.water_depth, spans }
}

fn least_room(row: Row) -> F64 {
  // A joint's pieces share one mark.
  if row.piece > 0 {
    return if row.piece == 1 { joint_room } else { 0.0 }
  }

  if row.part.kind.is_line or row.part.kind == :fitting { 16.0 } else { 28.0 }
}

pub fn Layout.height(self) -> F64 { @sea.bottom + sand }

// Where a depth falls on the ruler, which is true to scale.
pub fn Layout.on_ruler(self, depth: Meters) -> F64 { @sea.part_way(F64(depth) / F64(@water_depth)) }

// Returns round depths to mark on the ruler, far enough apart to read.
pub fn Layout.ticks(self) -> List<Int> {
  steps = [1, 2, 5, 10, 20, 50, 100, 200, 500, 1000, 2000, 5000]
  step = steps.first_where(it => @on_ruler(Meters(it)) - @sea.top >= 60.0) else return []
  List.filled_by((@water_depth.to_int(:down) - 1) / step, at => (at + 1) * step)
}

// The line from an instrument's place on the ruler to its picture.
pub data Leader { key id: Int, on_ruler: F64, at_part: F64 }

// How far a leader goes across the drawing, on its way up or down.
pub const leader_run = 26.0

const longest_leader = 250.0
const least_leader_gap = 6.0

fn Leader.length(self) -> F64 {
  rise = @at_part - @on_ruler
  (rise * rise + leader_run * leader_run).sqrt()
}

// The space between two leaders half way along, which closes as they get steeper.
fn Leader.gap_from(self, upper: Leader) -> F64 {
  (@on_ruler - upper.on_ruler + @at_part - upper.at_part) / 2.0 * leader_run / @length()
}

// Leaves out those that the eye couldn't follow, or tell from the one above, unless it's selected.
pub fn Layout.leaders(self, survey: Survey, selected: Int?) -> List<Leader> {
  var drawn = List<Leader>()
  for row in survey.rows {
    if row.part.kind != :instrument { continue }
    span = @spans.get(row.index) else continue
    leader = Leader { id: row.id, on_ruler: @on_ruler(row.stance.depth()), at_part: span.middle() }
    is_crowded = drawn.last() is some(upper) and leader.gap_from(upper) < least_leader_gap
    if row.id == selected or (leader.length() <= longest_leader and not is_crowded) {
      drawn.push(leader)
    }
  }

  drawn
}
