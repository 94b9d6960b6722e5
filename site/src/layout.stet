// Where things go in the drawing. At true scale an instrument would be under a pixel high, so each
// part gets enough room to be seen, and the rest is shared out by length.
import ./rules/quantities { Meters }
import ./rules/survey { Row, Survey }

pub const width = 300.0

const sky = 30.0
const sand = 34.0
const usual_room = 650.0
const least_shared_room = 160.0
const least_open_water = 22.0
const joint_room = 7.0

pub data Span { top: F64, bottom: F64 }

pub fn Span.middle(self) -> F64 { (@top + @bottom) / 2.0 }

fn Span.part_way(self, share: F64) -> F64 { @top + (@bottom - @top) * share }

// The depths that a stretch of the ruler covers.
data Band { top: Meters, bottom: Meters, span: Span }

pub type Layout {
  pub sea: Span,
  pub water_depth: Meters,
  pub spans: List<Span>,   // For each part, hardware included.
  bands: List<Band> = [],  // With none, the ruler is true to scale.
}

pub fn Layout.new(survey: Survey) -> Layout {
  top = survey.rows.first()?.stance.top else survey.water_depth
  shared = max(usual_room - least_open_water - survey.all.sum(least_room), least_shared_room)
  per_meter = shared / F64(survey.water_depth - min(top, 0))

  var y = sky + least_open_water + F64(max(top, 0)) * per_meter
  var surface = sky, spans = List<Span>()
  for row in survey.all {
    length = F64(row.stance.bottom - row.stance.top)
    span = Span { top: y, bottom: y + least_room(row) + length * per_meter }
    if row.stance.top < 0 <= row.stance.bottom {
      surface = span.part_way(F64(-row.stance.top) / length)
    }

    spans.push(span)
    y = span.bottom
  }

  var layout = Layout {
    sea: Span { top: surface, bottom: y },
    water_depth: survey.water_depth,
    spans,
  }

  if survey.can_stand() and are_smeared(layout.leaders(survey)) { layout.follow_parts(survey) }
  layout
}

// Stretches the ruler as the parts are stretched, so that each leader is level.
fn Layout.follow_parts(edit self, survey: Survey) {
  open_water = Span { top: @sea.top, bottom: @spans[0].top }
  @bands.push(Band { top: 0, bottom: survey.all[0].stance.top, span: open_water })
  for index, row in survey.all {
    @bands.push(Band { top: row.stance.top, bottom: row.stance.bottom, span: @spans[index] })
  }

  @bands.retain(band => band.top < band.bottom)
}

fn least_room(row: Row) -> F64 {
  // A joint's pieces share one mark.
  if row.piece > 0 {
    return if row.piece == 1 { joint_room } else { 0.0 }
  }

  if row.part.kind.is_line or row.part.kind == :fitting { 16.0 } else { 28.0 }
}

pub fn Layout.height(self) -> F64 { @sea.bottom + sand }

// Where a depth falls on the ruler.
pub fn Layout.on_ruler(self, depth: Meters) -> F64 {
  band =
    @bands.get(@bands.partition_point(it => it.bottom < depth)) else return @at_true_scale(depth)
  band.span.part_way(F64(depth - band.top) / F64(band.bottom - band.top))
}

fn Layout.at_true_scale(self, depth: Meters) -> F64 {
  @sea.part_way(F64(depth) / F64(@water_depth))
}

// Returns round depths to mark on the ruler, far enough apart to read.
pub fn Layout.ticks(self) -> List<Int> {
  steps = [1, 2, 5, 10, 20, 50, 100, 200, 500, 1000, 2000, 5000]
  step = steps.first_where(it => @at_true_scale(Meters(it)) - @sea.top >= 60.0) else return []
  var ticks = List<Int>(), last = @sea.top
  for count in 1..=(@water_depth.to_int(:down) - 1) / step {
    y = @on_ruler(Meters(count * step))
    if y - last < 30.0 { continue }
    ticks.push(count * step)
    last = y
  }

  ticks
}

// The line from an instrument's place on the ruler to its picture.
pub data Leader { key id: Int, on_ruler: F64, at_part: F64 }

// How far a leader goes across the drawing, on its way up or down.
pub const leader_run = 26.0

pub fn Layout.leaders(self, survey: Survey) -> List<Leader> {
  survey.rows.filter(row => row.part.kind == :instrument).filter_map(row => some(Leader {
    id: row.id,
    on_ruler: @on_ruler(row.stance.depth()),
    at_part: (try @spans.get(row.index)).middle(),
  }))
}

fn Leader.length(self) -> F64 {
  rise = @at_part - @on_ruler
  (rise * rise + leader_run * leader_run).sqrt()
}

// The space between two leaders half way along, which closes as they get steeper.
fn Leader.gap_from(self, upper: Leader) -> F64 {
  (@on_ruler - upper.on_ruler + @at_part - upper.at_part) / 2.0 * leader_run / @length()
}

// Whether the eye would lose one of them, or several run together.
fn are_smeared(leaders: [Leader]) -> Bool {
  var crowded = 0
  for at in 1..leaders.size { crowded += Int(leaders[at].gap_from(leaders[at - 1]) < 8.0) }

  crowded > 2 or leaders.any(leader => leader.length() > 400.0)
}
