// The mooring as it stands in the water.
import ./breaks
import ./panels
import ./glyphs { Glyph }
import ./layout { Layout, Span, leader_run, width }
import ./rules/figures { exact, meters }
import ./rules/quantities { Meters }
import ./rules/survey { Row, worst_trouble }
import ./sheet
import ./table

const axis = 98.0

// The row above the break, while one is being tried.
live broken: Row? = if panels.shown == :breaks { breaks.tried } else { none }

pub view Drawing() {
  live plan = Layout(sheet.results)

  <svg
    class="drawing"
    viewBox="0 0 {width} {@plan.height()}"
    role="img"
    aria-label="The mooring, from the surface to the seabed"
  >
    <Sea plan={@plan}/>
    <Ruler plan={@plan}/>
    <g transform="translate({axis} 0)">
      for row in sheet.results.rows {
        if @plan.spans.get(row.index) is some(span) { <DrawnRow row={row} span={span}/> }
      }
      for row in sheet.results.rows {
        <Joint pieces={sheet.results.pieces_under(row.at)} plan={@plan}/>
      }
      if @broken is some(row) { <Break above={row} plan={@plan}/> }
    </g>
  </svg>
}

view Sea(plan: Layout) {
  (surface, seabed) = (plan.sea.top, plan.sea.bottom)

  <linearGradient id="water" x2="0" y2="1">
    <stop offset="0" stop-color="#1b7fae"/>
    <stop offset="0.2" stop-color="#0f527f"/>
    <stop offset="1" stop-color="#071c30"/>
  </linearGradient>
  <rect class="sky" width={width} height={surface + 6.0}/>
  <path
    fill="url(#water)"
    d="M0 {surface}q15 -5 30 0t30 0 30 0 30 0 30 0 30 0 30 0 30 0 30 0 30 0V{plan.height()}H0z"
  />
  <path class="sand" d="M0 {seabed + 3.0}q30 -5 70 -3h60q50 0 90 7t80 -2V{plan.height()}H0z"/>
  <text class="seabed" x="10" y={seabed + 22.0}>"Seabed, {exact(plan.water_depth)} m"</text>
}

// A line joins each instrument to its place on the ruler.
view Ruler(plan: Layout) {
  <g class="ruler">
    for depth in plan.ticks() {
      y = plan.on_ruler(Meters(depth))
      <path d="M40 {y}h6"/>
      <text x="37" y={y}>{depth.with_commas()}</text>
    }
    <path d="M46 {plan.sea.top + 3.0}V{plan.sea.bottom}"/>
    if sheet.can_stand and @broken is none {
      for leader in plan.leaders(sheet.results) {
        <path class="leader" d="M46 {leader.on_ruler}h6L{52.0 + leader_run} {leader.at_part}h8"/>
        <circle cx="46" cy={leader.on_ruler} r="2.5"/>
      }
    }
  </g>
}

fn fate(row: Row) -> Literal {
  above = @broken else return ""
  if row.index <= above.index { return "parted" }
  if row.index > (sheet.results.release_index else 0) { return "left-behind" }
  if above.if_broken?.floats() == true { "rising" } else { "" }
}

// Marks the break, and brackets the lower section.
view Break(above: Row, plan: Layout) {
  outcome = above.if_broken else return
  joint = plan.spans.get(above.index)?.bottom else return

  <text class="headline" x={width / 2.0 - axis} y="14">
    "Lower section: {outcome.label().lower_ascii()}"
  </text>
  <g class="break" transform="translate(0 {if outcome.floats() { -9 } else { 0 }})">
    <path class="parting" d="M14 {joint - 7.0}H{width - axis - 8.0}"/>
    <path
      class="burst"
      d="M0 {joint - 14.0}l2 4l7 -2l-4 5l4 5l-7 -2l-2 4l-2 -4l-7 2l4 -5l-4 -5l7 2z"
    />
    if sheet.results.release_index is some(release) and release > above.index {
      end = plan.spans.get(release)?.bottom else joint
      <g class="bracket {breaks.tone(outcome)}">
        <path d="M-28 {joint}V{end}"/>
        if outcome.floats() {
          <path d="M-34 {joint + 8.0}l6 -8l6 8M-28 {end}h7"/>
        } else {
          <path d="M-34 {end - 8.0}l6 8l6 -8M-28 {joint}h7"/>
        }
      </g>
    }
  </g>
}

// A click here is only a shortcut. The tables select the same rows by the keys.
view DrawnRow(row: Row, span: Span) {
  <g
    class="drawn-row {fate(row)}"
    role="presentation"
    class.selected={table.selected?.id == row.id}
    class.failing={row.is_failing()}
    class.exposed={row.stance.top < 0}
    class.over={row.loading.grade == :under_margin}
    on.click={table.select(row.at)}
  >
    <rect
      class="band"
      x="-20"
      y={span.top}
      width={width - axis + 16.0}
      height={span.bottom - span.top}
      rx="6"
    />
    <Line row={row} span={span}/>
    <g transform="translate(0 {span.middle()})">
      if not row.part.kind.is_line { <Glyph kind={row.part.kind}/> }
      <Caption row={row}/>
    </g>
  </g>
}

// One ring stands for all of a joint's hardware, and takes the color of its worst piece.
view Joint(pieces: [Row], plan: Layout) {
  (first, last) = (pieces.first() else return, pieces.last() else return)
  trouble = worst_trouble(pieces)
  span = Span {
    top: plan.spans.get(first.index)?.top else return,
    bottom: plan.spans.get(last.index)?.bottom else return,
  }

  <g
    class="joint {fate(first)}"
    class.failing={trouble?.is_grave == true}
    class.over={trouble == :overloaded}
  >
    <path class="line" d="M0 {span.top}V{span.bottom}"/>
    <circle cy={span.middle()} r="3"/>
  </g>
}

view Line(row: Row, span: Span) {
  bend = (span.bottom - span.top) / 4.0
  sway = if row.is_slack { min(bend, 20.0) } else { 0.0 }

  <path
    class="line {row.part.kind.name}"
    d="M0 {span.top}q{sway} {bend / 2.0} 0 {bend}t0 {bend} 0 {bend} 0 {bend}"
  />
}

view Caption(row: Row) {
  <text class="caption" class.minor={row.part.kind.is_line} x="22">{shortened(row.part.name)}</text>
  <text class="remark" class.depth={row.part.kind == :instrument} x={width - axis - 10.0}>
    {remark(row)}
  </text>
}

fn remark(row: Row) -> Text {
  if row.is_slack { return "slack" }
  if row.loading.grade != :sound { return "{row.load_percent()}% load" }
  if row.part.kind.is_line { return "{exact(row.part.length)} m" }
  if row.part.kind == :instrument and sheet.can_stand {
    "at {meters(row.stance.depth())}"
  } else {
    ""
  }
}

fn shortened(name: Str) -> Text {
  if name.size <= 19 { name } else { "{name.first_bytes(17)}…" }
}
