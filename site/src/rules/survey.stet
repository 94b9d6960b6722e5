// All that's worked out about a mooring, gathered by row for the page to show.
import ./mooring { Mooring }
import ./parts { Part }
import ./quantities { Force, Length, Meters }
import ./recovery { Outcome, outcomes, release_of }
import ./rigging { hangs_from }
import ./safety { Hold, Loading, Margins, base_of, find_hold, find_loadings, find_slack }
import ./statics { Stance, stand }

// A row of the table, or a piece of the hardware under one, which has that row's `id` and `at`.
// Throughout the page, a part's `at` is its place in the table, and its `index` is its place among
// all the parts, hardware included. The two only differ on a sheet that has hardware.
pub data Row {
  key id: Int,
  at: Size,
  piece: Size,  // It's 0 for the row itself.
  index: Size,
  part: Part,
  desired: Length?,
  stance: Stance,
  loading: Loading,
  is_slack: Bool,
  is_on_seabed: Bool,
  if_broken: Outcome?,  // At the joint under it. A piece has none, and nor has the last row.
}

// Parts may share a name, so the page always gives the number too.
pub fn Row.title(self) -> Text {
  if @piece == 0 { "{@at + 1}. {@part.name}" } else { "{@part.name} under row {@at + 1}" }
}

pub fn Row.is_failing(self) -> Bool { @is_slack or @loading.grade == :failing }

// What can be wrong with a joint's hardware, from the worst down.
pub table Trouble | label: Str    | is_grave: Bool {
  breaking        | "would break" | true
  slack           | "slack"       | true
  overloaded      | "overloaded"  | false
}

pub fn worst_trouble(pieces: [Row]) -> Trouble? {
  if pieces.any(piece => piece.loading.grade == :failing) { return Trouble.breaking }
  if pieces.any(piece => piece.is_slack) { return Trouble.slack }
  if pieces.any(piece => piece.loading.grade == :under_margin) { Trouble.overloaded } else { none }
}

// How much of its strength it uses. This rounds up, so that it never flatters a part.
pub fn Row.load_percent(self) -> Int {
  spec strength = Force(@part.strength)
  claim strength * (result - 1) < @loading.load * 100 <= strength * result

  @loading.load.units.ceil_div(@part.strength * 1000)
}

// A cut is made to the centimeter, and then stretches, so it may miss by a little.
const depth_tolerance: Meters = 0.05

// How much deeper it is than desired, or none if it's near enough or no depth was asked for.
pub fn Row.miss(self) -> Meters? {
  claim (result is not none) == @is_off_depth()
  claim if result is some(found) { @desired == @stance.depth() - found }

  miss = @stance.depth() - try @desired
  if miss.abs() > depth_tolerance { miss } else { none }
}

pub spec fn Row.is_off_depth(self) -> Bool {
  middle = (@stance.top + @stance.bottom).units.floor_div(2)
  @desired is some(desired) and (middle - desired.units).abs() > 5
}

// Only Survey.new makes one, so the page can't show findings that came from anywhere else.
pub type Survey {
  pub readonly all: List<Row>,   // The rows and their hardware, from the top down.
  pub readonly rows: List<Row>,  // Just those that the table numbers.
  pub readonly hold: Hold?,
  pub readonly release_index: Size?,
  pub readonly water_depth: Meters,
  pub readonly margins: Margins,
}
  claim every index, row in @all { row.index == index }
  claim every at, row in @rows {
    row.at == at and row.piece == 0 and @all.get(row.index) == row
  }

pub fn Survey.new(mooring: Mooring) -> Survey {
  claim result.all.size == mooring.stack.all_parts().size
  claim result.rows.size == mooring.stack.rows.size
  claim every index, row in result.all { row.is_of(mooring, index) }
  claim every at, row in result.rows { row.index == mooring.stack.rigging().starts[at] }
  claim result.has_joints_of(mooring.stack.all_parts())
  claim result.hold == find_hold(mooring.stack.all_parts(), mooring.margins.anchor)
  claim result.release_index == release_of(mooring.stack.all_parts())
  claim result.water_depth == mooring.water_depth and result.margins == mooring.margins

  (rigging, margins) = (mooring.stack.rigging(), mooring.margins)
  parts = rigging.parts
  stances = stand(parts, mooring.water_depth)
  loadings = find_loadings(parts, margins.strength)
  slack = find_slack(parts)
  breaks = outcomes(parts, margins.reserve)
  base = base_of(parts)
  all = List.filled_by(parts.size, index => {
    spot = rigging.spots[index]
    saved = mooring.stack.rows[spot.row]
    Row {
      id: saved.id,
      at: spot.row,
      piece: spot.piece,
      index,
      part: parts[index],
      desired: if spot.piece == 0 { saved.desired } else { none },
      stance: stances[index],
      loading: loadings[index],
      is_slack: slack[index],
      is_on_seabed: index >= base,
      // A break just under the row leaves all its hardware on the lower section.
      if_broken: if spot.piece == 0 { breaks.get(index) } else { none },
    }
  })

  rows = rigging.starts.map(index => all[index])
  hold = find_hold(parts, margins.anchor)
  Survey {
    all,
    rows,
    hold,
    release_index: release_of(parts),
    water_depth: mooring.water_depth,
    margins,
  }
}

// A row has its own part's findings, each made with the margin that the crew set for it.
spec fn Row.is_of(self, mooring: Mooring, index: Size) -> Bool {
  (parts, margins) = (mooring.stack.all_parts(), mooring.margins)
  spot = mooring.stack.rigging().spots[index]
  saved = mooring.stack.rows[spot.row]
  @id == saved.id
    and @at == spot.row
    and @piece == spot.piece
    and @part == parts[index]
    and @desired == (if @piece == 0 { saved.desired } else { none })
    and @stance == stand(parts, mooring.water_depth)[index]
    and @loading == find_loadings(parts, margins.strength)[index]
    and @is_slack == find_slack(parts)[index]
    and @is_on_seabed == (index >= base_of(parts))
    and @if_broken == (if @piece == 0 { outcomes(parts, margins.reserve).get(index) } else { none })
}

// Each piece hangs from the row that it's said to be under.
pub spec fn Survey.has_joints_of(self, parts: [Part]) -> Bool {
  every index, it in @all {
    hangs_from(parts, index - it.piece, index)
      and it.at < @rows.size
      and @rows[it.at].index == index - it.piece
  }
}

// The hardware that's under the row at this place in the table.
pub fn Survey.pieces_under(self, at: Size) -> List<Row> {
  row = @rows.get(at) else return []
  @all[row.index + 1..(@rows.get(at + 1)?.index else @all.size)]
}

// Whether the upper section surfaces after a break under the row at this place in the table. At
// worst, all that joint's hardware goes with it.
pub fn Survey.upper_surfaces(self, at: Size) -> Bool {
  require at < @rows.size

  lowest = @all.last_where(it => it.at == at and it.piece > 0) else @rows[at]
  lowest.stance.below > 0
}

// The lowest release's place in the table.
pub fn Survey.release_at(self) -> Size? { @all[try @release_index].at }

// The depths take it that the mooring is taut, whole, anchored and all under water.
pub fn Survey.can_stand(self) -> Bool {
  @hold is some(hold)
    and hold.grade != :failing
    and @all.all(row => not row.is_slack and row.loading.grade != :failing and row.stance.top >= 0)
}
