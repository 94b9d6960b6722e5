// All that's worked out about a mooring, gathered by row for the page to show.
import ./mooring { Mooring }
import ./parts { Force, Length, Meters, Part }
import ./recovery { Outcome, outcomes, release_of }
import ./safety { Hold, Loading, Margins, base_of, find_hold, find_loadings, find_slack }
import ./statics { Stance, stand }

pub data Row {
  key id: Int,
  at: Size,
  part: Part,
  desired: Length?,
  stance: Stance,
  loading: Loading,
  is_slack: Bool,
  is_on_seabed: Bool,
  if_broken: Outcome?,  // At the joint under it, which the last part doesn't have.
}

// Parts may share a name, so the page always gives the number too.
pub fn Row.title(self) -> Text { "{@at + 1}. {@part.name}" }

// How much of its strength it uses. This rounds up, so that it never flatters a part.
pub fn Row.load_percent(self) -> Int {
  spec strength = Force(@part.strength)
  claim strength * (result - 1) < @loading.load * 100 <= strength * result

  @loading.load.units.ceil_div(@part.strength * 1000)
}

// A cut is made to the centimeter, and then stretches, so it may miss by a little.
const depth_tolerance: Meters = 0.05

// How much deeper it is than desired, or none if it's near enough or no depth was asked for.
pub fn Row.miss(self) -> Meters? {
  claim (result is not none) == @is_off_depth()
  claim if result is some(found) { @desired == @stance.depth() - found }

  miss = @stance.depth() - try @desired
  if miss.abs() > depth_tolerance { miss } else { none }
}

pub spec fn Row.is_off_depth(self) -> Bool {
  middle = (@stance.top + @stance.bottom).units.floor_div(2)
  @desired is some(desired) and (middle - desired.units).abs() > 5
}

// Only Survey.new makes one, so the page can't show findings that came from anywhere else.
pub type Survey {
  pub readonly rows: List<Row>,
  pub readonly hold: Hold?,
  pub readonly release: Size?,
  pub readonly water_depth: Meters,
  pub readonly margins: Margins,
}
  claim every at, row in @rows { row.at == at }

pub fn Survey.new(mooring: Mooring) -> Survey {
  claim result.rows.size == mooring.stack.entries.size
  claim every at, row in result.rows { row.is_of(mooring, at) }
  claim result.hold == find_hold(mooring.stack.parts(), mooring.margins.anchor)
  claim result.release == release_of(mooring.stack.parts())
  claim result.water_depth == mooring.water_depth and result.margins == mooring.margins

  (parts, margins) = (mooring.stack.parts(), mooring.margins)
  stances = stand(parts, mooring.water_depth)
  loadings = find_loadings(parts, margins.strength)
  slack = find_slack(parts)
  breaks = outcomes(parts, margins.reserve)
  base = base_of(parts)
  rows = List.filled_by(parts.size, at => Row {
    id: mooring.stack.entries[at].id,
    at,
    part: parts[at],
    desired: mooring.stack.entries[at].desired,
    stance: stances[at],
    loading: loadings[at],
    is_slack: slack[at],
    is_on_seabed: at >= base,
    if_broken: breaks.get(at),
  })

  hold = find_hold(parts, margins.anchor)
  Survey { rows, hold, release: release_of(parts), water_depth: mooring.water_depth, margins }
}

// A row has its own part's findings, each made with the margin that the crew set for it.
spec fn Row.is_of(self, mooring: Mooring, at: Size) -> Bool {
  (entry, parts, margins) = (mooring.stack.entries[at], mooring.stack.parts(), mooring.margins)
  @id == entry.id
    and @part == entry.part
    and @desired == entry.desired
    and @stance == stand(parts, mooring.water_depth)[at]
    and @loading == find_loadings(parts, margins.strength)[at]
    and @is_slack == find_slack(parts)[at]
    and @is_on_seabed == (at >= base_of(parts))
    and @if_broken == outcomes(parts, margins.reserve).get(at)
}

// The depths take it that the mooring is taut, whole, anchored and all under water.
pub fn Survey.can_stand(self) -> Bool {
  @hold is some(hold)
    and hold.grade != :failing
    and @rows.all(row => not row.is_slack and row.loading.grade != :failing and row.stance.top >= 0)
}
