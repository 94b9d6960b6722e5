// All that's worked out about a mooring, gathered by row for the page to show.
import ./mooring { Mooring }
import ./parts { Length, Meters, Part }
import ./recovery { Outcome, outcomes, release_of }
import ./safety { Hold, Loading, Margins, base_of, find_hold, find_loadings, find_slack }
import ./statics { Stance, stand }

pub data Row {
  key id: Int,
  at: Size,
  part: Part,
  desired: Length?,
  stance: Stance,
  loading: Loading,
  is_slack: Bool,
  is_on_seabed: Bool,
  if_broken: Outcome?,  // At the joint under it, which the last part doesn't have.
}

// Parts may share a name, so the page always gives the number too.
pub fn Row.title(self) -> Text { "{@at + 1}. {@part.name}" }

// How much of its strength it uses. This rounds up, so that it never flatters a part.
pub fn Row.load_percent(self) -> Int { @loading.load.units.ceil_div(@part.strength * 1000) }

// A cut is made to the centimeter, and then stretches, so it may miss by a little.
const depth_tolerance: Meters = 0.05

// How much deeper it is than desired, or none if it's near enough or no depth was asked for.
pub fn Row.miss(self) -> Meters? {
  miss = @stance.depth() - try @desired
  if miss.abs() > depth_tolerance { miss } else { none }
}

pub data Survey {
  rows: List<Row>,
  hold: Hold?,
  release: Size?,
  water_depth: Meters,
  margins: Margins,
}

pub fn Survey.new(mooring: Mooring) -> Survey {
  (parts, margins) = (mooring.stack.parts(), mooring.margins)
  stances = stand(parts, mooring.water_depth)
  loadings = find_loadings(parts, margins.strength)
  slack = find_slack(parts)
  breaks = outcomes(parts, margins.reserve)
  base = base_of(parts)
  rows = List.filled_by(parts.size, at => Row {
    id: mooring.stack.entries[at].id,
    at,
    part: parts[at],
    desired: mooring.stack.entries[at].desired,
    stance: stances[at],
    loading: loadings[at],
    is_slack: slack[at],
    is_on_seabed: at >= base,
    if_broken: breaks.get(at),
  })

  hold = find_hold(parts, margins.anchor)
  Survey { rows, hold, release: release_of(parts), water_depth: mooring.water_depth, margins }
}

// The depths take it that the mooring is taut, whole, anchored and all under water.
pub fn Survey.can_stand(self) -> Bool {
  @hold is some(hold)
    and hold.grade != :failing
    and @rows.all(row => not row.is_slack and row.loading.grade != :failing and row.stance.top >= 0)
}
