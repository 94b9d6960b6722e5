import ./rules/mooring { Mooring, WaterDepth }
import ./rules/parts { Part }
import ./rules/stack { Stack }

fn survey_of(parts: [Part], water_depth: WaterDepth) -> Survey {
  Survey(Mooring { name: "", water_depth, stack: Stack(parts) })
}

expect Layout(survey_of([], 2400)).ticks() == [500, 1000, 1500, 2000]
expect Layout(survey_of([], 1)).ticks().is_empty()

test "parts are drawn end to end, and are in the air only if they're above the surface" (
  parts: List<Part>,
  water_depth: WaterDepth,
) {
  survey = survey_of(parts, water_depth)
  layout = Layout(survey)
  for at, span in layout.spans {
    expect span.bottom - span.top > 15.9
    expect span.bottom == (layout.spans.get(at + 1)?.top else layout.sea.bottom)
    expect (span.top < layout.sea.top - 0.000001) == (survey.rows[at].stance.top < 0)
  }
}
