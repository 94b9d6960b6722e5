import ./rules/examples { Example }
import ./rules/mooring { Mooring, WaterDepth }
import ./rules/parts { Part }
import ./rules/samples { instrument_string }
import ./rules/stack { Stack }

fn survey_of(parts: [Part], water_depth: WaterDepth) -> Survey {
  Survey(Mooring { name: "", water_depth, stack: Stack(parts) })
}

expect Layout(survey_of([], 2400)).ticks() == [500, 1000, 1500, 2000]
expect Layout(survey_of([], 1)).ticks().is_empty()

test "parts are drawn end to end, and are in the air only if they're above the surface" (
  parts: List<Part>,
  water_depth: WaterDepth,
) {
  survey = survey_of(parts, water_depth)
  layout = Layout(survey)
  for at, span in layout.spans {
    expect span.bottom - span.top > 15.9
    expect span.bottom == (layout.spans.get(at + 1)?.top else layout.sea.bottom)
    expect (span.top < layout.sea.top - 0.000001) == (survey.rows[at].stance.top < 0)
  }
}

test "each instrument in the examples has its leader" {
  for (example, count) in [(Example.deep, 4), (Example.shelf, 2)] {
    survey = Survey(example.mooring())
    expect Layout(survey).leaders(survey, none).size == count
  }
}

test "of a hundred instruments, the leaders that are drawn are apart, and the selected has its own" {
  survey = survey_of(instrument_string(100), each(WaterDepth(450), 500, 1000, 5000))
  layout = Layout(survey)
  leaders = layout.leaders(survey, none)
  expect not leaders.is_empty()
  for at in 1..leaders.size {
    (upper, lower) = (leaders[at - 1], leaders[at])

    // Twice a triangle's area, over its base, is how far the upper one's end is from the lower.
    area = leader_run * max(lower.on_ruler - upper.on_ruler, lower.at_part - upper.at_part)
    expect area / lower.length() >= 6.0 and (lower.at_part - lower.on_ruler).abs() < 250.0
  }

  for row in survey.rows {
    expect layout.leaders(survey, row.id).any(it => it.id == row.id)
      == (row.part.kind == :instrument)
  }
}
