import ./rules/examples { Example }
import ./rules/parts { Part }
import ./rules/quantities { WaterDepth }
import ./rules/samples { instrument_string, joined, moored, mooring_of, solid }
import ./rules/stack { Stack }

fn survey_of(parts: [Part], water_depth: WaterDepth) -> Survey {
  Survey(moored(parts, water_depth: water_depth))
}

expect Layout(survey_of([], 2400)).ticks() == [500, 1000, 1500, 2000]
expect Layout(survey_of([], 1)).ticks().is_empty()

test "parts are drawn end to end, and are in the air only if they're above the surface" (
  parts: List<Part>,
  water_depth: WaterDepth,
) {
  survey = survey_of(parts, water_depth)
  layout = Layout(survey)
  for at, span in layout.spans {
    expect span.bottom - span.top > 15.9
    expect span.bottom == (layout.spans.get(at + 1)?.top else layout.sea.bottom)
    expect (span.top < layout.sea.top - 0.000001) == (survey.rows[at].stance.top < 0)
  }
}

test "the examples' rulers are true to scale, with hardware or without" {
  var mooring = each(Example.deep, Example.shelf).mooring()
  mooring.stack.set_standard(each(none, some(1)))
  expect Layout(Survey(mooring)).bands.is_empty()
}

test "with a hundred instruments, each has a level leader, between the right marks on the ruler" {
  rows = instrument_string(100)
  var stack = each(Stack(rows), joined(rows))
  stack.set_part(1, solid(:float, -1200))
  survey = Survey(mooring_of(stack, water_depth: each(WaterDepth(600), 1000, 12_000)))
  layout = Layout(survey)
  (leaders, ticks) = (layout.leaders(survey), layout.ticks())
  expect leaders.size == 100 and ticks.size >= 3
  for at, leader in leaders {
    expect (leader.on_ruler - leader.at_part).abs() < 0.001
    depth = survey.rows[1 + 2 * at].stance.depth()
    expect ticks.all(
      tick => (Meters(tick) < depth) == (layout.on_ruler(Meters(tick)) < leader.on_ruler)
    )
  }

  for at in 1..ticks.size {
    expect layout.on_ruler(Meters(ticks[at])) - layout.on_ruler(Meters(ticks[at - 1])) >= 30.0
  }
}
