import ../rules/helpers { hops_through }

// Red from Alder to Kestrel, and blue from there to Larkin.
fn converted_light() -> Light {
  hops = hops_through([:alder, :kestrel], :red) + hops_through([:kestrel, :larkin], :blue)
  Light { beam: Beam { from: :alder, to: :larkin, hops }, lit_at: 10.0 }
}

fn ribbons_for(light: Light) -> Map<Fiber, Ribbon> {
  Map.of(light.beam.hops, hop => (hop.fiber(), Ribbon.of(hop.fiber())))
}

test "a beam's legs join up from one city's center to the other's" {
  light = converted_light()
  legs = light.legs(ribbons_for(light), 11.0)
  expect legs.map(leg => (leg.first_lane, leg.last_lane))
    == [(0, 0), (0, 0), (0, 5), (5, 5), (5, 5)]
  expect (legs[0].track.point(0) - place_of(:alder)).length() < 0.01
  expect (legs[4].track.point(1) - place_of(:larkin)).length() < 0.01
  for i in 1..5 {
    expect (legs[i - 1].track.point(1) - legs[i].track.point(0)).length() < 0.01
  }

  expect 565 < legs[4].end() < 590
}

test "a beam shoots out from its caller, and drains the same way" {
  var light = converted_light()
  expect light.lit_span(10.5) == (0, 450)

  light.ended_at = 20.0
  expect light.lit_span(20.5).0 == 450 and not light.is_gone(20.5) and light.is_gone(23.0)
}

test "a retuned stretch waits its turn, and then slides to its new lane" {
  var light = converted_light()
  light.retune(Retune { beam: 0, start: 0, end: 1, color: :green }, 20.0)
  light.retune(Retune { beam: 0, start: 0, end: 1, color: :orange }, 22.0)
  expect [19.0, 21.5, 24.0].map(time => light.lane_at(0, time)) == [0, 3, 1]
  expect 1 < light.lane_at(0, 20.55) < 2 and light.lane_at(1, 20.55) == 5
  expect light.lift(20.55) == 1 and light.lift(21.5) == 0

  light.catch_up(19.0)
  expect light.lane_at(0, 19.0) == 1
}
