import ../rules/helpers { hops_through }

// Red from Alder to Kestrel, and blue from there to Larkin.
fn converted_light() -> Light {
  hops = hops_through([:alder, :kestrel], :red) + hops_through([:kestrel, :larkin], :blue)
  Light { beam: Beam { from: :alder, to: :larkin, hops }, lit_at: 10.0 }
}

fn ribbons_for(light: Light) -> Map<Fiber, Ribbon> {
  Map.of(light.beam.hops, hop => (hop.fiber(), Ribbon.of(hop.fiber())))
}

test "a beam's legs join up from one city's center to the other's" {
  light = converted_light()
  legs = light.legs(ribbons_for(light))
  expect legs.map(leg => (leg.first_lane, leg.last_lane))
    == [(0, 0), (0, 0), (0, 5), (5, 5), (5, 5)]
  expect (legs[0].track.point(0) - place_of(:alder)).length() < 0.01
  expect (legs[4].track.point(1) - place_of(:larkin)).length() < 0.01
  for i in 1..5 {
    expect (legs[i - 1].track.point(1) - legs[i].track.point(0)).length() < 0.01
  }

  expect 565 < legs[4].end() < 590
}

test "a beam shoots out from its caller, and drains the same way" {
  var light = converted_light()
  expect light.lit_span(10.5) == (0, 450)

  light.ended_at = 20.0
  expect light.lit_span(20.5).0 == 450 and not light.is_gone(20.5) and light.is_gone(23.0)
}
