fn run_for(edit world: World, seconds: Int) {
  for _ in 0..seconds * 10 {
    world.step(0.1)
    expect_lights_match(world)
  }
}

// What's drawn as lit is exactly what the network carries.
fn expect_lights_match(world: World) {
  for id, light in world.lights {
    expect world.network.beams.get(id)
      == (if light.ended_at is none { some(light.beam) } else { none })
  }

  expect world.network.beams.all((id, _) => world.lights.has(id))
}

test "the islands open busy, and stay so as calls come and go" {
  var world = World(:islands)
  first_beams = world.network.beams.keys()
  expect first_beams.size > 15

  run_for(edit world, 120)
  expect world.network.beams.size > 15 and not first_beams.any(id => world.lights.has(id))
}

// The fibers and lanes in which light can be seen, leaving out beams that are between lanes.
fn lanes_in_use(world: World) -> List<(Fiber, Int)> {
  world.lights.values()
    .filter(
      light => light.ended_at is none and light.lit_at <= world.time and light.lift(world.time) == 0
    )
    .flat_map(light => light.legs(world.ribbons, world.time))
    .filter_map(leg => (try leg.fiber, leg.first_lane.round().to_int_clamped()))
}

test "no two beams are ever seen resting in one lane, though many are retuned" {
  var world = World(:islands), slides_seen = 0
  for _ in 0..3000 {
    world.step(0.1)
    lanes = lanes_in_use(world)
    expect Set.of(lanes).size == lanes.size
    slides_seen += world.lights.count((_, light) => light.lift(world.time) == 1)
  }

  expect slides_seen > 50
}

test "traffic stands still while a refusal's gaps are shown, and then goes on" {
  var world = World(:islands)
  while not world.is_showing_gaps { world.step(0.1) }
  (beams, report) = (copy world.network.beams, copy world.report else panic("no report"))
  expect world.tally.refused == 1 and not report.is_yours

  run_for(edit world, 4)
  expect world.is_showing_gaps and world.network.beams == beams
  expect Spectrum.along(world.network, report.spectrum.route) == report.spectrum

  run_for(edit world, 3)
  expect world.network.beams != beams
}

test "with traffic off, a refusal stays until it's dismissed" {
  var world = World(:make_room)
  world.may_retune = false
  world.request(:kestrel, :farrow)
  run_for(edit world, 60)
  expect world.is_showing_gaps and world.report?.spectrum.gaps == [[:red], [:violet]]

  world.dismiss()
  expect not world.is_showing_gaps and world.report is none and world.tally == Tally {}
}
