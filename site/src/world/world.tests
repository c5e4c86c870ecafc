fn run_for(edit world: World, seconds: Int) {
  for _ in 0..seconds * 10 {
    world.step(0.1)
    expect_lights_match(world)
  }
}

// What's drawn as lit is exactly what the network carries.
fn expect_lights_match(world: World) {
  for id, light in world.lights {
    expect world.network.beams.get(id)
      == (if light.ended_at is none { some(light.beam) } else { none })
  }

  expect world.network.beams.all((id, _) => world.lights.has(id))
}

test "the islands open busy, and stay so as calls come and go" {
  var world = World(:islands)
  first_beams = world.network.beams.keys()
  expect first_beams.size > 15

  run_for(edit world, 120)
  expect world.network.beams.size > 15 and not first_beams.any(id => world.lights.has(id))
}
