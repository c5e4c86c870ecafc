// What's kept of a world while it isn't on the screen. The animations and the reports aren't.
part of world

// The beams that a puzzle begins with never end by themselves.
pub data Call { beam: Beam, will_end: Bool } where beam.from != beam.to

pub data Saved {
  cities: List<City>,
  fibers: List<Fiber>,
  converters: List<City>,
  calls: List<Call>,
  glass: Int,
  tally: Tally,
  pace: Pace,
  may_retune: Bool,
}

Call is Json
pub Saved is Json

pub fn World.saved(self) -> Saved {
  Saved {
    cities: @cities,
    fibers: @network.fibers,
    converters: @network.converters,
    calls: @network.beams.map((id, beam) => Call { beam, will_end: @traffic.will_end(id) }),
    glass: @glass,
    tally: @tally,
    pace: @traffic.pace,
    may_retune: @may_retune,
  }
}

// The network is built again by its own methods, so this is none if what's saved breaks a rule.
pub fn World.restored(scene: Scene, saved: Saved, seed: Int = 1) -> World? {
  if Set.of(saved.cities).size != saved.cities.size { return none }
  var network = Network(), restarted = Traffic(saved.pace, seed)
  for fiber in saved.fibers {
    if not network.lay_fiber(fiber.first, fiber.second) { return none }
  }

  for city in saved.converters {
    if not network.place_converter(city) { return none }
  }

  for call in saved.calls {
    id = try network.add(call.beam)
    if call.will_end { restarted.begin(id) }
  }

  var world = World {
    scene,
    network,
    cities: saved.cities,
    ribbons: ribbons_of(network),
    traffic: restarted,
    glass: saved.glass,
    tally: saved.tally,
    may_retune: saved.may_retune,
  }

  world.light_up()
  world
}
