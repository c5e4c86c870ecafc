// What a survey runs on. The searches break ties by the order of the fibers and the beams, so all
// of it is put in an order that doesn't depend on how it was built.
import ../rules/cities { City }
import ../rules/network { Beam, Network }
import ../rules/optics { Fiber, Hop }
import ../world/world { World }
import ./calls { Demand }

// `beams` are the lasting ones: a person's and a puzzle's.
pub data Subject { demand: Demand, fibers: List<Fiber>, converters: List<City>, beams: List<Beam> }

pub fn Subject.of(world: World) -> Subject {
  pace = if world.traffic.pace == :off { :busy } else { world.traffic.pace }
  lasting = world.network.beams.keys().filter(id => world.traffic.owner_of(id) != :city)
  Subject {
    demand: Demand { cities: City.all.filter(city => world.cities.has(city)), pace },
    fibers: every_fiber.filter(fiber => world.network.fibers.has(fiber)),
    converters: City.all.filter(city => world.network.converters.has(city)),
    beams: lasting.map(id => forward(world.beam(id))).sorted_by(rank_of),
  }
}

const every_fiber: List<Fiber> =
  City.all.flat_map(first => City.all[Int(first) + 1..].map(second => Fiber { first, second }))

// A beam is the same whichever of its cities asked for it.
fn forward(beam: Beam) -> Beam {
  if Int(beam.from) <= Int(beam.to) { return beam }
  hops = beam.hops.reversed().map(hop => Hop { from: hop.to, to: hop.from, color: hop.color })
  Beam { from: beam.to, to: beam.from, hops }
}

// No two beams leave by the same fiber in the same color, so there are no ties.
fn rank_of(beam: Beam) -> (Int, Int, Int) {
  (Int(beam.hops[0].from), Int(beam.hops[0].to), Int(beam.hops[0].color))
}

// Whether the two differ at most in the colors of their beams.
pub fn Subject.is_like(self, other: Subject) -> Bool {
  @demand == other.demand
    and @fibers == other.fibers
    and @converters == other.converters
    and @routes() == other.routes()
}

fn Subject.routes(self) -> List<List<Int>> {
  @beams.map(beam => beam.route().stops.map(city => Int(city))).sorted()
}

pub fn Subject.network(self) -> Network {
  var network = Network()
  for fiber in @fibers { network.lay_fiber(fiber.first, fiber.second) }
  for city in @converters { network.place_converter(city) }
  for beam in @beams {
    _ = network.add(beam) else panic("a world's beams don't clash")
  }

  network
}
