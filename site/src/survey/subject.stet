// What a survey runs on. The searches break ties by the order of the fibers and the beams, so all
// of it is put in an order that doesn't depend on how it was built.
import ../rules/cities { City }
import ../rules/network { Beam, BeamId, Network }
import ../rules/optics { Fiber, Hop }
import ../world/world { World }
import ./calls { Demand }

// `beams` are the lasting ones: a person's and a puzzle's.
pub data Subject { demand: Demand, fibers: List<Fiber>, converters: List<City>, beams: List<Beam> }

pub fn Subject.of(world: World) -> Subject {
  claim every city: City {
    result.demand.cities.has(city) == world.cities.has(city)
      and result.converters.has(city) == world.network.converters.has(city)
  }

  claim every fiber: Fiber { result.fibers.has(fiber) == world.network.fibers.has(fiber) }

  claim are_lasting_beams_of(world, result.beams)

  pace = if world.traffic.pace == :off { :busy } else { world.traffic.pace }
  Subject {
    demand: Demand { cities: cities_in_order(world.cities), pace },
    fibers: fibers_in_order(world.network.fibers),
    converters: cities_in_order(world.network.converters),
    beams: lasting_beams(world),
  }
}

fn cities_in_order(cities: [City]) -> List<City> { City.all.filter(city => cities.has(city)) }

fn fibers_in_order(fibers: [Fiber]) -> List<Fiber> {
  claim every fiber: Fiber { result.has(fiber) == fibers.has(fiber) }

  every_pair().filter(fiber => fibers.has(fiber))
}

fn every_pair() -> List<Fiber> {
  claim every fiber: Fiber { result.has(fiber) }

  City.all.flat_map(first => City.all.map(second => Fiber { first, second }))
}

// Whether these are all of the world's lasting beams, and none of the cities' calls.
spec fn are_lasting_beams_of(world: World, beams: [Beam]) -> Bool {
  (every id, beam in world.network.beams {
    if world.traffic.owner_of(id) != :city { beams.has(forward(beam)) }
  })
    and (every kept in beams {
      any id, beam in world.network.beams {
        world.traffic.owner_of(id) != :city and kept == forward(beam)
      }
    })
}

fn lasting_beams(world: World) -> List<Beam> {
  claim are_lasting_beams_of(world, result)
  claim result.strictly_sorted((a, b) => rank_of(a) < rank_of(b))

  lasting = world.network.beams.keys().filter(id => world.traffic.owner_of(id) != :city)
  beams = lasting.map(id => forward(world.beam(id)))
  prove every j in 0..beams.size {
    every i in 0..j { rank_of(beams[i]) != rank_of(beams[j]) }
  } by {
    never_tie(world.network, lasting[i], lasting[j])
  }

  spec unsorted = beams
  sorted = beams.sorted_by(rank_of)
  proof permutation_distinct(sorted, unsorted, rank_of)
  sorted
}

// A beam is the same whichever of its cities asked for it.
fn forward(beam: Beam) -> Beam {
  claim result.hops.size == beam.hops.size
  claim result == beam
    or (every i, hop in result.hops {
      back = beam.hops[beam.hops.size - 1 - i]
      (hop.from, hop.to, hop.color) == (back.to, back.from, back.color)
    })

  claim every hop in result.hops {
    any other in beam.hops { hop.clashes_with(other) }
  }

  if Int(beam.from) <= Int(beam.to) { return beam }
  hops = beam.hops.reversed().map(hop => Hop { from: hop.to, to: hop.from, color: hop.color })
  Beam { from: beam.to, to: beam.from, hops }
}

// No two beams leave by the same fiber in the same color, so there are no ties.
fn rank_of(beam: Beam) -> (Int, Int, Int) {
  first = beam.hops.first() else return (0, 0, 0)  // No network has such a beam.
  (Int(first.from), Int(first.to), Int(first.color))
}

// Whether the two differ at most in the colors of their beams.
pub fn Subject.is_like(self, other: Subject) -> Bool {
  @demand == other.demand
    and @fibers == other.fibers
    and @converters == other.converters
    and @routes() == other.routes()
}

fn Subject.routes(self) -> List<List<Int>> {
  @beams.map(beam => beam.route().stops.map(city => Int(city))).sorted()
}

pub fn Subject.network(self) -> Network {
  claim every beam in @beams {
    any _, lit in result.beams { lit == beam }
  }

  var network = Network()
  for fiber in @fibers { network.lay_fiber(fiber.first, fiber.second) }
  for city in @converters { network.place_converter(city) }
  for beam in @beams {
    _ = network.add(beam) else panic("a world's beams don't clash")
  }

  network
}

// ## The order of building

spec fn has_lasting_beams_of(world: World, other: World) -> Bool {
  every other_id, other_beam in other.network.beams {
    other.traffic.owner_of(other_id) == :city
      or (any id, beam in world.network.beams {
        world.traffic.owner_of(id) != :city and beam == other_beam
      })
  }
}

proof fn never_tie(network: Network, one: BeamId, other: BeamId) {
  require one != other and network.beams.has(one) and network.beams.has(other)
  claim rank_of(forward(network.beams[one])) != rank_of(forward(network.beams[other]))
}

// A survey is a pure function of its subject, so the same subject gives the same numbers.
pub proof fn the_order_of_building_makes_no_difference(one: World, other: World) {
  require one.traffic.pace == other.traffic.pace
  require every fiber: Fiber {
    one.network.fibers.has(fiber) == other.network.fibers.has(fiber)
  }

  require every city: City {
    one.cities.has(city) == other.cities.has(city)
      and one.network.converters.has(city) == other.network.converters.has(city)
  }

  require has_lasting_beams_of(one, other) and has_lasting_beams_of(other, one)
  claim if Subject.of(one) returns first and Subject.of(other) returns second {
    identical(first, second)
  }

  proof filter_same(City.all, it => one.cities.has(it), it => other.cities.has(it))
  proof filter_same(
    City.all,
    it => one.network.converters.has(it),
    it => other.network.converters.has(it),
  )
  proof filter_same(
    every_pair(),
    it => one.network.fibers.has(it),
    it => other.network.fibers.has(it),
  )

  (mine, theirs) = (lasting_beams(one), lasting_beams(other))

  // Each list has the other's beams, and there is only one way to sort them.
  prove every beam in mine { theirs.has(beam) }
  prove every beam in theirs { mine.has(beam) }
  proof same_members_sorted(mine, theirs, (a, b) => rank_of(a) < rank_of(b))
}
