// The fibers, the converters and the beams that they carry. Other modules can change a Network only
// through these methods, so its rules hold whatever they do.
import ./cities { City }
import ./optics { Color, Fiber, Hop, color_count, is_lightpath }
import ./routes { Route }
import ./search

pub const converter_supply = 3

pub type BeamId = Int

// A connection, and the light that carries it.
pub data Beam { from: City, to: City, hops: List<Hop> }

pub fn Beam.route(self) -> Route { Route { stops: [@from] + @hops.map(hop => hop.to) } }

pub fn Beam.crosses(self, fiber: Fiber) -> Bool { @hops.any(hop => hop.fiber() == fiber) }

pub fn Beam.is_all(self, color: Color) -> Bool { @hops.all(hop => hop.color == color) }

pub fn Beam.converts_at(self, city: City) -> Bool {
  any i in 1..@hops.size {
    @hops[i].from == city and @hops[i].color != @hops[i - 1].color
  }
}

pub type Network {
  pub readonly fibers: List<Fiber> = [],
  pub readonly converters: List<City> = [],
  pub readonly beams: Map<BeamId, Beam> = Map(),
  next_id: BeamId = 0,
}
  // Two connections never use the same color on one fiber.
  claim every id, beam in @beams {
    every other_id, other in @beams { id == other_id or are_apart(beam.hops, other.hops) }
  }
  // Each beam runs unbroken from end to end, and changes color only at a converter.
  claim every _, beam in @beams { is_lightpath(beam.hops, beam.from, beam.to, @converters) }
  // Light travels only where there's a fiber.
  claim every _, beam in @beams {
    every hop in beam.hops { @fibers.has(hop.fiber()) }
  }
  // A fiber joins two different cities, and is listed in just one way.
  claim every fiber in @fibers { Int(fiber.first) < Int(fiber.second) }
  claim @converters.size <= converter_supply
  claim every id, _ in @beams { id < @next_id }

pub fn are_apart(hops: [Hop], others: [Hop]) -> Bool {
  hops.all(hop => others.all(other => not hop.clashes_with(other)))
}

pub fn Network.new() -> Network { Network {} }

// Whether the two have the same fibers and converters.
pub spec fn are_built_alike(before: Network, after: Network) -> Bool {
  after.fibers == before.fibers and after.converters == before.converters
}

// Whether `after` has no beam that's new or changed. Nor can it give out an id again, which would
// let the end of an old call hang up a new one.
pub spec fn only_loses_beams(before: Network, after: Network) -> Bool {
  after.next_id == before.next_id
    and (every id, beam in after.beams { before.beams.get(id) == beam })
}

// ## Building

// Returns false if the two cities are the same, or already have a fiber between them.
pub fn Network.lay_fiber(edit self, a: City, b: City) -> ignorable Bool {
  spec fiber = Fiber.between(a, b)
  claim result == (a != b and not old @fibers.has(fiber))
  claim if result { @fibers == old @fibers + [fiber] } else { @fibers == old @fibers }
  claim identical(self, Network { ..old self, fibers: @fibers })

  if a == b or @fibers.has(Fiber.between(a, b)) { return false }
  @fibers.push(Fiber.between(a, b))
  true
}

// Returns false if the city already has one, or if they're all in use.
pub fn Network.place_converter(edit self, city: City) -> ignorable Bool {
  claim result == (old @converters.size < converter_supply and not old @converters.has(city))
  claim if result { @converters == old @converters + [city] } else { identical(self, old self) }
  claim identical(self, Network { ..old self, converters: @converters })

  if @converters.size == converter_supply or @converters.has(city) { return false }
  @converters.push(city)
  true
}

// Takes up a fiber, which ends the beams that ran through it and no others.
pub fn Network.remove_fiber(edit self, fiber: Fiber) {
  claim every other: Fiber {
    @fibers.has(other) == (old @fibers.has(other) and other != fiber)
  }

  claim every id, beam in old @beams { beam.crosses(fiber) or @beams.get(id) == beam }
  claim only_loses_beams(old self, self) and @converters == old @converters

  // No beam is lost that the other fibers could still carry.
  claim every id, beam in old @beams {
    if every hop in beam.hops { @fibers.has(hop.fiber()) } { @beams.get(id) == beam }
  }

  @beams.retain((_, beam) => not beam.crosses(fiber))
  @fibers.retain(other => other != fiber)
}

// Takes a converter back, which ends the beams that changed color in it and no others.
pub fn Network.remove_converter(edit self, city: City) {
  claim every other: City {
    @converters.has(other) == (old @converters.has(other) and other != city)
  }

  claim every id, beam in old @beams { beam.converts_at(city) or @beams.get(id) == beam }
  claim only_loses_beams(old self, self) and @fibers == old @fibers

  // No beam is lost that the other converters could still serve.
  claim every id, beam in old @beams {
    if is_lightpath(beam.hops, beam.from, beam.to, @converters) { @beams.get(id) == beam }
  }

  @beams.retain((_, beam) => not beam.converts_at(city))
  @converters.retain(other => other != city)
}

// ## Connecting

// Whether there's a fiber for this hop, on which no beam has its color.
pub fn Network.is_free(self, hop: Hop) -> Bool {
  @fibers.has(hop.fiber())
    and @beams.all((_, beam) => beam.hops.all(other => not hop.clashes_with(other)))
}

// The colors that are free on all of these fibers.
pub fn Network.gaps(self, fibers: [Fiber]) -> List<Color> {
  claim every color: Color {
    result.has(color)
      == (every fiber in fibers { @is_free(Hop { from: fiber.first, to: fiber.second, color }) })
  }

  Color.all.filter(color => fibers.all(fiber => @is_free(Hop {
    from: fiber.first,
    to: fiber.second,
    color,
  })))
}

// The fibers on which at least one color is free.
pub fn Network.fibers_with_room(self) -> List<Fiber> {
  claim every fiber: Fiber {
    result.has(fiber)
      == (@fibers.has(fiber)
        and (any color: Color { @is_free(Hop { from: fiber.first, to: fiber.second, color }) }))
  }

  @fibers.filter(fiber => not @gaps([fiber]).is_empty())
}

// Whether a new beam could take these hops, with every other beam left as it is.
pub fn Network.can_carry(self, hops: [Hop], from: City, to: City) -> Bool {
  is_lightpath(hops, from, to, @converters) and hops.all(hop => @is_free(hop))
}

// Every free hop, in both directions, beginning with those of the favorite color.
fn Network.free_hops(self, favorite: Color) -> List<Hop> {
  claim every hop: Hop { result.has(hop) == @is_free(hop) }

  var hops = List<Hop>()
  for i, fiber in @fibers {
    invariant every hop: Hop {
      if @fibers[..i].has(hop.fiber()) { hops.has(hop) }
    }

    hops.extend(fiber.hops())
  }

  hops.retain(hop => @is_free(hop))
  hops.sort_by(hop => (Int(hop.color) - Int(favorite)).floor_mod(color_count))
  hops
}

// Adds a beam along the cheapest free path, if there is one. The favorite color only breaks ties.
pub fn Network.connect(edit self, from: City, to: City, favorite: Color) -> BeamId? {
  require from != to
  claim every hops: List<Hop> {
    if (old self).can_carry(hops, from, to) { result is not none }
  }

  claim if result is some(id) {
    has_gained(old self, self, id, from, to)
  } else {
    identical(self, old self)
  }

  claim every id, beam in old @beams { @beams.get(id) == beam }
  claim are_built_alike(old self, self)

  hops = try search.find_path(from, to, @free_hops(favorite), @converters)
  @add(Beam { from, to, hops })
}

// Adds a beam that has this color from end to end, along the fewest fibers on which it's free.
pub fn Network.connect_in(edit self, from: City, to: City, color: Color) -> BeamId? {
  require from != to
  claim every stops: List<City> {
    if (old self).is_clear_route(stops, from, to, color) { result is not none }
  }

  claim if result is some(id) {
    has_gained(old self, self, id, from, to) and @beams[id].is_all(color)
  } else {
    identical(self, old self)
  }

  claim every id, beam in old @beams { @beams.get(id) == beam }
  claim are_built_alike(old self, self)

  clear = @fibers.filter(fiber => @is_free(Hop { from: fiber.first, to: fiber.second, color }))
  route = try routes.shortest(clear, from, to)
  @add(Beam { from, to, hops: route.hops(color) })
}

// Whether these stops lead from one city to the other, with this color free at each step.
pub spec fn Network.is_clear_route(
  self,
  stops: [City],
  from: City,
  to: City,
  color: Color,
) -> Bool {
  stops.first() == from
    and stops.last() == to
    and (every i in 1..stops.size { @is_free(Hop { from: stops[i - 1], to: stops[i], color }) })
}

// Whether `after` has just one new connection, between these cities and under an id that has never
// been used.
pub spec fn has_gained(before: Network, after: Network, id: BeamId, from: City, to: City) -> Bool {
  before.next_id <= id
    and after.beams.get(id) is some(beam)
    and (beam.from, beam.to) == (from, to)
    and (every other, _ in after.beams { other == id or before.beams.has(other) })
}

// Adds a beam along exactly these hops. Returns none if they aren't a free lightpath.
pub fn Network.add(edit self, beam: Beam) -> BeamId? {
  claim (result is not none) == (old self).can_carry(beam.hops, beam.from, beam.to)
  claim if result is some(id) {
    has_gained(old self, self, id, beam.from, beam.to) and @beams.get(id) == beam
  } else {
    identical(self, old self)
  }

  claim every id, other in old @beams { @beams.get(id) == other }
  claim are_built_alike(old self, self)

  if not @can_carry(beam.hops, beam.from, beam.to) { return none }
  id = @next_id
  @next_id = id.checked_add(1) else ran_out_of_ids()
  @beams[id] = beam
  id
}

// A million calls a second wouldn't get here in centuries.
pub fn ran_out_of_ids() -> never { panic("there are no more ids for beams") }

pub fn Network.hang_up(edit self, id: BeamId) {
  claim not @beams.has(id)
  claim every other_id, beam in old @beams { other_id == id or @beams.get(other_id) == beam }
  claim only_loses_beams(old self, self) and are_built_alike(old self, self)

  _ = @beams.swap_remove(id)
}

// ## Retuning

// Gives a beam a new color over the hops from `start` up to, but not including, `end`.
pub data Retune { beam: BeamId, start: Size, end: Size, color: Color }

pub fn Retune.applied_to(self, hops: [Hop]) -> List<Hop> {
  claim have_same_route(hops, result)
  claim every i in 0..hops.size {
    result[i].color == if @start <= i and i < @end { @color } else { hops[i].color }
  }

  List.filled_by(hops.size, i => if @start <= i < @end {
    Hop { ..hops[i], color: @color }
  } else {
    hops[i]
  })
}

pub spec fn have_same_route(hops: [Hop], others: [Hop]) -> Bool {
  hops.size == others.size
    and (every i in 0..hops.size {
      hops[i].from == others[i].from and hops[i].to == others[i].to
    })
}

// Whether every connection of `before` is still there in `after`, on the same fibers.
pub spec fn keeps_connections(before: Network, after: Network) -> Bool {
  every id, beam in before.beams {
    after.beams.get(id) is some(kept)
      and (kept.from, kept.to) == (beam.from, beam.to)
      and have_same_route(beam.hops, kept.hops)
  }
}

// Whether `after` differs from `before` at most in the colors of its beams.
pub spec fn is_recoloring(before: Network, after: Network) -> Bool {
  keeps_connections(before, after)
    and are_built_alike(before, after)
    and after.next_id == before.next_id
    and (every id, _ in after.beams { before.beams.has(id) })
}

// The new color has to be free while the old one is still lit, so the beam is never dark, even for
// a moment. Returns false if it isn't, or if the color would change where there's no converter.
pub fn Network.retune(edit self, change: Retune) -> Bool {
  claim is_recoloring(old self, self)
  claim result or identical(self, old self)

  // A whole beam can always move to a color that's dark along its way.
  claim if (old @beams).get(change.beam) is some(beam)
      and (change.start, change.end) == (0, beam.hops.size)
      and (every hop in beam.hops { (old self).is_free(Hop { ..hop, color: change.color }) }) {
    result
  }

  claim if result {
    (old @beams).get(change.beam) is some(beam)
      and @beams.get(change.beam)?.hops == change.applied_to(beam.hops)
  }

  // Each hop keeps its color, or takes one that was dark.
  claim every id, beam in @beams {
    every hop in beam.hops { (old @beams)[id].hops.has(hop) or (old self).is_free(hop) }
  }

  claim every id, beam in old @beams { id == change.beam or @beams.get(id) == beam }

  beam = copy @beams.get(change.beam) else return false
  hops = change.applied_to(beam.hops)
  if not is_lightpath(hops, beam.from, beam.to, @converters) { return false }
  if not hops.all(hop => beam.hops.has(hop) or @is_free(hop)) { return false }
  @beams[change.beam] = Beam { ..beam, hops }
  true
}
