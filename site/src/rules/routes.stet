// Routes across the map, without regard to color.
import ./cities { City }
import ./optics { Color, Fiber, Hop }

// The cities that a route passes, from its first to its last.
pub data Route { stops: List<City> } where not stops.is_empty()

pub fn Route.fibers(self) -> List<Fiber> {
  List.filled_by(@stops.size - 1, i => Fiber.between(@stops[i], @stops[i + 1]))
}

pub fn Route.hops(self, color: Color) -> List<Hop> {
  List.filled_by(@stops.size - 1, i => Hop { from: @stops[i], to: @stops[i + 1], color })
}

// The pieces into which converters cut this route. Each piece needs one color all the way.
pub fn Route.stretches(self, converters: [City]) -> List<Route> {
  claim every piece in result { piece.stops.size > 1 }
  claim result.sum(piece => piece.stops.size - 1) == @stops.size - 1
  claim if @stops.size > 1 {
    leads(result, @stops[0], @stops[@stops.size - 1], converters)
  }

  var pieces = List<Route>(), start = 0
  for i in 1..@stops.size {
    invariant start == pieces.sum(piece => piece.stops.size - 1)
    invariant start < i and (i < @stops.size or start == i - 1)
    invariant if pieces.is_empty() {
      start == 0
    } else {
      leads(pieces, @stops[0], @stops[start], converters)
        and (start == @stops.size - 1 or converters.has(@stops[start]))
    }

    if i == @stops.size - 1 or converters.has(@stops[i]) {
      pieces.push(Route { stops: @stops[start..=i] })
      start = i
    }
  }

  pieces
}

// Whether the pieces lead from one city to the other, and meet only at converters.
pub spec fn leads(pieces: [Route], from: City, to: City, converters: [City]) -> Bool {
  not pieces.is_empty()
    and pieces[0].stops[0] == from
    and pieces[pieces.size - 1].stops.last() == to
    and (every i in 1..pieces.size {
      pieces[i - 1].stops.last() == pieces[i].stops[0] and converters.has(pieces[i].stops[0])
    })
}

pub spec fn are_joined(fibers: [Fiber], a: City, b: City) -> Bool {
  fibers.has(Fiber { first: a, second: b }) or fibers.has(Fiber { first: b, second: a })
}

// Whether these stops lead from one city to the other, with one of the fibers for each step.
pub spec fn is_route(stops: [City], fibers: [Fiber], from: City, to: City) -> Bool {
  stops.first() == from
    and stops.last() == to
    and (every i in 1..stops.size { are_joined(fibers, stops[i - 1], stops[i]) })
}

pub spec fn are_linked(fibers: [Fiber], from: City, to: City) -> Bool {
  any stops: List<City> { is_route(stops, fibers, from, to) }
}

pub spec fn are_cut_off(fibers: [Fiber], a: City, b: City) -> Bool {
  not are_linked(fibers, a, b) and not are_linked(fibers, b, a)
}

// The route with the fewest fibers, by a breadth-first search.
pub fn shortest(fibers: [Fiber], from: City, to: City) -> Route? {
  claim if result is some(route) {
    is_route(route.stops, fibers, from, to)
  } else {
    every stops: List<City> { not is_route(stops, fibers, from, to) }
  }

  // If there's none, then no route joins `to` and any city that can be reached.
  claim every reached: City {
    if result is none and are_linked(fibers, from, reached) { are_cut_off(fibers, reached, to) }
  }

  claim never panics
  claim terminates

  var is_reached = List.filled(City.all.size, false), queue = Deque<List<City>>()
  is_reached[Int(from)] = true
  queue.push_back([from])
  while queue.pop_front() is some(stops) {
    invariant is_reached.size == City.all.size and is_reached[Int(from)]
    invariant every trail in queue {
      trail.last() is some(last) and is_route(trail, fibers, from, last)
    }

    invariant every city: City {
      if is_reached[Int(city)] {
        is_waiting(city, queue.items()) or (city != to and has_spread(city, fibers, is_reached))
      }
    }

    decreases is_reached.count(it => not it) + queue.size

    here = stops[stops.size - 1]
    if here == to { return Route { stops } }

    // Each city that's newly reached goes on the queue, and nothing leaves it in this loop.
    spec work_left = is_reached.count(it => not it) + queue.size
    spec was_reached = is_reached
    spec waiting = queue.items()
    nearby = neighbors(fibers, here)
    for at, next in nearby {
      invariant is_reached.count(it => not it) + queue.size == work_left
      invariant every city in nearby[..at] { is_reached[Int(city)] }
      invariant every city: City {
        if was_reached[Int(city)] { is_reached[Int(city)] }
      }

      invariant every city: City {
        if is_waiting(city, waiting) or is_reached[Int(city)] != was_reached[Int(city)] {
          is_waiting(city, queue.items())
        }
      }

      if is_reached[Int(next)] { continue }
      is_reached[Int(next)] = true
      queue.push_back(stops + [next])
    }
  }

  // When the search runs dry, no route can leave the cities that it has reached, or enter them.
  prove every stops: List<City> {
    if stops.first() is some(first)
        and stops.last() is some(last)
        and is_route(stops, fibers, first, last) {
      is_reached[Int(first)] == is_reached[Int(last)]
    }
  } by {
    no_way_across(stops, fibers, is_reached)
  }

  none
}

spec fn is_waiting(city: City, queue: [List<City>]) -> Bool {
  any trail in queue { trail.last() == city }
}

spec fn has_spread(city: City, fibers: [Fiber], is_reached: [Bool]) -> Bool {
  is_reached.size == City.all.size
    and (every next: City {
      if are_joined(fibers, city, next) { is_reached[Int(next)] }
    })
}

proof fn no_way_across(stops: [City], fibers: [Fiber], is_reached: [Bool]) {
  require is_reached.size == City.all.size
  require every city: City {
    if is_reached[Int(city)] { has_spread(city, fibers, is_reached) }
  }

  claim if stops.first() is some(first)
      and stops.last() is some(last)
      and is_route(stops, fibers, first, last) {
    is_reached[Int(first)] == is_reached[Int(last)]
  }

  if stops.size > 1 { no_way_across(stops[..stops.size - 1], fibers, is_reached) }
}

// The `count` shortest routes that visit no city twice, or all of them if there are fewer. This is
// Yen's algorithm: each route after the first is a detour from an earlier one.
pub fn shortest_few(fibers: [Fiber], from: City, to: City, count: Size) -> List<Route> {
  claim never panics
  claim terminates

  var found = List<Route>(), candidates = List<Route>()
  if shortest(fibers, from, to) is some(route) { candidates.push(route) }
  for _ in 0..count {
    if found.last() is some(latest) {
      candidates.retain(route => route != latest)
      for fork in 1..latest.stops.size {
        if detour(fibers, latest.stops[..fork], to, found) is some(route) { candidates.push(route) }
      }
    }

    found.push(candidates.min_by(route => route.stops.size) else break)
  }

  found
}

// The shortest route that begins with these stops, and then takes a turn that no known one does.
fn detour(fibers: [Fiber], start: [City], to: City, known: [Route]) -> Route? {
  require not start.is_empty()

  (behind, here) = (start[..start.size - 1], start[start.size - 1])
  taken = known
    .filter(route => route.stops.size > start.size and route.stops[..start.size] == start)
    .map(route => Fiber.between(here, route.stops[start.size]))
  open = fibers.filter(
    fiber => not (taken.has(fiber) or behind.has(fiber.first) or behind.has(fiber.second))
  )
  rest = try shortest(open, here, to)
  Route { stops: behind + rest.stops }
}

pub fn neighbors(fibers: [Fiber], city: City) -> List<City> {
  claim every other: City { result.has(other) == are_joined(fibers, city, other) }

  fibers
    .filter(fiber => fiber.first == city or fiber.second == city)
    .map(fiber => if fiber.first == city { fiber.second } else { fiber.first })
}
