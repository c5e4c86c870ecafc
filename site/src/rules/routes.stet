// Routes across the map, without regard to color.
import ./cities { City }
import ./optics { Color, Fiber, Hop }

// The cities that a route passes, from its first to its last.
pub data Route { stops: List<City> }

pub fn Route.fibers(self) -> List<Fiber> {
  List.filled_by(@stops.size - 1, i => Fiber.between(@stops[i], @stops[i + 1]))
}

pub fn Route.hops(self, color: Color) -> List<Hop> {
  List.filled_by(@stops.size - 1, i => Hop { from: @stops[i], to: @stops[i + 1], color })
}

// The pieces into which converters cut this route. Each piece needs one color all the way.
pub fn Route.stretches(self, converters: [City]) -> List<Route> {
  var pieces = List<Route>(), start = 0
  for i in 1..@stops.size {
    if i == @stops.size - 1 or converters.has(@stops[i]) {
      pieces.push(Route { stops: @stops[start..=i] })
      start = i
    }
  }

  pieces
}

// Up to `count` routes that visit no city twice, with the fewest fibers first. No city is passed
// through more than `count` times in all, which keeps this quick on a crowded map.
pub fn shortest(fibers: [Fiber], from: City, to: City, count: Size) -> List<Route> {
  var found = List<Route>(), visits = Map<City, Int>(), queue = Deque<List<City>>()
  queue.push_back([from])
  while queue.pop_front() is some(stops) {
    here = stops[stops.size - 1]
    edit visit_count = visits.get_or_insert(here, 0)
    if visit_count == count { continue }
    visit_count += 1
    if here == to {
      found.push(Route { stops })
      continue
    }

    for next in neighbors(fibers, here) {
      if not stops.has(next) { queue.push_back(stops + [next]) }
    }
  }

  found
}

pub fn neighbors(fibers: [Fiber], city: City) -> List<City> {
  fibers
    .filter(fiber => fiber.first == city or fiber.second == city)
    .map(fiber => if fiber.first == city { fiber.second } else { fiber.first })
}

test "routes come shortest first, and none is found across a gap" {
  ring = Route { stops: [:alder, :brae, :corra, :dunlin, :esker, :alder] }.fibers()
  expect shortest(ring, :alder, :dunlin, 5) == [
    Route { stops: [:alder, :esker, :dunlin] },
    Route { stops: [:alder, :brae, :corra, :dunlin] },
  ]
  expect shortest(ring, :alder, :dunlin, 1).size == 1
  expect shortest(ring, :alder, :ivel, 5).is_empty()
}

test "only a converter in the middle of a route cuts it" {
  route = Route { stops: [:alder, :brae, :corra, :dunlin] }
  expect route.stretches([:alder, :corra, :dunlin])
    == [Route { stops: [:alder, :brae, :corra] }, Route { stops: [:corra, :dunlin] }]
}
