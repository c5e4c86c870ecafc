import random
import ./model { all_routes }

test "routes come shortest first, and none is found across a gap" {
  ring = Route { stops: [:alder, :brae, :corra, :dunlin, :esker, :alder] }.fibers()
  expect shortest_few(ring, :alder, :dunlin, 5) == [
    Route { stops: [:alder, :esker, :dunlin] },
    Route { stops: [:alder, :brae, :corra, :dunlin] },
  ]
  expect shortest_few(ring, :alder, :dunlin, 1).size == 1
  expect shortest_few(ring, :alder, :ivel, 5).is_empty()
}

test "only a converter in the middle of a route cuts it" {
  route = Route { stops: [:alder, :brae, :corra, :dunlin] }
  expect route.stretches([:alder, :corra, :dunlin])
    == [Route { stops: [:alder, :brae, :corra] }, Route { stops: [:corra, :dunlin] }]
}

test "many ways into a dead end don't hide a longer route" {
  // Juniper leads to Brae, and only Corra is beyond that.
  var fibers =
    Route { stops: [:alder, :larkin, :marlow, :norrin, :osprey, :juniper, :brae] }.fibers()
  fibers.extend(Route { stops: [:alder, :brae, :corra] }.fibers())
  for city in [City.dunlin, :esker, :farrow, :gannet] {
    fibers.extend(Route { stops: [:brae, city, :juniper] }.fibers())
  }

  expect shortest_few(fibers, :alder, :corra, 4).map(route => route.stops.size) == [3, 8, 9, 9]
}

test "the routes are the shortest that a slow search finds" (seed: u32) {
  var rng = random.new(seed), fibers = List<Fiber>()
  for _ in 0..4 + rng.below(12) {
    ends = rng.sample(City.all[..9], 2)
    fiber = Fiber.between(ends[0], ends[1])
    if not fibers.has(fiber) { fibers.push(fiber) }
  }

  for to in City.all[1..9] {
    slow = all_routes(fibers, :alder, to)
    found = shortest_few(fibers, :alder, to, 4).map(route => route.stops)
    expect found.all(stops => slow.has(stops)) and Set.of(found).size == found.size
    expect found.map(stops => stops.size) == slow[..min(4, slow.size)].map(stops => stops.size)
    expect shortest(fibers, :alder, to)?.stops == found.first()
  }
}
