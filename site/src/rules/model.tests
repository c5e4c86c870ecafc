// A slow, plain model of the rules, for tests to compare with. It uses none of the code's helpers.
import ./cities { City }
import ./network { Network }
import ./optics { Color, Fiber, Hop }

pub fn joins(fiber: Fiber, a: City, b: City) -> Bool {
  (fiber.first, fiber.second) == (a, b) or (fiber.first, fiber.second) == (b, a)
}

// The stops of every route that visits no city twice, with the shortest first.
pub fn all_routes(fibers: [Fiber], from: City, to: City) -> List<List<City>> {
  routes_beginning([from], fibers, to).sorted_by(stops => stops.size)
}

fn routes_beginning(stops: [City], fibers: [Fiber], to: City) -> List<List<City>> {
  here = stops[stops.size - 1]
  if here == to { return [stops] }
  City.all
    .filter(next => not stops.has(next) and fibers.any(fiber => joins(fiber, here, next)))
    .flat_map(next => routes_beginning(stops + [next], fibers, to))
}

// `lit` has each beam's hops in both directions.
pub data Model {
  fibers: List<Fiber>,
  converters: List<City>,
  beams: List<List<Hop>>,
  lit: Set<Hop>,
}

pub fn Model.of(network: Network) -> Model {
  model_with(network.fibers, network.converters, network.beams.values().map(beam => beam.hops))
}

fn model_with(fibers: [Fiber], converters: [City], beams: [List<Hop>]) -> Model {
  var lit = Set<Hop>()
  for hops in beams {
    for hop in hops {
      lit.add(hop)
      lit.add(Hop { from: hop.to, to: hop.from, color: hop.color })
    }
  }

  Model { fibers, converters, beams, lit }
}

pub fn Model.gaps(self, from: City, to: City) -> List<Color> {
  Color.all.filter(color => not @lit.has(Hop { from, to, color }))
}

pub fn Model.routes_with_room(self, from: City, to: City) -> List<List<City>> {
  all_routes(@fibers.filter(fiber => not @gaps(fiber.first, fiber.second).is_empty()), from, to)
}

// Whether light can get from the first of these stops to the last, and leave in this color.
pub fn Model.reaches(self, stops: [City], color: Color) -> Bool {
  if stops.size == 1 { return true }
  (from, to) = (stops[stops.size - 2], stops[stops.size - 1])
  Color.all.any(
    arriving => (arriving == color or @converters.has(to))
      and not @lit.has(Hop { from, to, color: arriving })
      and @reaches(stops[..stops.size - 1], arriving)
  )
}

pub fn Model.is_clear(self, stops: [City]) -> Bool {
  Color.all.any(color => @reaches(stops, color))
}

// Every network that one retune leads to. That takes a beam from one converter or end to the next
// into a color that's dark.
pub fn Model.retuned(self) -> List<Model> {
  var found = List<Model>()
  for id, hops in @beams {
    cuts = List
      .filled_by(hops.size + 1, i => i)
      .filter(i => i == 0 or i == hops.size or @converters.has(hops[i].from))
    for cut in 1..cuts.size {
      (start, end) = (cuts[cut - 1], cuts[cut])
      for color in Color.all {
        moved = hops[start..end].map(hop => Hop { ..hop, color })
        if moved.any(hop => @lit.has(hop)) { continue }
        var beams = copy @beams
        beams[id] = hops[..start] + moved + hops[end..]
        found.push(model_with(@fibers, @converters, beams))
      }
    }
  }

  found
}

// The cities that light can get to from this one, by any way at all.
pub fn Model.reached_from(self, from: City) -> Set<City> {
  var seen = Set<(City, Color)>(), cities = Set<City>()
  var waiting = Color.all.map(color => (from, color))
  while waiting.pop() is some((here, color)) {
    if seen.has((here, color)) { continue }
    seen.add((here, color))
    cities.add(here)
    if @converters.has(here) { waiting.extend(Color.all.map(other => (here, other))) }
    for fiber in @fibers {
      if fiber.first != here and fiber.second != here { continue }
      next = if fiber.first == here { fiber.second } else { fiber.first }
      if not @lit.has(Hop { from: here, to: next, color }) { waiting.push((next, color)) }
    }
  }

  cities
}

// What the cheapest free path costs, at 2 for a fiber and 3 for a conversion. It may double back.
pub fn Model.least_cost(self, from: City, to: City) -> Int? {
  var costs = Map<(City, Color), Int>(), offers = Color.all.map(color => (from, color, 0))
  while offers.pop() is some((here, color, cost)) {
    if costs.get((here, color)) is some(known) and known <= cost { continue }
    costs[(here, color)] = cost
    if @converters.has(here) {
      offers.extend(Color.all.map(other => (here, other, cost + 3)))
    }

    for next in City.all {
      if @fibers.any(fiber => joins(fiber, here, next)) and @gaps(here, next).has(color) {
        offers.push((next, color, cost + 2))
      }
    }
  }

  Color.all.filter_map(color => copy costs.get((to, color))).min()
}
