// A slow, plain model of the rules, for tests to compare with. It uses none of the code's helpers.
import ./cities { City }
import ./optics { Fiber }

pub fn joins(fiber: Fiber, a: City, b: City) -> Bool {
  (fiber.first, fiber.second) == (a, b) or (fiber.first, fiber.second) == (b, a)
}

// The stops of every route that visits no city twice, with the shortest first.
pub fn all_routes(fibers: [Fiber], from: City, to: City) -> List<List<City>> {
  routes_beginning([from], fibers, to).sorted_by(stops => stops.size)
}

fn routes_beginning(stops: [City], fibers: [Fiber], to: City) -> List<List<City>> {
  here = stops[stops.size - 1]
  if here == to { return [stops] }
  City.all
    .filter(next => not stops.has(next) and fibers.any(fiber => joins(fiber, here, next)))
    .flat_map(next => routes_beginning(stops + [next], fibers, to))
}
