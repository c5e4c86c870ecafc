// What a person is holding and pointing at.
import shading { Vec2 }
import ../rules/cities { City }
import ../rules/network { BeamId }
import ../rules/optics { Color, Fiber }
import ./places { city_radius, place_of }
import ./ribbons { Ribbon, lane_gap, lane_of }
import ./world { World }

// A tool that `joins` takes two cities.
pub table Tool | title: Str  | joins: Bool {
  connect      | "Connect"   | true
  fiber        | "Fiber"     | true
  converter    | "Converter" | false
  remove       | "Remove"    | false
}

// On a fiber, `beam` is the one in the nearest lane, if that's lit.
pub type Target = city(City) | fiber(Fiber, beam: BeamId?) | nothing

// `anchor` is the first of two cities to join, and `at` is the pointer's place on the map.
pub data Hand {
  tool: Tool = :connect,
  anchor: City? = none,
  at: Vec2? = none,
  target: Target = :nothing,
}

// With the Connect tool, a beam lights up under the pointer.
pub fn Hand.pointed_beam(self) -> BeamId? {
  if @tool == :connect and @anchor is none and @target is :fiber(_, beam) { beam } else { none }
}

// The fiber that a tap would remove.
pub fn Hand.doomed_fiber(self) -> Fiber? {
  if @tool == :remove and @target is :fiber(fiber, _) { fiber } else { none }
}

// A city, and how many kilometers the pointer misses it by, or misses its name by.
pub data Near { city: City, miss: F32 }

// `slack` is how many kilometers the pointer may miss by, and `name` is the nearest name, if one is
// within reach. That's drawn on top, so it wins wherever the pointer is on it.
pub fn target_at(world: World, place: Vec2, slack: F32, name: Near? = none) -> Target {
  if name is some(named) and named.miss == 0 { return :city(named.city) }
  var near = world.cities
    .map(city => Near { city, miss: (place_of(city) - place).length() - city_radius })
    .filter(it => it.miss < slack)
  if name is some(named) { near.push(named) }

  fiber = fiber_at(world, place, slack)
  if near.min_by(it => it.miss) is some(Near { city, miss }) {
    // On a small map a city's slack can take in a whole fiber, which has to keep its middle.
    is_on_fiber = fiber is some(it) and max(miss_of_middle(world.ribbons[it], place), 0) < miss
    if not is_on_fiber { return :city(city) }
  }

  found = fiber else return :nothing
  :fiber(found, beam_at(world, found, place))
}

fn fiber_at(world: World, place: Vec2, slack: F32) -> Fiber? {
  (fiber, ribbon, distance) = try world.ribbons
    .map((fiber, ribbon) => (fiber, ribbon, ribbon.middle().distance_to(place)))
    .min_by(((_, _, distance)) => distance)
  if distance > half_width_of(ribbon) + slack { none } else { fiber }
}

fn half_width_of(ribbon: Ribbon) -> F32 { lane_gap * 3.5 * ribbon.swell }

fn miss_of_middle(ribbon: Ribbon, place: Vec2) -> F32 {
  (ribbon.curve.point(0.5) - place).length() - half_width_of(ribbon)
}

fn beam_at(world: World, fiber: Fiber, place: Vec2) -> BeamId? {
  ribbon = world.ribbons[fiber]
  color =
    Color.all.min_by(it => ribbon.track(lane_of(it), ribbon.west).distance_to(place)) else :red
  world.network.beams.keys().first_where(id => has_lane(world, id, fiber, color))
}

fn has_lane(world: World, id: BeamId, fiber: Fiber, color: Color) -> Bool {
  world.beam(id).hops.any(hop => hop.fiber() == fiber and hop.color == color)
}

test "the pointer finds a lit city, a beam, an empty lane or nothing" {
  knot = World(:knot)
  expect target_at(knot, place_of(:larkin) + 20, 5) == :city(:larkin)
  expect target_at(knot, place_of(:ivel), 5) == :nothing

  fiber = Fiber.between(:farrow, :esker)
  ribbon = knot.ribbons.get(fiber) else panic("no ribbon")
  expect target_at(knot, ribbon.track(3, :esker).point(0.4), 5) == :fiber(fiber, 1)
  expect target_at(knot, ribbon.track(1, :esker).point(0.4), 5) == :fiber(fiber, none)
  expect target_at(knot, ribbon.track(10, :esker).point(0.4), 5) == :nothing
}
