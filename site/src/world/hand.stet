// What a person is holding and pointing at.
import shading { Vec2 }
import ../rules/cities { City }
import ../rules/network { BeamId }
import ../rules/optics { Color, Fiber }
import ./places { city_radius, place_of }
import ./ribbons { lane_gap, lane_of }
import ./world { World }

// A tool that `joins` takes two cities.
pub table Tool | title: Str  | joins: Bool {
  connect      | "Connect"   | true
  fiber        | "Fiber"     | true
  converter    | "Converter" | false
  remove       | "Remove"    | false
}

// On a fiber, `beam` is the one in the nearest lane, if that's lit.
pub type Target = city(City) | fiber(Fiber, beam: BeamId?) | nothing

// `anchor` is the first of two cities to join, and `at` is the pointer's place on the map.
pub data Hand {
  tool: Tool = :connect,
  anchor: City? = none,
  at: Vec2? = none,
  target: Target = :nothing,
}

// With the Connect tool, a beam lights up under the pointer.
pub fn Hand.pointed_beam(self) -> BeamId? {
  if @tool == :connect and @anchor is none and @target is :fiber(_, beam) { beam } else { none }
}

// The fiber that a tap would remove.
pub fn Hand.doomed_fiber(self) -> Fiber? {
  if @tool == :remove and @target is :fiber(fiber, _) { fiber } else { none }
}

// A city, and how many kilometers the pointer misses it by, or misses its name by.
pub data Near { city: City, miss: F32 }

// `slack` is how many kilometers the pointer may miss by. A name is wide already, so it gets a
// third of that, but it's drawn on top, so nothing else counts where the pointer is on it.
pub fn target_at(world: World, place: Vec2, slack: F32, name: Near? = none) -> Target {
  if name is some(named) and named.miss == 0 { return :city(named.city) }
  var near = world.cities
    .map(city => Near { city, miss: (place_of(city) - place).length() - city_radius })
    .filter(it => it.miss < slack)
  if name is some(named) and named.miss < slack / 3 { near.push(named) }
  if near.min_by(it => it.miss) is some(nearest) { return :city(nearest.city) }

  nearest = world.ribbons
    .map((fiber, ribbon) => (fiber, ribbon, ribbon.middle().distance_to(place)))
    .min_by(((_, _, distance)) => distance)
  (fiber, ribbon, distance) = nearest else return :nothing
  if distance > lane_gap * 3.5 * ribbon.swell + slack { return :nothing }
  color =
    Color.all.min_by(it => ribbon.track(lane_of(it), ribbon.west).distance_to(place)) else :red
  :fiber(fiber, world.network.beams.keys().first_where(id => has_lane(world, id, fiber, color)))
}

fn has_lane(world: World, id: BeamId, fiber: Fiber, color: Color) -> Bool {
  world.beam(id).hops.any(hop => hop.fiber() == fiber and hop.color == color)
}

test "the pointer finds a lit city, a beam, an empty lane or nothing" {
  knot = World(:knot)
  expect target_at(knot, place_of(:larkin) + 20, 5) == :city(:larkin)
  expect target_at(knot, place_of(:ivel), 5) == :nothing

  fiber = Fiber.between(:farrow, :esker)
  ribbon = knot.ribbons.get(fiber) else panic("no ribbon")
  expect target_at(knot, ribbon.track(3, :esker).point(0.4), 5) == :fiber(fiber, 1)
  expect target_at(knot, ribbon.track(1, :esker).point(0.4), 5) == :fiber(fiber, none)
  expect target_at(knot, ribbon.track(10, :esker).point(0.4), 5) == :nothing
}
