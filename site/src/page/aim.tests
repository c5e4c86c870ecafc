import math { tau }
import random { Rng }
import shading { direction, vec2 }
import ../world/world { Saved }

// Points at a place on the map, at the zoom that gives the pointer `slack` kilometers. `name` is a
// city whose name lies there or nearby, and how many pixels off it is.
fn target_on_map(
  world: World,
  place: Vec2,
  slack: F32,
  pointer: Pointer = :mouse,
  name: (City, F32)? = none,
) -> Target {
  scale = pointer.slack / slack
  lens = Lens { window: vec2(800, 600), origin: place * -scale, scale, is_turned: false }
  var names = Map<City, Patch>()
  if name is some((city, pixels)) {
    names[city] = Patch { center: vec2(20 + pixels, 0), size: vec2(40, 12) }
  }

  target_at(world, names, lens, pointer, Vec2.zero())
}

test "the pointer finds a lit city, a beam, an empty lane or nothing" {
  knot = World(:knot)
  expect target_on_map(knot, place_of(:larkin) + 20, 5) == :city(:larkin)
  expect target_on_map(knot, place_of(:ivel), 5) == :nothing

  fiber = Fiber.between(:farrow, :esker)
  ribbon = knot.ribbons.get(fiber) else panic("no ribbon")
  expect target_on_map(knot, ribbon.track(3, :esker).point(0.4), 5) == :fiber(fiber, 1)
  expect target_on_map(knot, ribbon.track(1, :esker).point(0.4), 5) == :fiber(fiber, none)
  expect target_on_map(knot, ribbon.track(10, :esker).point(0.4), 5) == :nothing
}

// Every city is lit, and any of them may be joined.
fn any_world(edit rng: Rng) -> World {
  var fibers = List<Fiber>()
  for _ in 0..1 + rng.below(20) {
    ends = rng.sample(City.all, 2)
    fiber = Fiber.between(ends[0], ends[1])
    if not fibers.has(fiber) { fibers.push(fiber) }
  }

  saved = Saved { ..World(:bare_map).saved(), cities: City.all, fibers }
  World.restored(:bare_map, saved) else panic("it wasn't restored")
}

// From a mouse's on a large map, to a finger's on the smallest.
fn any_slack(edit rng: Rng) -> F32 { F32(2.0 + rng.float() * 358.0) }

// A ribbon that's at rest reaches this many kilometers to each side.
const half_width: F32 = 24.5

test "on any map, the middle of a fiber that's clear of all else picks it, in any lane" (
  seed: u32,
) {
  var rng = random.new(seed), world = any_world(edit rng)
  for fiber, ribbon in world.ribbons {
    place = ribbon.track(F32(rng.below(7)), ribbon.west).point(0.5)
    if City.all.any(city => (place_of(city) - place).length() <= city_radius) { continue }
    if world.ribbons.any(
      (other, it) => other != fiber and it.middle().distance_to(place) <= half_width
    ) {
      continue
    }

    name = (City.all[rng.below(16)], F32(0.01 + rng.float() * 5.98))
    (slack, pointer) = (any_slack(edit rng), Pointer.all[rng.below(2)])
    expect target_on_map(world, place, slack, pointer: pointer, name: name) == :fiber(fiber, none)
  }
}

test "on any map, a city is picked from on it or just beside it, but a name on top wins" (
  seed: u32,
) {
  var rng = random.new(seed), world = any_world(edit rng)
  for city in City.all {
    (slack, pointer) = (any_slack(edit rng), Pointer.all[rng.below(2)])
    place = place_of(city)
      + direction(F32(rng.float()) * tau) * F32(rng.float()) * (city_radius + min(slack, 40))
    is_on_it = (place - place_of(city)).length() < city_radius
    is_by_a_middle = world.ribbons.any((_, it) => (it.curve.point(0.5) - place).length() < 70)
    if is_on_it or not is_by_a_middle {
      expect target_on_map(world, place, slack, pointer: pointer) == :city(city)
    }

    expect target_on_map(world, place, slack, pointer: pointer, name: (:ivel, 0)) == :city(:ivel)
  }
}
