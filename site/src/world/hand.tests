import math { tau }
import random { Rng }
import shading { direction }
import ./world { Saved }

// Every city is lit, and any of them may be joined.
fn any_world(edit rng: Rng) -> World {
  var fibers = List<Fiber>()
  for _ in 0..1 + rng.below(20) {
    ends = rng.sample(City.all, 2)
    fiber = Fiber.between(ends[0], ends[1])
    if not fibers.has(fiber) { fibers.push(fiber) }
  }

  saved = Saved { ..World(:bare_map).saved(), cities: City.all, fibers }
  World.restored(:bare_map, saved) else panic("it wasn't restored")
}

// From a mouse's on a large map, to a finger's on the smallest.
fn any_slack(edit rng: Rng) -> F32 { F32(2.0 + rng.float() * 358.0) }

// A ribbon that's at rest reaches this many kilometers to each side.
const half_width: F32 = 24.5

test "on any map, the middle of a fiber that's clear of all else picks it, in any lane" (
  seed: u32,
) {
  var rng = random.new(seed), world = any_world(edit rng)
  for fiber, ribbon in world.ribbons {
    place = ribbon.track(F32(rng.below(7)), ribbon.west).point(0.5)
    if City.all.any(city => (place_of(city) - place).length() <= city_radius) { continue }
    if world.ribbons.any(
      (other, it) => other != fiber and it.middle().distance_to(place) <= half_width
    ) {
      continue
    }

    name = Near { city: City.all[rng.below(16)], miss: F32(0.01 + rng.float() * 50.0) }
    expect target_at(world, place, any_slack(edit rng), name: name) == :fiber(fiber, none)
  }
}

test "on any map, a city is picked from on it or just beside it, but a name on top wins" (
  seed: u32,
) {
  var rng = random.new(seed), world = any_world(edit rng)
  for city in City.all {
    slack = any_slack(edit rng)
    place = place_of(city)
      + direction(F32(rng.float()) * tau) * F32(rng.float()) * (city_radius + min(slack, 40))
    is_on_it = (place - place_of(city)).length() < city_radius
    is_by_a_middle = world.ribbons.any((_, it) => (it.curve.point(0.5) - place).length() < 70)
    if is_on_it or not is_by_a_middle { expect target_at(world, place, slack) == :city(city) }
    expect target_at(world, place, slack, name: Near { city: :ivel, miss: 0 }) == :city(:ivel)
  }
}
