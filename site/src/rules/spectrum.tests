import random
import ./exchange { Request }
import ./helpers { any_network, any_request, chain, light, thin_out }
import ./model { Model, all_routes }

// Orange to blue are taken all the way, which leaves each fiber with red and violet.
fn crowded() -> Network {
  var network = chain([:alder, :brae, :corra, :dunlin])
  light(edit network, [:alder, :brae, :corra, :dunlin], [:orange, :yellow, :green, :cyan, :blue])
  network
}

test "a mismatch shows each fiber's gaps, and where a converter would join them" {
  var network = crowded()
  light(edit network, [:alder, :brae], [:violet])
  light(edit network, [:corra, :dunlin], [:red])
  refusal = explain(network, :dunlin, :alder)
  expect refusal.spectrum.route.stops == [:dunlin, :corra, :brae, :alder]
  expect refusal.spectrum.gaps == [[:violet], [:red, :violet], [:red]]
  expect refusal.obstacle == :mismatch(:corra)
}

test "no cure is offered where it would take two converters" {
  var network = crowded()
  light(edit network, [:alder, :brae], [:violet])
  light(edit network, [:brae, :corra], [:red])
  light(edit network, [:corra, :dunlin], [:violet])
  expect explain(network, :alder, :dunlin).obstacle == :mismatch(none)

  network.place_converter(:brae)
  expect explain(network, :alder, :dunlin).obstacle == :mismatch(:corra)
}

test "a full fiber is named, and so is the lack of any route" {
  var network = crowded()
  light(edit network, [:brae, :corra], [:red, :violet])
  expect explain(network, :alder, :dunlin).obstacle == :full(Fiber.between(:brae, :corra))
  expect explain(network, :alder, :ivel).obstacle == :no_route
}

test "a full fiber isn't blamed while a longer route has room" {
  var network = crowded()
  light(edit network, [:alder, :brae], [:violet])
  light(edit network, [:corra, :dunlin], [:red])
  network.lay_fiber(:alder, :dunlin)
  light(edit network, [:alder, :dunlin], Color.all)
  refusal = explain(network, :alder, :dunlin)
  expect refusal.obstacle == :mismatch(:brae)
  expect refusal.spectrum.route.stops == [:alder, :brae, :corra, :dunlin]
}

test "each color runs until a beam blocks it, and starts afresh at a converter" {
  var network = crowded()
  light(edit network, [:alder, :brae], [:violet])
  light(edit network, [:corra, :dunlin], [:red])
  route = Route { stops: [:alder, :brae, :corra, :dunlin] }
  plain = Spectrum.along(network, route)
  expect [0, 1, 2].map(i => plain.slot(i, :red)) == [:reached, :reached, :blocking]
  expect [0, 1, 2].map(i => plain.slot(i, :violet)) == [:blocking, :stranded, :stranded]
  expect [0, 1, 2].map(i => plain.slot(i, :green)) == [:blocking, :taken, :taken]

  network.place_converter(:corra)
  converted = Spectrum.along(network, route)
  expect [0, 1, 2].map(i => converted.slot(i, :violet)) == [:blocking, :stranded, :reached]
}

// ## Against a slow model

fn expect_true_obstacle(model: Model, refusal: Refusal, from: City, to: City) {
  (stops, open) = (refusal.spectrum.route.stops, model.routes_with_room(from, to))
  candidates = if open.is_empty() { all_routes(model.fibers, from, to) } else { open }
  if candidates.is_empty() {
    expect refusal.obstacle == :no_route and stops == [from]
    return
  }

  expect candidates.has(stops) and stops.size == candidates[0].size and not model.is_clear(stops)
  if open.is_empty() {
    last = stops.find_last_where(city => not model.routes_with_room(from, city).is_empty())
      else panic("the caller can reach itself")
    expect refusal.obstacle == :full(Fiber.between(stops[last], stops[last + 1]))
    expect model.routes_with_room(stops[last], stops[last + 1]).is_empty()
    return
  }

  expect refusal.obstacle == :mismatch(
    stops.first_where(
      city => Model { ..model, converters: model.converters + [city] }.is_clear(stops)
    )
  )
}

fn expect_true_slots(model: Model, seen: Spectrum) {
  stops = seen.route.stops
  for i, gaps in seen.gaps {
    expect gaps == model.gaps(stops[i], stops[i + 1])
    for color in Color.all {
      slot = seen.slot(i, color)
      expect (slot is :reached | :stranded) == gaps.has(color)
      expect (slot is :reached | :blocking) == model.reaches(stops[..=i], color)
    }
  }
}

test "every refusal on a crowded network is explained as a slow search would" (seed: u32) {
  set_time_limit(120s)
  var rng = random.new(seed), network = any_network(edit rng)
  for fiber in rng.sample(network.fibers, rng.below(3)) { network.remove_fiber(fiber) }
  for _ in 0..60 {
    request = any_request(edit rng)
    if exchange.answer(edit network, request) is none {
      (model, refusal) = (Model.of(network), explain(network, request.from, request.to))
      expect_true_obstacle(model, refusal, request.from, request.to)
      expect_true_slots(model, refusal.spectrum)
    }

    thin_out(edit network, edit rng)
  }
}

test "whichever fibers are full, each refusal names the one that a slow search would" (seed: u32) {
  set_time_limit(120s)
  var rng = random.new(seed), network = any_network(edit rng)
  for fiber in rng.sample(network.fibers, 2 + rng.below(4)) {
    light(edit network, [fiber.first, fiber.second], Color.all)
  }

  model = Model.of(network)
  for _ in 0..12 {
    Request { from, to, .. } = any_request(edit rng)
    if model.routes_with_room(from, to).is_empty() {
      expect_true_obstacle(model, explain(network, from, to), from, to)
    }
  }
}
