import random { Rng }
import ./exchange { Request }
import ./helpers { any_network, any_request, chain, colors_of, light, thin_out }
import ./model { Model, all_routes }

// Joins Alder to Brae by a hub. Red to yellow are taken on one side of it and the rest on the
// other, and all seven beams go on into a full spur, so none of them can move.
fn add_knot(edit network: Network, hub: City, spur: City) {
  for end in [City.alder, :brae, spur] { network.lay_fiber(hub, end) }
  light(edit network, [:alder, hub, spur], Color.all[..3])
  light(edit network, [:brae, hub, spur], Color.all[3..])
}

test "room is made on the fourth route, when none can be made on the first three" {
  var network = chain([:alder, :ivel, :juniper, :brae])
  light(edit network, [:alder, :ivel], Color.all[..3])
  light(edit network, [:juniper, :brae], Color.all[3..])
  add_knot(edit network, :corra, :dunlin)
  add_knot(edit network, :esker, :farrow)
  add_knot(edit network, :gannet, :halden)

  // A route that's full doesn't count as one of the four.
  network.lay_fiber(:alder, :brae)
  light(edit network, [:alder, :brae], Color.all)
  accepted =
    exchange.answer(edit network, Request { from: :alder, to: :brae }) else panic("refused")
  expect accepted.retunes.size == 1
  expect network.beams[accepted.id].route().stops == [:alder, :ivel, :juniper, :brae]
}

test "room is made on a fifth route, when none can be made on the first four" {
  var network = chain([:alder, :ivel, :juniper, :brae])
  light(edit network, [:alder, :ivel], Color.all[..3])
  light(edit network, [:juniper, :brae], Color.all[3..])
  add_knot(edit network, :corra, :dunlin)
  add_knot(edit network, :esker, :farrow)
  add_knot(edit network, :gannet, :halden)
  add_knot(edit network, :kestrel, :larkin)
  accepted =
    exchange.answer(edit network, Request { from: :alder, to: :brae }) else panic("refused")
  expect accepted.retunes.size == 1
  expect network.beams[accepted.id].route().stops == [:alder, :ivel, :juniper, :brae]
}

test "a chosen color is cleared on a fifth route too" {
  var network = chain([:alder, :ivel, :juniper, :brae])
  light(edit network, [:alder, :ivel], Color.all[..3])
  light(edit network, [:juniper, :brae], Color.all[3..])
  for i in 0..4 { add_knot(edit network, City.all[10 + i], City.all[2 + i]) }
  color = each(Color.all)
  accepted = exchange.answer(edit network, Request { from: :alder, to: :brae, chosen: color })
    else panic("refused")
  expect colors_of(network, accepted.id) == [color, color, color] and accepted.retunes.size == 1
}

test "room is made for a beam to double back through a converter on a spur" {
  var network = chain([:corra, :ivel])
  add_knot(edit network, :corra, :dunlin)
  network.place_converter(:ivel)
  light(edit network, [:corra, :ivel], Color.all[..3])
  accepted =
    exchange.answer(edit network, Request { from: :alder, to: :brae }) else panic("refused")
  expect accepted.retunes.size == 1
  expect network.beams[accepted.id].route().stops == [:alder, :corra, :ivel, :corra, :brae]
}

test "room is made where it takes both a converter and a retune" {
  var network = chain([:alder, :corra, :brae, :ivel, :juniper])
  add_knot(edit network, :corra, :dunlin)
  network.place_converter(:corra)
  network.place_converter(:brae)

  // Beyond Brae, red is free only on the first fiber, and violet only on the second.
  light(edit network, [:brae, :ivel], Color.all[1..])
  light(edit network, [:ivel, :juniper], Color.all[..6])
  accepted =
    exchange.answer(edit network, Request { from: :alder, to: :juniper }) else panic("refused")
  expect accepted.retunes.size == 1
  expect colors_of(network, accepted.id) == [:green, :red, :red, :red]
}

test "a beam that's in the way is retuned only from its converter on" {
  var network = chain([:osprey, :alder, :brae, :corra])
  network.place_converter(:alder)
  light(edit network, [:osprey, :alder, :brae, :corra], Color.all[1..6])
  light(edit network, [:osprey, :alder], [:violet])
  light(edit network, [:osprey, :alder, :brae], [:red])
  light(edit network, [:brae, :corra], [:violet])
  accepted =
    exchange.answer(edit network, Request { from: :alder, to: :corra }) else panic("refused")
  expect accepted.retunes == [Retune { beam: 6, start: 1, end: 2, color: :violet }]
  expect colors_of(network, 6) == [:red, :violet]
}

test "one more retune is better than two more fibers" {
  // Two beams have to move on the short way, and only one on the long way.
  var network = chain([:alder, :corra, :dunlin, :esker, :brae])
  for stops in [[City.alder, :corra], [:corra, :dunlin]] {
    light(edit network, stops, Color.all[..3])
  }

  for stops in [[City.dunlin, :esker], [:esker, :brae]] {
    light(edit network, stops, Color.all[3..])
  }

  long_way = [City.alder, :farrow, :gannet, :halden, :ivel, :juniper, :brae]
  for i in 1..long_way.size { network.lay_fiber(long_way[i - 1], long_way[i]) }
  light(edit network, long_way[..2], Color.all[..3])
  light(edit network, long_way[5..], Color.all[3..])
  found = plan(network, :alder, :brae) else panic("no plan")
  expect (found.retunes.size, found.hops.size) == (2, 4)
}

// The long ways round matter here, since a beam that takes a shortcut can meet one of them twice.
test "along any route, the network allows every step of a plan" (seed: u32) {
  set_time_limit(120s)
  var rng = random.new(seed), network = any_network(edit rng)
  for _ in 0..40 {
    request = any_request(edit rng)
    for stops in Model.of(network).routes_with_room(request.from, request.to) {
      found =
        plan_along(Board.of(network), Route { stops }, network.converters, Color.all) else continue
      var trial = copy network
      for change in found.retunes { expect trial.retune(change) }
      expect trial.can_carry(found.hops, request.from, request.to)
    }

    _ = exchange.answer(edit network, request)
    thin_out(edit network, edit rng)
  }
}

test "no beam is left moved when a color can't be cleared after all" {
  var network = chain([:osprey, :alder, :corra])
  add_knot(edit network, :corra, :dunlin)
  light(edit network, [:osprey, :alder], [:red])
  var board = Board.of(network)
  expect not board.clear(Route { stops: [:osprey, :alder, :corra] }.fibers(), :red, [])
  expect board == Board.of(network)
}

// ## Against a slow model

// The routes with room that are among the four shortest, however ties are broken.
fn routes_owed_a_try(model: Model, request: Request) -> List<List<City>> {
  open = model.routes_with_room(request.from, request.to)
  open.filter(stops => open.count(other => other.size <= stops.size) <= 4)
}

fn can_be_cleared(model: Model, stops: [City], retunes: Int) -> Bool {
  model.is_clear(stops)
    or (retunes > 0 and model.retuned().any(next => can_be_cleared(next, stops, retunes - 1)))
}

test "room is made wherever a slow search can make it with two retunes" (seed: u32) {
  set_time_limit(120s)
  var rng = random.new(seed), network = any_network(edit rng)
  for _ in 0..60 {
    (request, before) = (any_request(edit rng), Model.of(network))
    answer = exchange.answer(edit network, request)
    for stops in routes_owed_a_try(before, request) {
      if answer is none { expect not can_be_cleared(before, stops, 2) }

      // Where one retune would do, the plan has no more retunes and fibers together than that.
      if answer is some(accepted)
          and not accepted.retunes.is_empty()
          and can_be_cleared(before, stops, 1) {
        expect accepted.retunes.size + network.beams[accepted.id].hops.size <= stops.size
      }
    }

    thin_out(edit network, edit rng)
  }
}

// A ring of twelve cities with many shortcuts, so that there are far more than four ways to go.
fn any_tangle(edit rng: Rng) -> Network {
  places = City.all[..12]
  var network = chain(places + [places[0]])
  for _ in 0..6 + rng.below(6) {
    ends = rng.sample(places, 2)
    network.lay_fiber(ends[0], ends[1])
  }

  for city in rng.sample(places, rng.below(4)) { network.place_converter(city) }
  network
}

fn can_be_connected(model: Model, request: Request, retunes: Int) -> Bool {
  model.reached_from(request.from).has(request.to)
    or (retunes > 0 and model.retuned().any(next => can_be_connected(next, request, retunes - 1)))
}

test "no request is refused that one or two retunes would let through, by any way" (seed: u32) {
  set_time_limit(5m)
  var rng = random.new(seed), network = any_tangle(edit rng)
  for _ in 0..150 {
    ends = rng.sample(City.all[..12], 2)
    request = Request { from: ends[0], to: ends[1], favorite: Color.all[rng.below(7)] }
    if exchange.answer(edit network, request) is none {
      // No retune changes how many colors a fiber has free, and this saves most of the work.
      model = Model.of(network)
      expect model.routes_with_room(request.from, request.to).is_empty()
        or not can_be_connected(model, request, 2)

      // A plan with a bad step would be dropped quietly.
      expect plan(network, request.from, request.to) is none
    }

    // Nor does a beam that doubles back ever meet its own color.
    expect Model.of(network).lit.size == 2 * network.beams.values().sum(beam => beam.hops.size)
    thin_out(edit network, edit rng)
  }
}

// A beam that keeps one color gets no help from a converter.
fn can_be_connected_in(model: Model, request: Request, color: Color, retunes: Int) -> Bool {
  clear = model.fibers.filter(fiber => model.gaps(fiber.first, fiber.second).has(color))
  not all_routes(clear, request.from, request.to).is_empty()
    or (retunes > 0
      and model.retuned().any(next => can_be_connected_in(next, request, color, retunes - 1)))
}

test "where beams have to move, a chosen color is cleared if one or two retunes can do that" (
  seed: u32,
) {
  set_time_limit(5m)
  var rng = random.new(seed), network = any_network(edit rng)
  for _ in 0..60 {
    (request, color, before) = (any_request(edit rng), Color.all[rng.below(7)], Model.of(network))
    var with_any = copy network
    usual = exchange.answer(edit with_any, request)
    has_plan = plan(network, request.from, request.to, palette: [color]) is not none
    answer = exchange.answer(edit network, Request { ..request, chosen: color })
    is_in_color = Set.of(colors_of(network, answer?.id)) == Set.of([color])
    if not is_in_color {
      expect (answer, network) == (usual, with_any)
      if usual?.retunes.size != 0
          and not before.routes_with_room(request.from, request.to).is_empty() {
        expect not has_plan and not can_be_connected_in(before, request, color, 2)
      }
    }

    thin_out(edit network, edit rng)
  }
}
