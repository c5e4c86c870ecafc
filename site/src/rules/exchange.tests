import random
import ./helpers { any_network, any_request, chain, colors_of, light, mismatched, thin_out }
import ./model { Model }
import ./optics { Fiber }

const alder_to_corra = Request { from: :alder, to: :corra }

test "one beam moves aside, and the new one takes its color" {
  var network = mismatched()
  accepted = answer(edit network, alder_to_corra) else panic("refused")
  expect accepted.retunes == [Retune { beam: 6, start: 0, end: 1, color: :violet }]
  expect colors_of(network, accepted.id) == [:red, :red] and colors_of(network, 6) == [:violet]
}

test "nothing moves when retuning is off" {
  var network = mismatched()
  expect answer(edit network, Request { ..alder_to_corra, may_retune: false }) is none
}

test "a beam that's in the way pushes another aside first" {
  var network = chain([:osprey, :alder, :brae, :corra, :dunlin])
  light(
    edit network,
    [:osprey, :alder, :brae, :corra, :dunlin],
    [:orange, :yellow, :green, :cyan, :blue],
  )
  light(edit network, [:osprey, :alder, :brae], [:violet])
  light(edit network, [:osprey, :alder], [:red])
  light(edit network, [:brae, :corra, :dunlin], [:red])
  light(edit network, [:corra, :dunlin], [:violet])

  // The outer fibers are full, so two beams would have to swap colors, and one would go dark.
  expect answer(edit network, alder_to_corra) is none

  network.hang_up(0)
  light(edit network, [:osprey, :alder, :brae, :corra], [:orange])
  accepted = answer(edit network, alder_to_corra) else panic("refused")
  expect accepted.retunes.map(change => (change.beam, change.color)) == [(8, :orange), (7, :violet)]
  expect colors_of(network, accepted.id) == [:red, :red]
}

// ## A chosen color

test "a chosen color goes the long way round, past a shorter way in another or by a converter" {
  var network = mismatched()
  network.place_converter(:brae)
  long_way = [City.alder, :kestrel, :larkin, :dunlin, :corra]
  for i in 1..long_way.size { network.lay_fiber(long_way[i - 1], long_way[i]) }
  if each(false, true) { network.hang_up(0) }
  accepted = answer(edit network, Request { ..alder_to_corra, chosen: :red }) else panic("refused")
  expect network.beams[accepted.id].route().stops == long_way and accepted.retunes.is_empty()
  expect colors_of(network, accepted.id) == [:red, :red, :red, :red]
}

test "if the chosen color is taken, a free path is used and no beam is moved" {
  var network = chain([:alder, :brae, :corra])
  light(edit network, [:brae, :corra], [:red])
  accepted = answer(edit network, Request { ..alder_to_corra, chosen: :red, favorite: :cyan })
    else panic("refused")
  expect colors_of(network, accepted.id) == [:cyan, :cyan] and colors_of(network, 0) == [:red]
}

test "where beams have to move anyway, they clear the chosen color" {
  var network = mismatched()
  color = each(Color.red, Color.violet)
  request = Request { ..alder_to_corra, chosen: color }
  expect answer(edit network, Request { ..request, may_retune: false }) is none

  accepted = answer(edit network, request) else panic("refused")
  expect colors_of(network, accepted.id) == [color, color] and accepted.retunes.size == 1
}

test "if the chosen color can't be cleared, room is still made in another" {
  // The fiber from Osprey is full, so the green beam can't move.
  var network = chain([:osprey, :alder, :brae, :corra])
  light(edit network, [:osprey, :alder, :brae, :corra], [:orange, :yellow, :green, :cyan, :blue])
  light(edit network, [:osprey, :alder], [:red, :violet])
  light(edit network, [:alder, :brae], [:violet])
  light(edit network, [:brae, :corra], [:red])
  accepted =
    answer(edit network, Request { ..alder_to_corra, chosen: :green }) else panic("refused")
  expect colors_of(network, accepted.id) == [:red, :red] and accepted.retunes.size == 1
}

// ## Against a slow model

// Six cities, so that requests get in each other's way.
type Place = Int where 0 <= it < 6

// Tries every route that visits no city twice, and reads the colors straight from the beams.
fn has_clear_route(network: Network, stops: [City], to: City, color: Color) -> Bool {
  here = stops[stops.size - 1]
  here == to or City.all.any(next => {
    fiber = Fiber.between(here, next)
    not stops.has(next)
      and network.fibers.has(fiber)
      and not lit_channels(network).has((fiber, color))
      and has_clear_route(network, stops + [next], to, color)
  })
}

fn lit_channels(network: Network) -> List<(Fiber, Color)> {
  network.beams.values().flat_map(beam => beam.hops.map(hop => (hop.fiber(), hop.color)))
}

fn expect_right_answer(edit network: Network, request: Request) {
  is_clear = Color.all.any(color => has_clear_route(network, [request.from], request.to, color))
  has_plan = retuning.plan(network, request.from, request.to) is not none
  count = network.beams.size
  accepted = answer(edit network, request)
  if is_clear { expect accepted is some(it) and it.retunes.is_empty() }

  // The network would turn a bad plan away quietly, so this is what holds the planner to account.
  if has_plan { expect accepted is not none }
  expect network.beams.size == count + (if accepted is none { 0 } else { 1 })
  expect Set.of(lit_channels(network)).size == lit_channels(network).size
}

test "a crowded ring gives the answers that a slow search does" (
  seed: u8,
  shortcut: (Place, Place),
  converter: Place?,
) {
  set_time_limit(120s)
  var network = chain(City.all[..6] + [:alder]), rng = random.new(seed)
  network.lay_fiber(City.all[shortcut.0], City.all[shortcut.1])
  if converter is some(place) { network.place_converter(City.all[place]) }
  for _ in 0..60 {
    ends = rng.sample(City.all[..6], 2)
    expect_right_answer(edit network, Request {
      from: ends[0],
      to: ends[1],
      favorite: Color.all[rng.below(7)],
    })

    if network.beams.size > 18 { network.hang_up(network.beams.keys()[rng.below(18)]) }
  }
}

test "a chosen color takes its shortest route, and any other free path is the one for Any" (
  seed: u32,
) {
  set_time_limit(120s)
  var rng = random.new(seed), network = any_network(edit rng)
  for _ in 0..40 {
    (request, color, before) = (any_request(edit rng), Color.all[rng.below(7)], Model.of(network))
    var with_any = copy network
    usual = answer(edit with_any, request)
    accepted = answer(edit network, Request { ..request, chosen: color })
    clear = before.fibers.filter(fiber => before.gaps(fiber.first, fiber.second).has(color))
    if model.all_routes(clear, request.from, request.to).first() is some(stops) {
      expect colors_of(network, accepted?.id) == List.filled(stops.size - 1, color)
      expect accepted?.retunes.size == 0
    } else if usual?.retunes.size == 0 {
      expect (accepted, network) == (usual, with_any)
    }

    thin_out(edit network, edit rng)
  }
}
