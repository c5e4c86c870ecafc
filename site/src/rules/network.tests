import random
import ./helpers {
  any_network, any_request, chain, colors_of, hops_through, light, mismatched, thin_out,
}
import ./model { Model }

test "a fiber carries seven beams, whichever way they run, and a hang-up frees a color" {
  var network = chain([:alder, :brae])
  for _ in 0..4 { expect network.connect(:alder, :brae, :red) is not none }
  for _ in 0..3 { expect network.connect(:brae, :alder, :red) is not none }
  expect network.connect(:alder, :brae, :red) is none

  network.hang_up(3)
  id = network.connect(:brae, :alder, :red)
  expect colors_of(network, id) == [:green]
}

test "a beam gets its favorite color if that's free" {
  var network = chain([:alder, :brae, :corra])
  id = network.connect(:alder, :corra, :blue)
  expect colors_of(network, id) == [:blue, :blue]
}

test "a route is blocked though each fiber has room, until a converter joins the gaps" {
  var network = mismatched()
  expect network.connect(:alder, :corra, :red) is none

  expect network.place_converter(:brae)
  id = network.connect(:alder, :corra, :red)
  expect colors_of(network, id) == [:red, :violet]
}

test "a blocked request takes a longer route" {
  var network = mismatched()
  network.lay_fiber(:brae, :ivel)
  network.lay_fiber(:ivel, :corra)
  id = network.connect(:alder, :corra, :green)
  expect colors_of(network, id) == [:red, :red, :red]
}

test "a beam doubles back through a converter on a spur, in another color" {
  var network = mismatched()
  network.lay_fiber(:brae, :ivel)
  network.place_converter(:ivel)
  id = network.connect(:alder, :corra, :red) else panic("refused")
  expect network.beams[id].route().stops == [:alder, :brae, :ivel, :brae, :corra]
  expect colors_of(network, id) == [:red, :red, :violet, :violet]
}

test "a beam takes the cheapest path that a slow search finds" (seed: u32) {
  set_time_limit(120s)
  var rng = random.new(seed), network = any_network(edit rng)
  for _ in 0..40 {
    request = any_request(edit rng)
    least = Model.of(network).least_cost(request.from, request.to)
    if network.connect(request.from, request.to, request.favorite) is some(id) {
      hops = network.beams[id].hops
      conversions =
        List.filled_by(hops.size - 1, i => hops[i].color != hops[i + 1].color).count(it => it)
      expect least == 2 * hops.size + 3 * conversions
      expect Set.of(hops.map(hop => (hop.fiber(), hop.color))).size == hops.size
    } else {
      expect least is none
    }

    thin_out(edit network, edit rng)
  }
}

test "a beam isn't added where there's no fiber, or across a change of color" {
  var network = chain([:alder, :brae, :corra])
  expect network.add(Beam { from: :alder, to: :corra, hops: hops_through([:alder, :corra], :red) })
    is none

  hops = hops_through([:alder, :brae], :red) + hops_through([:brae, :corra], :blue)
  expect network.add(Beam { from: :alder, to: :corra, hops }) is none
}

test "there's one fiber between two cities, and three converters in all" {
  var network = chain([:alder, :brae])
  expect not network.lay_fiber(:brae, :alder) and not network.lay_fiber(:ivel, :ivel)
  expect network.place_converter(:alder) and not network.place_converter(:alder)
  expect network.place_converter(:brae) and network.place_converter(:corra)
  expect not network.place_converter(:dunlin)
}

test "a beam is retuned only to a color that's free, and only from converter to converter" {
  var network = chain([:alder, :brae, :corra])
  light(edit network, [:alder, :brae, :corra], [:red])
  light(edit network, [:brae, :corra], [:blue])
  expect not network.retune(Retune { beam: 0, start: 0, end: 2, color: :blue })
  expect not network.retune(Retune { beam: 0, start: 0, end: 1, color: :blue })
  expect network.retune(Retune { beam: 0, start: 0, end: 2, color: :green })
  expect colors_of(network, 0) == [:green, :green]

  network.place_converter(:brae)
  expect network.retune(Retune { beam: 0, start: 0, end: 1, color: :blue })
  expect colors_of(network, 0) == [:blue, :green]
}

test "removing a converter or a fiber ends only the beams that needed it" {
  var network = mismatched()
  network.place_converter(:brae)
  expect network.connect(:alder, :corra, :red) == 7

  network.remove_converter(:brae)
  expect network.beams.keys() == [0, 1, 2, 3, 4, 5, 6] and network.converters.is_empty()

  network.remove_fiber(Fiber.between(:corra, :brae))
  expect network.beams.keys() == [5] and network.fibers == [Fiber.between(:alder, :brae)]
}
