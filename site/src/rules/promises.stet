// Rules 1 to 6 and 9 of README.md, in the plainest terms. The claims read the network's fields, and
// use none of the code's helpers, so a slip in one of those can't make a rule look true.
import ./cities { City }
import ./exchange { Accepted, Request }
import ./network { BeamId, Network }
import ./optics { Color, Fiber, Hop }
import ./routes
import ./spectrum { Refusal }

// ## The terms

spec fn crosses(hop: Hop, a: City, b: City, color: Color) -> Bool {
  hop.color == color and ((hop.from == a and hop.to == b) or (hop.from == b and hop.to == a))
}

spec fn lights(network: Network, id: BeamId, a: City, b: City, color: Color) -> Bool {
  network.beams.get(id) is some(beam) and (any hop in beam.hops { crosses(hop, a, b, color) })
}

spec fn joins(fiber: Fiber, a: City, b: City) -> Bool {
  (fiber.first == a and fiber.second == b) or (fiber.first == b and fiber.second == a)
}

spec fn has_fiber(network: Network, a: City, b: City) -> Bool {
  any fiber in network.fibers { joins(fiber, a, b) }
}

spec fn has_gap(network: Network, a: City, b: City, color: Color) -> Bool {
  has_fiber(network, a, b)
    and (every _, beam in network.beams {
      every hop in beam.hops { not crosses(hop, a, b, color) }
    })
}

// `colors` has a free color for each fiber between the stops, and changes only at a converter.
spec fn is_free_way(network: Network, stops: [City], colors: [Color]) -> Bool {
  stops.size == colors.size + 1
    and (every i in 0..colors.size { has_gap(network, stops[i], stops[i + 1], colors[i]) })
    and (every i in 1..colors.size {
      colors[i - 1] == colors[i] or network.converters.has(stops[i])
    })
}

// The request was accepted, and every other beam is just as it was.
spec fn went_straight_through(network: Network, later: Answered) -> Bool {
  later.accepted is not none
    and (every id, beam in network.beams { later.network.beams.get(id) == beam })
}

type Answered { network: Network, accepted: Accepted? }

fn ask(take network: Network, request: Request) -> Answered {
  accepted = exchange.answer(edit network, request)
  Answered { network, accepted }
}

// ## Every network

pub proof fn no_color_is_shared(
  network: Network,
  one: BeamId,
  other: BeamId,
  a: City,
  b: City,
  color: Color,
) {
  claim if lights(network, one, a, b, color) and lights(network, other, a, b, color) {
    one == other
  }
}

pub proof fn a_beam_runs_along_fibers_from_end_to_end(network: Network) {
  claim every _, beam in network.beams {
    beam.hops.first()?.from == beam.from
      and beam.hops.last()?.to == beam.to
      and (every hop in beam.hops { has_fiber(network, hop.from, hop.to) })
  }
}

pub proof fn color_changes_only_at_a_converter(network: Network) {
  claim every _, beam in network.beams {
    every i in 1..beam.hops.size {
      beam.hops[i - 1].to == beam.hops[i].from
        and (beam.hops[i - 1].color == beam.hops[i].color
          or network.converters.has(beam.hops[i].from))
    }
  }
}

// ## Every request

pub proof fn a_free_color_is_never_refused(
  network: Network,
  request: Request,
  stops: List<City>,
  color: Color,
) {
  require stops.size <= Size.max_items()
  require stops.first() == request.from and stops.last() == request.to
  require every i in 1..stops.size { has_gap(network, stops[i - 1], stops[i], color) }
  claim if ask(network, request) returns later { went_straight_through(network, later) }

  hops = range_list(1, stops.size).map(i => Hop { from: stops[i - 1], to: stops[i], color })
  prove network.can_carry(hops, request.from, request.to)
}

pub proof fn a_chosen_color_that_is_free_is_used_all_the_way(
  network: Network,
  request: Request,
  stops: List<City>,
  color: Color,
) {
  require request.chosen == color
  require stops.first() == request.from and stops.last() == request.to
  require every i in 1..stops.size { has_gap(network, stops[i - 1], stops[i], color) }
  claim if ask(network, request) returns later {
    went_straight_through(network, later)
      and later.accepted is some(accepted)
      and later.network.beams.get(accepted.id) is some(beam)
      and (every hop in beam.hops { hop.color == color })
  }
}

pub proof fn converters_join_free_colors(
  network: Network,
  request: Request,
  stops: List<City>,
  colors: List<Color>,
) {
  require stops.size <= Size.max_items()
  require stops.first() == request.from and stops.last() == request.to
  require is_free_way(network, stops, colors)
  claim if ask(network, request) returns later { went_straight_through(network, later) }

  hops =
    range_list(0, colors.size).map(i => Hop { from: stops[i], to: stops[i + 1], color: colors[i] })
  prove network.can_carry(hops, request.from, request.to)
}

pub proof fn every_connection_keeps_its_cities_and_fibers(network: Network, request: Request) {
  claim if ask(network, request) returns later {
    every id, beam in network.beams {
      later.network.beams.get(id) is some(kept)
        and kept.from == beam.from
        and kept.to == beam.to
        and kept.hops.size == beam.hops.size
        and (every i, hop in beam.hops {
          kept.hops[i].from == hop.from and kept.hops[i].to == hop.to
        })
    }
  }
}

pub proof fn a_request_adds_its_own_beam_and_nothing_else(network: Network, request: Request) {
  claim if ask(network, request) returns later {
    match later.accepted {
      none => identical(later.network, network)
      some(accepted) => later.network.beams.get(accepted.id) is some(beam)
        and (beam.from, beam.to) == (request.from, request.to)
        and (every id, _ in later.network.beams { network.beams.has(id) == (id != accepted.id) })
        and later.network.fibers == network.fibers
        and later.network.converters == network.converters
    }
  }
}

pub proof fn no_beam_moves_while_retuning_is_off(network: Network, request: Request) {
  require not request.may_retune
  claim if ask(network, request) returns later {
    every id, beam in network.beams { later.network.beams.get(id) == beam }
  }
}

// ## Every refusal

spec fn has_room(network: Network, a: City, b: City) -> Bool {
  any color: Color { has_gap(network, a, b, color) }
}

spec fn is_way(network: Network, stops: [City], from: City, to: City) -> Bool {
  stops.first() == from
    and stops.last() == to
    and (every i in 1..stops.size { has_fiber(network, stops[i - 1], stops[i]) })
}

spec fn has_room_all_the_way(network: Network, stops: [City]) -> Bool {
  every i in 1..stops.size { has_room(network, stops[i - 1], stops[i]) }
}

// `other` is any other way that the request might have gone.
spec fn is_true_obstacle(
  network: Network,
  refusal: Refusal,
  from: City,
  to: City,
  other: [City],
) -> Bool {
  stops = refusal.spectrum.route.stops
  match refusal.obstacle {
    :mismatch(_) => is_way(network, stops, from, to) and has_room_all_the_way(network, stops)
    :full(fiber) => is_way(network, stops, from, to)
      and (any i in 1..stops.size { joins(fiber, stops[i - 1], stops[i]) })
      and not has_room(network, fiber.first, fiber.second)
      and not (is_way(network, other, from, to) and has_room_all_the_way(network, other))
    :no_route => not is_way(network, other, from, to)
  }
}

pub proof fn a_refusal_shows_the_true_gaps(network: Network, from: City, to: City, color: Color) {
  claim if spectrum.explain(network, from, to) returns Refusal { spectrum: seen, .. } {
    seen.converters == network.converters
      and (every i, gaps in seen.gaps {
        gaps.has(color) == has_gap(network, seen.route.stops[i], seen.route.stops[i + 1], color)
      })
  }
}

pub proof fn a_refusal_names_the_true_obstacle(
  network: Network,
  from: City,
  to: City,
  other: List<City>,
) {
  claim if spectrum.explain(network, from, to) returns refusal {
    is_true_obstacle(network, refusal, from, to, other)
  }

  prove every a: City {
    every b: City {
      routes.are_joined(network.fibers_with_room(), a, b) == has_room(network, a, b)
    }
  }

  prove is_way(network, other, from, to) == routes.is_route(other, network.fibers, from, to)
  prove if is_way(network, other, from, to) and has_room_all_the_way(network, other) {
    routes.is_route(other, network.fibers_with_room(), from, to)
  }
}

// Whichever end it starts from, no way with room joins the two cities of a fiber that's named.
pub proof fn a_fiber_that_is_named_has_no_way_round(
  network: Network,
  from: City,
  to: City,
  a: City,
  b: City,
  way: List<City>,
) {
  require is_way(network, way, a, b) and has_room_all_the_way(network, way)
  claim if spectrum.explain(network, from, to) returns refusal
      and refusal.obstacle is :full(fiber) {
    not joins(fiber, a, b)
  }

  prove routes.is_route(way, network.fibers_with_room(), a, b)
}

// If there's a converter to place where the refusal says, the request then goes through.
pub proof fn a_cure_works(network: Network, request: Request, city: City) {
  require network.converters.size < 3 and not network.converters.has(city)
  claim if spectrum.explain(network, request.from, request.to) returns refusal
      and refusal.obstacle == :mismatch(city)
      and with_converter(network, city) returns cured
      and ask(cured, request) returns later {
    went_straight_through(network, later)
  }
}

fn with_converter(take network: Network, city: City) -> Network {
  network.place_converter(city)
  network
}
