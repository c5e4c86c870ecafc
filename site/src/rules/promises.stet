// The three rules of the world, in the plainest terms. They don't use the helpers that say what
// clashes, what's free or what's a lightpath, so a slip in one of those can't make a rule look
// true.
import ./cities { City }
import ./exchange { Request }
import ./network { BeamId, Network }
import ./optics { Color, Fiber, Hop }

spec fn crosses(hop: Hop, a: City, b: City, color: Color) -> Bool {
  hop.color == color and ((hop.from == a and hop.to == b) or (hop.from == b and hop.to == a))
}

spec fn lights(network: Network, id: BeamId, a: City, b: City, color: Color) -> Bool {
  network.beams.get(id) is some(beam) and (any hop in beam.hops { crosses(hop, a, b, color) })
}

spec fn has_gap(network: Network, a: City, b: City, color: Color) -> Bool {
  network.fibers.has(Fiber.between(a, b))
    and (every _, beam in network.beams {
      every hop in beam.hops { not crosses(hop, a, b, color) }
    })
}

pub proof fn no_color_is_shared(
  network: Network,
  one: BeamId,
  other: BeamId,
  a: City,
  b: City,
  color: Color,
) {
  claim if lights(network, one, a, b, color) and lights(network, other, a, b, color) {
    one == other
  }
}

pub proof fn color_changes_only_at_a_converter(network: Network) {
  claim every _, beam in network.beams {
    every i in 1..beam.hops.size {
      beam.hops[i - 1].to == beam.hops[i].from
        and (beam.hops[i - 1].color == beam.hops[i].color
          or network.converters.has(beam.hops[i].from))
    }
  }
}

pub proof fn a_free_color_is_never_refused(
  network: Network,
  request: Request,
  stops: List<City>,
  color: Color,
) {
  require stops.size <= Size.max_items()
  require stops.first() == request.from and stops.last() == request.to
  require every i in 1..stops.size { has_gap(network, stops[i - 1], stops[i], color) }
  claim if is_accepted(network, request) returns accepted { accepted }

  hops = range_list(1, stops.size).map(i => Hop { from: stops[i - 1], to: stops[i], color })
  prove network.can_carry(hops, request.from, request.to)
}

pub proof fn a_request_drops_no_connection(network: Network, request: Request) {
  claim if after(network, request) returns later {
    every id, beam in network.beams {
      later.beams.get(id) is some(kept) and kept.from == beam.from and kept.to == beam.to
    }
  }
}

fn is_accepted(take network: Network, request: Request) -> Bool {
  exchange.answer(edit network, request) is not none
}

fn after(take network: Network, request: Request) -> Network {
  _ = exchange.answer(edit network, request)
  network
}
