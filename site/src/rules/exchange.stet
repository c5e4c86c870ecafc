// Answers a request for a connection: by a free path if there is one, and otherwise by retuning.
import ./cities { City }
import ./network {
  Beam, BeamId, Network, Retune, are_built_alike, has_gained, is_recoloring, keeps_connections,
  ran_out_of_ids,
}
import ./optics { Color, Hop }
import ./retuning { Plan }

// A `chosen` color is used from end to end if it can be, however long that makes the route. The
// `favorite` only breaks ties.
pub data Request {
  from: City,
  to: City,
  chosen: Color? = none,
  favorite: Color = :red,
  may_retune: Bool = true,
} where from != to

// `retunes` are those that made room for the beam, in the order in which they were made.
pub data Accepted { id: BeamId, retunes: List<Retune> = [] }

// Whether `after` has the beam that was asked for, and differs in nothing else but the colors of
// the beams that are said to have been retuned.
pub spec fn is_honored(
  before: Network,
  after: Network,
  request: Request,
  accepted: Accepted,
) -> Bool {
  has_gained(before, after, accepted.id, request.from, request.to)
    and keeps_connections(before, after)
    and are_built_alike(before, after)
    and moves_only(accepted.retunes, before, after)
}

spec fn moves_only(retunes: [Retune], before: Network, after: Network) -> Bool {
  every id, beam in before.beams {
    after.beams.get(id) == beam or (any change in retunes { change.beam == id })
  }
}

pub fn answer(edit network: Network, request: Request) -> Accepted? {
  // A free path is always taken, and then no other beam is disturbed.
  claim every hops: List<Hop> {
    if (old network).can_carry(hops, request.from, request.to) {
      result is some(accepted) and accepted.retunes.is_empty()
    }
  }

  // If the chosen color is free along some route, that path is in it.
  claim every stops: List<City> {
    if request.chosen is some(color)
        and (old network).is_clear_route(stops, request.from, request.to, color) {
      result is some(accepted)
        and accepted.retunes.is_empty()
        and network.beams[accepted.id].is_all(color)
    }
  }

  claim if result is some(accepted) {
    is_honored(old network, network, request, accepted)
      and (request.may_retune or accepted.retunes.is_empty())
  } else {
    identical(network, old network)
  }

  claim never panics except [ran_out_of_ids, "deep recursion"]
  claim terminates

  if request.chosen is some(color)
      and network.connect_in(request.from, request.to, color) is some(id) {
    return Accepted { id }
  }

  // A request that has a free path is never refused, nor a beam moved, for the sake of a color.
  if network.connect(request.from, request.to, request.favorite) is some(id) {
    return Accepted { id }
  }

  if not request.may_retune { return none }
  if request.chosen is some(color)
      and retuning.plan(network, request.from, request.to, palette: [color]) is some(plan)
      and carry_out(edit network, plan, request) is some(accepted) {
    return accepted
  }

  carry_out(edit network, try retuning.plan(network, request.from, request.to), request)
}

// Follows a plan on a copy of the network, which is kept only if every step is allowed.
fn carry_out(edit network: Network, plan: Plan, request: Request) -> Accepted? {
  claim if result is some(accepted) {
    is_honored(old network, network, request, accepted)
  } else {
    identical(network, old network)
  }

  var trial = copy network
  for at, change in plan.retunes {
    // Every connection is there after each step, and not just at the end.
    invariant is_recoloring(network, trial)
    invariant moves_only(plan.retunes[..at], network, trial)

    if not trial.retune(change) { return none }
  }

  id = try trial.add(Beam { from: request.from, to: request.to, hops: plan.hops })
  network = trial
  Accepted { id, retunes: plan.retunes }
}
