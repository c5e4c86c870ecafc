// Answers a request for a connection: by a free path if there is one, and otherwise by retuning.
import ./cities { City }
import ./network { Beam, BeamId, Network, Retune, has_gained, keeps_connections }
import ./optics { Color, Hop }
import ./retuning { Plan }

pub data Request { from: City, to: City, favorite: Color = :red, may_retune: Bool = true }
  where from != to

// `retunes` are those that made room for the beam, in the order in which they were made.
pub data Accepted { id: BeamId, retunes: List<Retune> = [] }

pub fn answer(edit network: Network, request: Request) -> Accepted? {
  // A free path is always taken, and then no other beam is disturbed.
  claim every hops: List<Hop> {
    if (old network).can_carry(hops, request.from, request.to) {
      result is not none and (every id, beam in old network.beams { network.beams.get(id) == beam })
    }
  }

  claim keeps_connections(old network, network)
  claim if result is some(accepted) {
    has_gained(old network, network, accepted.id, request.from, request.to)
  } else {
    identical(network, old network)
  }

  if network.connect(request.from, request.to, request.favorite) is some(id) {
    return Accepted { id }
  }

  if not request.may_retune { return none }
  carry_out(edit network, try retuning.plan(network, request.from, request.to), request)
}

// Follows a plan on a copy of the network, which is kept only if every step is allowed.
fn carry_out(edit network: Network, plan: Plan, request: Request) -> Accepted? {
  claim keeps_connections(old network, network)
  claim if result is some(accepted) {
    has_gained(old network, network, accepted.id, request.from, request.to)
  } else {
    identical(network, old network)
  }

  var trial = copy network
  for change in plan.retunes {
    // Every connection is there after each step, and not just at the end.
    invariant keeps_connections(network, trial)

    if not trial.retune(change) { return none }
  }

  id = try trial.add(Beam { from: request.from, to: request.to, hops: plan.hops })
  network = trial
  Accepted { id, retunes: plan.retunes }
}
