// What a person takes down, and what becomes of the beams that needed it.
part of world

// `yours_lost` has the two cities of each of a person's beams that's among the `lost`.
pub data Displaced { redialed: Int = 0, lost: Int = 0, yours_lost: List<(City, City)> = [] }

// Whether each beam in `after` has the cities and the owner that it had, or those of a beam that
// was cut.
spec fn keeps_owners(before: World, after: World, is_cut: fn(Beam) -> Bool) -> Bool {
  every id, beam in after.network.beams {
    any earlier_id, earlier in before.network.beams {
      (earlier.from, earlier.to) == (beam.from, beam.to)
        and before.traffic.owner_of(earlier_id) == after.traffic.owner_of(id)
        and (earlier_id == id or is_cut(earlier))
    }
  }
}

// Whether each of a person's beams was left alone, or was cut and then connected again or named as
// lost.
spec fn accounts_for_yours(
  before: World,
  after: World,
  is_cut: fn(Beam) -> Bool,
  lost: [(City, City)],
) -> Bool {
  every id, beam in before.network.beams {
    if before.is_yours(id) {
      if is_cut(beam) {
        joins_for_you(after, beam.from, beam.to) or lost.has((beam.from, beam.to))
      } else {
        after.network.beams.has(id) and after.is_yours(id)
      }
    }
  }
}

spec fn joins_for_you(world: World, from: City, to: City) -> Bool {
  any id, beam in world.network.beams { (beam.from, beam.to) == (from, to) and world.is_yours(id) }
}

// Whether no free path is left for any beam that a person is told they've lost, and the card and
// the map show the true refusal of one of those.
spec fn shows_losses(world: World, lost: [(City, City)]) -> Bool {
  (every ends in lost {
    every hops: List<Hop> { not world.network.can_carry(hops, ends.0, ends.1) }
  })
    and identical(world.on_map, world.report)
    and match world.report {
      none => lost.is_empty()
      some(shown) => shown.is_opened_by_you
        and lost.has((shown.from, shown.to))
        and is_fair_report(shown, shown.from, shown.to, world.network, world.network)
    }
}

pub fn World.remove_fiber(edit self, fiber: Fiber) -> Displaced {
  require @network.fibers.has(fiber)
  claim keeps_owners(old self, self, beam => beam.crosses(fiber))
  claim accounts_for_yours(old self, self, beam => beam.crosses(fiber), result.yours_lost)
  claim shows_losses(self, result.yours_lost)

  redials = @put_out(beam => beam.crosses(fiber))
  @network.remove_fiber(fiber)
  @glass += ribbons.glass_for(fiber)
  _ = @ribbons.swap_remove(fiber)
  @redial(redials)
}

pub fn World.remove_converter(edit self, city: City) -> Displaced {
  claim keeps_owners(old self, self, beam => beam.converts_at(city))
  claim accounts_for_yours(old self, self, beam => beam.converts_at(city), result.yours_lost)
  claim shows_losses(self, result.yours_lost)

  redials = @put_out(beam => beam.converts_at(city))
  @network.remove_converter(city)
  @redial(redials)
}

// Puts out the lights that can no longer be drawn. Those that were still in use are to be redialed,
// a person's first, and otherwise the oldest.
fn World.put_out(edit self, is_broken: fn(Beam) -> Bool) -> List<Order> {
  claim every redial in result {
    any id, beam in @network.beams {
      is_broken(beam)
        and (redial.request.from, redial.request.to) == (beam.from, beam.to)
        and redial.owner == (old @traffic).owner_of(id)
    }
  }

  claim every id, beam in @network.beams {
    if is_broken(beam) {
      any redial in result {
        (redial.request.from, redial.request.to) == (beam.from, beam.to)
          and redial.owner == (old @traffic).owner_of(id)
      }
    } else {
      @traffic.owner_of(id) == (old @traffic).owner_of(id)
    }
  }

  cut = @network.beams.keys().filter(id => is_broken(@beam(id)))
  redials = cut.sorted_by(id => (not @is_yours(id), id)).map(id => @redial_for(id))
  for id in cut {
    invariant every other: BeamId {
      cut.has(other) or @traffic.owner_of(other) == (old @traffic).owner_of(other)
    }

    @traffic.forget(id)
  }

  @lights.retain((_, light) => not is_broken(light.beam))
  redials
}

fn World.redial_for(self, id: BeamId) -> Order {
  Beam { from, to, hops } = @beam(id)
  Order { request: Request { from, to, favorite: hops[0].color }, owner: @traffic.owner_of(id) }
}

spec fn are_done_or_waiting(redials: [Order], world: World, waiting: [Request]) -> Bool {
  every redial in redials {
    if redial.owner == :person {
      joins_for_you(world, redial.request.from, redial.request.to) or waiting.has(redial.request)
    }
  }
}

fn World.redial(edit self, redials: [Order]) -> Displaced {
  claim adds_only(redials, old self, self)
  claim shows_losses(self, result.yours_lost)
  claim every redial in redials {
    ends = (redial.request.from, redial.request.to)
    if redial.owner == :person {
      joins_for_you(self, ends.0, ends.1) or result.yours_lost.has(ends)
    }
  }

  @dismiss()
  var yours = List<Request>(), others_lost = 0
  for at, Order { request, owner } in redials {
    invariant are_done_or_waiting(redials[..at], self, yours)
    invariant adds_only(redials, old self, self) and @on_map is none
    invariant every waiting in yours { redials.has(Order { request: waiting, owner: :person }) }

    if @connect(request, owner) is not none { continue }
    if owner == :person {
      yours.push(request)
    } else {
      _ = @refuse(request, owner)
      others_lost += 1
    }
  }

  // The retunes that a later redial made may have opened a way, so a person's beams are refused
  // only once none of them can get through.
  while @connect_one_of(yours) is some(at) {
    invariant are_done_or_waiting(redials, self, yours)
    invariant adds_only(redials, old self, self) and @on_map is none
    invariant every waiting in yours { redials.has(Order { request: waiting, owner: :person }) }

    _ = yours.remove(at)
  }

  spec settled = self
  for at, request in yours {
    invariant identical(@network, settled.network) and identical(@traffic, settled.traffic)
    invariant shows_losses(self, yours[..at].map(it => (it.from, it.to)))

    @present(@refuse(request, :person))
  }

  lost = others_lost + yours.size
  Displaced {
    redialed: redials.size - lost,
    lost,
    yours_lost: yours.map(request => (request.from, request.to)),
  }
}

// Connects the first of a person's requests that can be, and returns its position.
fn World.connect_one_of(edit self, requests: [Request]) -> Size? {
  claim if result is some(at) {
    at < requests.size
      and joins_for_you(self, requests[at].from, requests[at].to)
      and adds_only([Order { request: requests[at], owner: :person }], old self, self)
  } else {
    identical(@network, old @network)
      and adds_only([], old self, self)
      and (every request in requests {
        every hops: List<Hop> { not @network.can_carry(hops, request.from, request.to) }
      })
  }

  claim if old @on_map is none { @on_map is none }

  for at, request in requests {
    invariant identical(@network, old @network) and adds_only([], old self, self)
    invariant if old @on_map is none { @on_map is none }
    invariant every tried in requests[..at] {
      every hops: List<Hop> { not @network.can_carry(hops, tried.from, tried.to) }
    }

    if @connect(request, :person) is not none { return at }
  }

  none
}
