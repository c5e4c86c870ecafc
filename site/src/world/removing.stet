// What a person takes down, and what becomes of the beams that needed it.
part of world

// `yours_lost` has the two cities of each of a person's beams that's among the `lost`.
pub data Displaced { redialed: Int = 0, lost: Int = 0, yours_lost: List<(City, City)> = [] }

// How to ask again for a beam that has been cut.
data Redial { request: Request, owner: Owner }

pub fn World.remove_fiber(edit self, fiber: Fiber) -> Displaced {
  require @network.fibers.has(fiber)

  redials = @put_out(beam => beam.crosses(fiber))
  @network.remove_fiber(fiber)
  @glass += ribbons.glass_for(fiber)
  _ = @ribbons.swap_remove(fiber)
  @redial(redials)
}

pub fn World.remove_converter(edit self, city: City) -> Displaced {
  redials = @put_out(beam => beam.converts_at(city))
  @network.remove_converter(city)
  @redial(redials)
}

// Puts out the lights that can no longer be drawn. Those that were still in use are to be redialed,
// a person's first, and otherwise the oldest.
fn World.put_out(edit self, is_broken: fn(Beam) -> Bool) -> List<Redial> {
  cut = @network.beams.keys().filter(id => is_broken(@beam(id)))
  redials = cut.sorted_by(id => (not @is_yours(id), id)).map(id => @redial_for(id))
  for id in cut { @traffic.forget(id) }
  @lights.retain((_, light) => not is_broken(light.beam))
  redials
}

fn World.redial_for(self, id: BeamId) -> Redial {
  Beam { from, to, hops } = @beam(id)
  Redial { request: Request { from, to, favorite: hops[0].color }, owner: @traffic.owner_of(id) }
}

fn World.redial(edit self, redials: [Redial]) -> Displaced {
  @dismiss()
  var yours = List<Request>(), others_lost = 0
  for Redial { request, owner } in redials {
    if @connect(request, owner) is not none { continue }
    if owner == :person {
      yours.push(request)
    } else {
      _ = @refuse(request, owner)
      others_lost += 1
    }
  }

  // The retunes that a later redial made may have opened a way, so a person's beams are refused
  // only once none of them can get through.
  while @connect_one_of(yours) is some(at) { _ = yours.remove(at) }
  for request in yours { @present(@refuse(request, :person)) }

  lost = others_lost + yours.size
  Displaced {
    redialed: redials.size - lost,
    lost,
    yours_lost: yours.map(request => (request.from, request.to)),
  }
}

// Connects the first of a person's requests that can be, and returns its position.
fn World.connect_one_of(edit self, requests: [Request]) -> Size? {
  for at, request in requests {
    if @connect(request, :person) is not none { return at }
  }

  none
}
