// The free colors along a route, and what they say about why a request was refused.
import ./cities { City }
import ./network { Network }
import ./optics { Color, Fiber, Hop, is_lightpath }
import ./routes { Route, are_cut_off, are_linked, is_route }

// `gaps` has the free colors of each of the route's fibers, in order.
pub data Spectrum { route: Route, gaps: List<List<Color>>, converters: List<City> }
  where gaps.size == route.stops.size - 1

pub fn Spectrum.along(network: Network, route: Route) -> Spectrum {
  claim result.route == route and result.is_true_of(network)

  Spectrum {
    route,
    gaps: route.fibers().map(fiber => network.gaps([fiber])),
    converters: network.converters,
  }
}

pub spec fn Spectrum.is_true_of(self, network: Network) -> Bool {
  @converters == network.converters
    and (every i, gaps in @gaps {
      every color: Color {
        gaps.has(color)
          == network.is_free(Hop { from: @route.stops[i], to: @route.stops[i + 1], color })
      }
    })
}

// What one color of one fiber means to a caller. A gap is `reached` if the caller's light can get
// into it, and is otherwise `stranded`. A beam is `blocking` if that light runs into it, and
// otherwise the color is just `taken`.
pub type Slot = reached | stranded | blocking | taken

// `position` counts the route's fibers from 0.
pub fn Spectrum.slot(self, position: Size, color: Color) -> Slot {
  require position < @gaps.size
  claim never panics

  match (@gaps[position].has(color), @arriving(position).has(color)) {
    (true, true) => :reached
    (true, false) => :stranded
    (false, true) => :blocking
    (false, false) => :taken
  }
}

// The colors in which the caller's light can get as far as the start of a fiber.
fn Spectrum.arriving(self, position: Size) -> List<Color> {
  require position < @gaps.size

  var colors: List<Color> = Color.all
  for i in 0..position {
    colors.retain(color => @gaps[i].has(color))
    if not colors.is_empty() and @converters.has(@route.stops[i + 1]) { colors = Color.all }
  }

  colors
}

// With a mismatch every fiber has room, and `cure` is a city where one more converter would join
// the gaps, if there is one.
pub type Obstacle = mismatch(cure: City?) | full(Fiber) | no_route

pub data Refusal { spectrum: Spectrum, obstacle: Obstacle }

// Explains a request that the network has just refused. A route with room on every fiber is shown
// if there is one, since that's the nearest that the request came to fitting.
pub fn explain(network: Network, from: City, to: City) -> Refusal {
  spec stops = result.spectrum.route.stops
  claim result.spectrum.is_true_of(network)
  claim if result.obstacle is :mismatch(_) {
    is_route(stops, network.fibers_with_room(), from, to)
  } else {
    every other: List<City> { not is_route(other, network.fibers_with_room(), from, to) }
  }

  claim if from != to and result.obstacle is :mismatch(some(city)) {
    has_free_path(network, from, to, network.converters + [city])
  }

  claim if result.obstacle is :full(fiber) {
    is_route(stops, network.fibers, from, to)
      and is_barrier(fiber, stops, network.fibers_with_room())
      and not network.fibers_with_room().has(fiber)
      and are_cut_off(network.fibers_with_room(), fiber.first, fiber.second)
  }

  claim if result.obstacle == :no_route {
    every other: List<City> { not is_route(other, network.fibers, from, to) }
  }

  claim never panics
  claim terminates

  open = network.fibers_with_room()
  if routes.shortest(open, from, to) is some(route) {
    cure = route.stops.first_where(city => fits(network, route, network.converters[..] + [city]))
    return Refusal { spectrum: Spectrum.along(network, route), obstacle: :mismatch(cure) }
  }

  if routes.shortest(network.fibers, from, to) is some(route) {
    fiber = barrier_on(route, open)
    return Refusal { spectrum: Spectrum.along(network, route), obstacle: :full(fiber) }
  }

  Refusal { spectrum: Spectrum.along(network, Route { stops: [from] }), obstacle: :no_route }
}

// Whether this is the route's fiber after the last city that its caller can reach over the open
// fibers, by any way.
spec fn is_barrier(fiber: Fiber, stops: [City], open: [Fiber]) -> Bool {
  any i in 1..stops.size {
    fiber == Fiber.between(stops[i - 1], stops[i])
      and are_linked(open, stops[0], stops[i - 1])
      and (every later in stops[i..] { not are_linked(open, stops[0], later) })
  }
}

// The caller can already get past any full fiber before this one, so more room there wouldn't help.
fn barrier_on(route: Route, open: [Fiber]) -> Fiber {
  proved require not are_linked(open, route.stops[0], route.stops[route.stops.size - 1])
  claim is_barrier(result, route.stops, open)
  claim are_cut_off(open, result.first, result.second) and not open.has(result)

  last = route.stops.find_last_where(it => routes.shortest(open, route.stops[0], it) is not none)
    else never
  (near, far) = (route.stops[last], route.stops[last + 1])
  prove if routes.are_joined(open, near, far) { is_route([near, far], open, near, far) }
  Fiber.between(near, far)
}

// Whether the route would have a free path along it, given these converters.
fn fits(network: Network, route: Route, converters: [City]) -> Bool {
  claim if result and route.stops.size > 1 {
    has_free_path(network, route.stops[0], route.stops[route.stops.size - 1], converters)
  }

  spec var hops: [Hop] = []
  pieces = route.stretches(converters)
  for at, piece in pieces {
    invariant every hop in hops { network.is_free(hop) }
    invariant hops.size == pieces[..at].sum(done => done.stops.size - 1)
    invariant if at > 0 {
      pieces[at - 1].stops.last() is some(end)
        and is_lightpath(hops, route.stops[0], end, converters)
    }

    color = network.gaps(piece.fibers()).first() else return false
    spec hops = hops + piece.hops(color)
  }

  true
}

pub spec fn has_free_path(network: Network, from: City, to: City, converters: [City]) -> Bool {
  any hops: List<Hop> {
    is_lightpath(hops, from, to, converters) and (every hop in hops { network.is_free(hop) })
  }
}
