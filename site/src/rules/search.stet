// Finds the cheapest lightpath through a set of open hops. This is Dijkstra's algorithm, run over
// hops in place of cities, so that it chooses the route and the colors together.
import ./cities { City }
import ./optics { Hop, is_lightpath }

// A change of color is dearer than one more fiber, and cheaper than two.
const hop_cost = 2
const conversion_cost = 3

// The cheapest way found so far from the start through some hop.
type Trail { hops: List<Hop>, cost: Int }
  claim 0 <= @cost <= @hops.size * (hop_cost + conversion_cost)

pub spec fn is_open_path(
  hops: [Hop],
  from: City,
  to: City,
  open: [Hop],
  converters: [City],
) -> Bool {
  is_lightpath(hops, from, to, converters) and (every hop in hops { open.has(hop) })
}

// Of equally cheap paths, this prefers the one whose last hop comes first in `open`.
pub fn find_path(from: City, to: City, open: [Hop], converters: [City]) -> List<Hop>? {
  claim if result is some(hops) { is_open_path(hops, from, to, open, converters) }
  claim if result is none {
    every hops: List<Hop> { not is_open_path(hops, from, to, open, converters) }
  }

  claim terminates

  var trails = open.map(hop => if hop.from == from {
    some(Trail { hops: [hop], cost: hop_cost })
  } else {
    none
  })

  var is_settled = List.filled(open.size, false)
  loop {
    invariant are_sound(trails, from, open, converters) and is_settled.size == open.size
    invariant every i in 0..open.size {
      if open[i].from == from { trails[i] is not none }
    }

    invariant every i in 0..open.size {
      if is_settled[i] {
        open[i].to != to and has_spread(trails, open[i], open, converters)
      }
    }

    decreases is_settled.count(it => not it)

    at = cheapest_unsettled(trails, is_settled) else {
      prove every hops: List<Hop> { not is_open_path(hops, from, to, open, converters) } by {
        no_way_out(hops, from, to, open, converters, is_settled)
      }

      return none
    }

    trail = copy trails[at] else panic("only a hop that has a trail is chosen")
    if open[at].to == to { return trail.hops }
    extend(edit trails, trail, open[at], open, converters)
    is_settled[at] = true
  }
}

fn cheapest_unsettled(trails: [Trail?], is_settled: [Bool]) -> Size? {
  require trails.size == is_settled.size
  claim if result is some(i) {
    i < trails.size and trails[i] is not none and not is_settled[i]
  }

  claim if result is none {
    every i in 0..trails.size { trails[i] is none or is_settled[i] }
  }

  var cheapest: Size? = none, least_cost = 0
  for i, found in trails {
    trail = found else continue
    if not is_settled[i] and (cheapest is none or trail.cost < least_cost) {
      (cheapest, least_cost) = (i, trail.cost)
    }
  }

  cheapest
}

// Offers `trail` to each hop that can follow its last one.
fn extend(edit trails: List<Trail?>, trail: Trail, last: Hop, open: [Hop], converters: [City]) {
  proved require trail.hops.last() == last
  proved require is_open_path(trail.hops, trail.hops[0].from, last.to, open, converters)
  proved require are_sound(trails, trail.hops[0].from, open, converters)
  claim are_sound(trails, trail.hops[0].from, open, converters)
  claim has_spread(trails, last, open, converters)
  claim every i in 0..open.size {
    if (old trails)[i] is not none { trails[i] is not none }
  }

  for i, next in open {
    if not last.leads_to(next, converters) { continue }
    cost = trail.cost + hop_cost + (if next.color == last.color { 0 } else { conversion_cost })
    if trails[i] is some(known) and known.cost <= cost { continue }
    trails[i] = Trail { hops: trail.hops + [next], cost }
  }
}

// ## Why the search can be trusted

// Each trail is a real path from the start, and ends with the hop that it's filed under.
spec fn are_sound(trails: [Trail?], from: City, open: [Hop], converters: [City]) -> Bool {
  trails.size == open.size
    and (every i in 0..open.size {
      if trails[i] is some(trail) {
        trail.hops.last() == open[i]
          and is_open_path(trail.hops, from, open[i].to, open, converters)
      }
    })
}

// Every hop that can follow `last` has been reached.
spec fn has_spread(trails: [Trail?], last: Hop, open: [Hop], converters: [City]) -> Bool {
  trails.size == open.size
    and (every i in 0..open.size {
      if last.leads_to(open[i], converters) { trails[i] is not none }
    })
}

// When the search runs dry, a path that begins among the settled hops can never leave them, and
// none of them arrives.
proof fn no_way_out(
  hops: [Hop],
  from: City,
  to: City,
  open: [Hop],
  converters: [City],
  is_settled: [Bool],
) {
  require is_settled.size == open.size
  require every i in 0..open.size {
    if open[i].from == from { is_settled[i] }
  }

  require every i in 0..open.size {
    if is_settled[i] { open[i].to != to }
  }

  require every i in 0..open.size {
    every j in 0..open.size {
      if is_settled[i] and open[i].leads_to(open[j], converters) { is_settled[j] }
    }
  }

  claim not is_open_path(hops, from, to, open, converters)

  if is_open_path(hops, from, to, open, converters) {
    prove every k in 0..hops.size { open.find(hops[k]) is some(i) and is_settled[i] }
  }
}
