// The planner's last resort, which knows nothing of routes. It tries the ways of retuning the
// network, those with the fewest retunes first, until the caller's light gets through.
part of retuning

// A set of colors, with a bit for each.
type Colors = u8

const all_colors: Colors = 0b111_1111

fn bit_of(color: Color) -> Colors { u8(1) << Int(color) }

// The color of each stretch after some retunes.
type Tuning { colors: List<Color>, retunes: List<Retune> = [] }

// The free colors of each fiber, by its two ends. The caller's light takes only those that are
// `usable`.
type Gaps { between: [[Colors; 16]; 16], usable: Colors }

fn sweep(network: Network, stretches: [Stretch], from: City, to: City, palette: [Color]) -> Plan? {
  var usable: Colors = 0
  for color in palette { usable |= bit_of(color) }

  // There's room for all the tunings that are one retune away, so no pair of retunes is missed.
  // Few stretches can move in a crowded network, and tunings that are further away fill the rest.
  limit = 1 + stretches.size * (color_count - 1)
  var tunings: List<Tuning> = [Tuning { colors: stretches.map(stretch => stretch.color) }]
  var seen = Set.of([tunings[0].colors])
  for at in 0..limit {
    invariant every tuning in tunings { tuning.colors.size == stretches.size }

    tuning = copy tunings.get(at) else break
    gaps = Gaps.of(stretches, tuning.colors, usable)
    (from_caller, from_called) = (gaps.spread(network, from), gaps.spread(network, to))
    for i, stretch in stretches {
      // A retune can be the last one only if the light from both ends runs into that stretch.
      old_color = tuning.colors[i]
      may_be_last = stretch.meets(from_caller, old_color) and stretch.meets(from_called, old_color)
      if not may_be_last and tunings.size >= limit { continue }
      for color in Color.all {
        if not stretch.fibers.all(fiber => gaps.has(fiber, color)) { continue }
        var next = Tuning { ..tuning, retunes: tuning.retunes + [stretch.retune_to(color)] }
        next.colors[i] = color
        if may_be_last
            and Gaps.of(stretches, next.colors, usable).path(network, from, to) is some(hops) {
          return Plan { retunes: next.retunes, hops }
        }

        if tunings.size < limit and seen.add(next.colors) { tunings.push(next) }
      }
    }
  }

  none
}

fn Stretch.meets(self, light: [Colors; 16], color: Color) -> Bool {
  @fibers.any(fiber => (light[Int(fiber.first)] | light[Int(fiber.second)]) & bit_of(color) != 0)
}

fn Gaps.of(stretches: [Stretch], colors: [Color], usable: Colors) -> Gaps {
  require colors.size == stretches.size

  var between = [[all_colors; 16]; 16]
  for i, stretch in stretches {
    for fiber in stretch.fibers {
      between[Int(fiber.first)][Int(fiber.second)] &= ~bit_of(colors[i])
    }
  }

  Gaps { between, usable }
}

fn Gaps.has(self, fiber: Fiber, color: Color) -> Bool {
  @between[Int(fiber.first)][Int(fiber.second)] & bit_of(color) != 0
}

// The colors in which light from `source` can leave each city.
fn Gaps.spread(self, network: Network, source: City) -> [Colors; 16] {
  var light = [Colors(0); 16]
  light[Int(source)] = @usable

  // Each round but the last brings some city a new color.
  for _ in 0..City.all.size * color_count {
    before = copy light
    for fiber in network.fibers {
      (a, b) = (Int(fiber.first), Int(fiber.second))
      crossing = (light[a] | light[b]) & @between[a][b]
      light[a] |= crossing
      light[b] |= crossing
    }

    for city in network.converters {
      if light[Int(city)] != 0 { light[Int(city)] = @usable }
    }

    if light == before { break }
  }

  light
}

// The search is far slower than `spread`, so it's only run where it will succeed.
fn Gaps.path(self, network: Network, from: City, to: City) -> List<Hop>? {
  if @spread(network, from)[Int(to)] == 0 { return none }
  open = network.fibers.flat_map(
    fiber => fiber.hops().filter(hop => @has(fiber, hop.color) and @usable & bit_of(hop.color) != 0)
  )
  search.find_path(from, to, open, network.converters)
}
