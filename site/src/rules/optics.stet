// Colors, fibers, and the paths that light can take through them.
import ./cities { City }

// Every fiber carries these colors side by side.
pub type Color = red | orange | yellow | green | cyan | blue | violet

pub const color_count = 7

// A fiber has no direction, so its ends are kept in a fixed order.
pub data Fiber { first: City, second: City }

pub fn Fiber.between(a: City, b: City) -> Fiber {
  claim (result.first, result.second) == (a, b) or (result.first, result.second) == (b, a)
  claim Int(result.first) <= Int(result.second)

  if Int(a) <= Int(b) { Fiber { first: a, second: b } } else { Fiber { first: b, second: a } }
}

// One fiber's worth of a route, in one color.
pub data Hop { from: City, to: City, color: Color }

pub fn Hop.fiber(self) -> Fiber { Fiber.between(@from, @to) }

// Every way to cross this fiber: each color, in each direction.
pub fn Fiber.hops(self) -> List<Hop> {
  claim every hop: Hop {
    if hop.fiber() == self { result.has(hop) }
  }

  Color.all.map(color => Hop { from: @first, to: @second, color })
    + Color.all.map(color => Hop { from: @second, to: @first, color })
}

// Two hops clash if they use the same color on the same fiber, whichever way each one runs.
pub fn Hop.clashes_with(self, other: Hop) -> Bool {
  @color == other.color
    and ((@from == other.from and @to == other.to) or (@from == other.to and @to == other.from))
}

// Light leaves a city in the color in which it arrived, unless the city has a converter.
pub fn Hop.leads_to(self, next: Hop, converters: [City]) -> Bool {
  @to == next.from and (@color == next.color or converters.has(@to))
}

// Whether light can follow these hops without a break, from one city to the other.
pub fn is_lightpath(hops: [Hop], from: City, to: City, converters: [City]) -> Bool {
  not hops.is_empty()
    and hops[0].from == from
    and hops[hops.size - 1].to == to
    and (every i in 1..hops.size { hops[i - 1].leads_to(hops[i], converters) })
}

expect Color.all.size == color_count
