// The networks that a person can start from.
import ../rules/cities { City }
import ../rules/network { Beam, Network }
import ../rules/optics { Color }
import ../rules/routes { Route }
import ./traffic { Pace }

// `glass` is how many kilometers of new fiber there are to lay.
pub table Scene | title: Str  | pace: Pace | glass: Int {
  islands       | "Islands"   | :busy      | 700
  make_room     | "Make room" | :off       | 0
  knot          | "The knot"  | :off       | 0
  bare_map      | "Bare map"  | :busy      | 4200
}

// The request that a puzzle is about.
pub table goal_of(scene: Scene) -> (City, City)? {
  :make_room            => (:kestrel, :farrow)
  :knot                 => (:alder, :esker)
  :islands or :bare_map => none
}

// The other cities are dark at first.
const founding_cities = 12

pub fn Scene.cities(self) -> List<City> {
  if goal_of(self) is none {
    City.all[..founding_cities]
  } else {
    traffic.linked_cities(@network())
  }
}

pub fn Scene.network(self) -> Network {
  match self {
    :islands => islands()
    :make_room => make_room()
    :knot => knot()
    :bare_map => Network()
  }
}

// A ring with a cross in it. Its routes are long, so colors often fail to line up.
fn islands() -> Network {
  var network = Network()
  lay(edit network, [:alder, :brae, :corra, :dunlin, :esker])
  lay(edit network, [:alder, :juniper, :ivel, :halden, :gannet, :esker])
  lay(edit network, [:alder, :kestrel, :larkin, :farrow, :esker])
  lay(edit network, [:corra, :larkin, :ivel])
  network
}

// Red is free only west of Larkin, and violet only east of it. Neither of the beams that are in the
// way has a color to move to, until a third beam has moved first.
fn make_room() -> Network {
  var network = Network()
  light(edit network, [:alder, :kestrel, :larkin, :farrow], [:yellow])
  light(edit network, [:alder, :kestrel, :larkin, :farrow, :esker], [:orange, :cyan])
  light(edit network, [:gannet, :esker, :farrow, :larkin, :kestrel, :alder, :brae], [:green, :blue])
  light(edit network, [:brae, :alder, :kestrel, :larkin], [:violet])
  light(edit network, [:kestrel, :alder], [:red])
  light(edit network, [:larkin, :farrow, :esker], [:red])
  light(edit network, [:farrow, :esker, :gannet], [:violet])
  network
}

// Three arms meet at Larkin, and each beam shares an arm with every other. So all seven need
// different colors, though no fiber has more than five, and no retuning can make room for another.
fn knot() -> Network {
  var network = Network()
  light(edit network, [:alder, :kestrel, :larkin, :farrow, :esker], [:red, :green])
  light(edit network, [:dunlin, :corra, :larkin, :kestrel, :alder], [:orange, :blue])
  light(edit network, [:esker, :farrow, :larkin, :corra, :dunlin], [:yellow, :cyan, :violet])
  network
}

fn lay(edit network: Network, stops: [City]) {
  for i in 1..stops.size { network.lay_fiber(stops[i - 1], stops[i]) }
}

// Adds a beam of each color through these cities, and any fibers that those need.
fn light(edit network: Network, stops: [City], colors: [Color]) {
  lay(edit network, stops)
  route = Route { stops }
  for color in colors {
    beam = Beam { from: stops[0], to: stops[stops.size - 1], hops: route.hops(color) }
    _ = network.add(beam) else panic("a scene's beams don't clash")
  }
}
