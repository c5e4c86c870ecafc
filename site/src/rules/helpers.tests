// Short ways to build networks in tests.
import random { Rng }
import ./cities { City }
import ./exchange { Request }
import ./network { Beam, BeamId, Network }
import ./optics { Color, Hop }

// A network with a fiber from each of these cities to the next.
pub fn chain(stops: [City]) -> Network {
  var built = Network()
  for i in 1..stops.size { built.lay_fiber(stops[i - 1], stops[i]) }
  built
}

pub fn hops_through(stops: [City], color: Color) -> List<Hop> {
  List.filled_by(stops.size - 1, i => Hop { from: stops[i], to: stops[i + 1], color })
}

// Adds a beam of each color through these cities.
pub fn light(edit built: Network, stops: [City], colors: [Color]) {
  for color in colors {
    beam = Beam { from: stops[0], to: stops[stops.size - 1], hops: hops_through(stops, color) }
    expect built.add(beam) is not none
  }
}

// Only red is free from Alder to Brae, and only violet from Brae to Corra. Beam 5 is the violet one
// and beam 6 is the red one, which is tried running each way.
pub fn mismatched() -> Network {
  var built = chain([:alder, :brae, :corra])
  light(edit built, [:alder, :brae, :corra], [:orange, :yellow, :green, :cyan, :blue])
  light(edit built, [:alder, :brae], [:violet])
  light(edit built, each([City.brae, City.corra], [City.corra, City.brae]), [:red])
  built
}

pub fn colors_of(built: Network, id: BeamId?) -> List<Color> {
  beam = built.beams.get(id else return []) else return []
  beam.hops.map(hop => hop.color)
}

// Few enough cities that requests get in each other's way.
const places: List<City> = City.all[..8]

// A ring with up to three shortcuts, and up to three converters.
pub fn any_network(edit rng: Rng) -> Network {
  var built = chain(places + [places[0]])
  for _ in 0..rng.below(4) {
    ends = rng.sample(places, 2)
    built.lay_fiber(ends[0], ends[1])
  }

  for city in rng.sample(places, rng.below(4)) { built.place_converter(city) }
  built
}

pub fn any_request(edit rng: Rng) -> Request {
  ends = rng.sample(places, 2)
  Request { from: ends[0], to: ends[1], favorite: Color.all[rng.below(7)] }
}

// Hangs up at random until a fifth of the spectrum is free, which is when gaps tend to mismatch.
pub fn thin_out(edit built: Network, edit rng: Rng) {
  while built.beams.values().sum(beam => beam.hops.size) * 5 > built.fibers.size * 7 * 4 {
    built.hang_up(built.beams.keys()[rng.below(built.beams.size)])
  }
}
