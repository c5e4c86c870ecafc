// Short ways to build networks in tests.
import ./cities { City }
import ./network { Beam, BeamId, Network }
import ./optics { Color, Hop }

// A network with a fiber from each of these cities to the next.
pub fn chain(stops: [City]) -> Network {
  var built = Network()
  for i in 1..stops.size { built.lay_fiber(stops[i - 1], stops[i]) }
  built
}

pub fn hops_through(stops: [City], color: Color) -> List<Hop> {
  List.filled_by(stops.size - 1, i => Hop { from: stops[i], to: stops[i + 1], color })
}

// Adds a beam of each color through these cities.
pub fn light(edit built: Network, stops: [City], colors: [Color]) {
  for color in colors {
    beam = Beam { from: stops[0], to: stops[stops.size - 1], hops: hops_through(stops, color) }
    expect built.add(beam) is not none
  }
}

pub fn colors_of(built: Network, id: BeamId?) -> List<Color> {
  beam = built.beams.get(id else return []) else return []
  beam.hops.map(hop => hop.color)
}
