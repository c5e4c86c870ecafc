// The networks that a person can start from.
import ../rules/cities { City }
import ../rules/network { Network }

pub table Scene | title: Str {
  islands       | "Islands"
}

// The first twelve cities are lit from the start.
const founding_cities = 12

pub data Setup { network: Network, cities: List<City> }

pub fn Scene.setup(self) -> Setup {
  var network = Network()
  lay(edit network, [
    :alder, :brae, :corra, :dunlin, :esker, :gannet, :halden, :ivel, :juniper, :alder,
  ])
  lay(edit network, [:alder, :kestrel, :larkin, :farrow, :esker])
  lay(edit network, [:corra, :larkin, :ivel])
  Setup { network, cities: City.all[..founding_cities] }
}

fn lay(edit network: Network, stops: [City]) {
  for i in 1..stops.size { network.lay_fiber(stops[i - 1], stops[i]) }
}
