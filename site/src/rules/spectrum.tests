import ./helpers { chain, light }

// Orange to blue are taken all the way, which leaves each fiber with red and violet.
fn crowded() -> Network {
  var network = chain([:alder, :brae, :corra, :dunlin])
  light(edit network, [:alder, :brae, :corra, :dunlin], [:orange, :yellow, :green, :cyan, :blue])
  network
}

test "a mismatch shows each fiber's gaps, and where a converter would join them" {
  var network = crowded()
  light(edit network, [:alder, :brae], [:violet])
  light(edit network, [:corra, :dunlin], [:red])
  refusal = explain(network, :dunlin, :alder)
  expect refusal.spectrum.route.stops == [:dunlin, :corra, :brae, :alder]
  expect refusal.spectrum.gaps == [[:violet], [:red, :violet], [:red]]
  expect refusal.obstacle == :mismatch(:corra)
}

test "no cure is offered where it would take two converters" {
  var network = crowded()
  light(edit network, [:alder, :brae], [:violet])
  light(edit network, [:brae, :corra], [:red])
  light(edit network, [:corra, :dunlin], [:violet])
  expect explain(network, :alder, :dunlin).obstacle == :mismatch(none)

  network.place_converter(:brae)
  expect explain(network, :alder, :dunlin).obstacle == :mismatch(:corra)
}

test "a full fiber is named, and so is the lack of any route" {
  var network = crowded()
  light(edit network, [:brae, :corra], [:red, :violet])
  expect explain(network, :alder, :dunlin).obstacle == :full(Fiber.between(:brae, :corra))
  expect explain(network, :alder, :ivel).obstacle == :no_route
}

test "each color runs until a beam blocks it, and starts afresh at a converter" {
  var network = crowded()
  light(edit network, [:alder, :brae], [:violet])
  light(edit network, [:corra, :dunlin], [:red])
  route = Route { stops: [:alder, :brae, :corra, :dunlin] }
  plain = Spectrum.along(network, route)
  expect [0, 1, 2].map(i => plain.slot(i, :red)) == [:reached, :reached, :blocking]
  expect [0, 1, 2].map(i => plain.slot(i, :violet)) == [:blocking, :stranded, :stranded]
  expect [0, 1, 2].map(i => plain.slot(i, :green)) == [:blocking, :taken, :taken]

  network.place_converter(:corra)
  converted = Spectrum.along(network, route)
  expect [0, 1, 2].map(i => converted.slot(i, :violet)) == [:blocking, :stranded, :reached]
}
