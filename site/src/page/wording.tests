import ../world/world { World }

test "a missed color goes unsaid once the beam has been retuned into it" {
  var world = World(:knot)
  world.request(:alder, :kestrel, chosen: :red)
  report = world.card() else panic("there's no card")
  expect verdict(Report { ..report, outcome: :connected(7, [:cyan], 0) })
    == "Red wasn't free on any route. It's cyan all the way."
  expect verdict(Report { ..report, outcome: :connected(7, [:red], 0) }) == "It's red all the way."
}
