import random
import ../rules/routes { Route }
import ../world/scenes { Scene }
import ../world/traffic { Pace }
import ../world/world { Call, Saved }

fn restored(saved: Saved) -> World {
  World.restored(:islands, saved) else panic("it wasn't restored")
}

fn from_the_other_end(call: Call) -> Call {
  var hops = List<Hop>()
  for hop in call.beam.hops {
    hops.insert(0, Hop { from: hop.to, to: hop.from, color: hop.color })
  }

  Call { ..call, beam: Beam { from: call.beam.to, to: call.beam.from, hops } }
}

test "the subject is the same, in whatever order a world was built" (seed: u32) {
  set_time_limit(120s)
  var rng = random.new(seed), world = World(Scene.all[rng.below(3)], seed)
  for city in rng.sample(world.cities, 3) { world.place_converter(city) }
  for _ in 0..12 {
    ends = rng.sample(world.cities, 2)
    world.request(ends[0], ends[1])
  }

  var saved = world.saved()
  rng.shuffle(edit saved.cities)
  rng.shuffle(edit saved.fibers)
  rng.shuffle(edit saved.converters)
  rng.shuffle(edit saved.calls)
  saved.calls =
    saved.calls.map(call => if rng.chance(0.5) { from_the_other_end(call) } else { call })
  expect Subject.of(restored(saved)) == Subject.of(world)
}

test "the subject has all that's built and the lasting beams, but none of the cities' calls" {
  var world = World(:knot)
  world.place_converter(:larkin)
  world.request(:esker, :alder)
  lasting = copy world.network
  world.set_pace(:calm)
  while world.tally.connected == 0 { world.step(0.1) }

  network = Subject.of(world).network()
  expect world.network.beams.size == 9
    and network.beams.size == 8
    and network.converters == [:larkin]
  expect every_pair().all(fiber => network.gaps([fiber]) == lasting.gaps([fiber]))
}

test "a survey has the chosen pace, or Busy if traffic is off" {
  var world = World(:knot)
  (chosen, used) = each((Pace.off, Pace.busy), (:calm, :calm), (:busy, :busy), (:rush, :rush))
  world.set_pace(chosen)
  expect Subject.of(world).demand.pace == used
}

test "retunes, the cities' calls and the Retuning switch make no difference" {
  var world = World(:islands), retunes = 0
  for to in [City.corra, City.farrow, City.ivel, City.corra] { world.request(:kestrel, to) }
  first = Subject.of(world)
  while world.tally.connected < 59 {
    world.step(0.1)
    expect first.is_like(Subject.of(world))
    if first != Subject.of(world) { retunes += 1 }
  }

  world.may_retune = false
  expect retunes > 0 and first.is_like(Subject.of(world))
}

test "a fiber, a converter, a city, the pace, a beam or its route does make a difference" {
  var world = World(:islands)
  for _ in 0..2 { world.request(:kestrel, :larkin) }
  saved = world.saved()
  yours = saved.calls.filter(call => call.is_yours)
  detour = Beam {
    from: :kestrel,
    to: :larkin,
    hops: Route { stops: [:kestrel, :alder, :brae, :corra, :larkin] }.hops(:red),
  }

  for other in [
    Saved { ..saved, fibers: saved.fibers + [Fiber.between(:farrow, :halden)] },
    Saved { ..saved, converters: [:brae] },
    Saved { ..saved, cities: saved.cities + [:marlow] },
    Saved { ..saved, pace: :calm },
    Saved { ..saved, calls: [yours[0]] },
    Saved { ..saved, calls: [yours[0], Call { ..yours[1], beam: detour }] },
  ] {
    expect not Subject.of(world).is_like(Subject.of(restored(other)))
  }

  expect Subject.of(world)
    .is_like(Subject.of(restored(Saved { ..saved, calls: yours, pace: :off })))
}
