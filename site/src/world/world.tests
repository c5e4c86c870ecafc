import random { Rng }
import ../rules/model { Model }
import ../rules/optics { Color }

fn run_for(edit world: World, seconds: Int) {
  for _ in 0..seconds * 10 {
    world.step(0.1)
    expect_lights_match(world)
  }
}

// What's drawn as lit is exactly what the network carries.
fn expect_lights_match(world: World) {
  for id, light in world.lights {
    expect world.network.beams.get(id)
      == (if light.ended_at is none { some(light.beam) } else { none })
  }

  expect world.network.beams.all((id, _) => world.lights.has(id))
}

test "the islands open busy, and stay so as calls come and go" {
  var world = World(:islands)
  first_beams = world.network.beams.keys()
  expect first_beams.size > 15

  run_for(edit world, 120)
  expect world.network.beams.size > 15 and not first_beams.any(id => world.lights.has(id))
}

// The fibers and lanes in which light can be seen, leaving out beams that are between lanes.
fn lanes_in_use(world: World) -> List<(Fiber, Int)> {
  world.lights.values()
    .filter(
      light => light.ended_at is none and light.lit_at <= world.time and light.lift(world.time) == 0
    )
    .flat_map(light => light.legs(world.ribbons, world.time))
    .filter_map(leg => (try leg.fiber, leg.first_lane.round().to_int_clamped()))
}

test "no two beams are ever seen resting in one lane, though many are retuned" {
  var world = World(:islands), slides_seen = 0
  for _ in 0..3000 {
    world.step(0.1)
    lanes = lanes_in_use(world)
    expect Set.of(lanes).size == lanes.size
    slides_seen += world.lights.count((_, light) => light.lift(world.time) == 1)
  }

  expect slides_seen > 50
}

test "traffic stands still while a refusal's gaps are shown, and then goes on" {
  var world = World(:islands)
  while not world.is_showing_gaps() { world.step(0.1) }
  (beams, report) = (copy world.network.beams, world.card() else panic("no report"))
  expect world.tally.refused == 1 and not report.is_opened_by_you

  run_for(edit world, 4)
  expect world.is_showing_gaps() and world.network.beams == beams
  expect Spectrum.along(world.network, report.spectrum.route) == report.spectrum

  run_for(edit world, 3)
  expect world.network.beams != beams
}

test "with traffic off, a refusal stays until it's dismissed" {
  var world = World(:make_room)
  world.may_retune = false
  world.request(:kestrel, :farrow)
  run_for(edit world, 60)
  expect world.is_showing_gaps() and world.card()?.spectrum.gaps == [[:red], [:violet]]

  world.dismiss()
  expect not world.is_showing_gaps() and world.card() is none and world.tally == Tally {}
}

test "a person's calls outlast a rush, in which they're retuned like any others" {
  var world = World(:islands), retuned = 0
  for to in [City.corra, City.farrow, City.ivel] { world.request(:kestrel, to) }
  yours = world.network.beams.keys().filter(id => world.is_yours(id))
  expect yours.size == 3

  world.set_pace(:rush)
  for _ in 0..3000 {
    before = yours.map(id => world.beam(id))
    world.step(0.1)
    if yours.map(id => world.beam(id)) != before { retuned += 1 }
  }

  expect retuned > 0
  expect world.network.beams.keys().filter(id => world.is_yours(id)).sorted() == yours.sorted()
}

// ## A person's card

fn colors_of(world: World, id: BeamId) -> List<Color> { world.beam(id).hops.map(hop => hop.color) }

fn beam_on_card(world: World) -> BeamId {
  some(:connected(id, _, _)) = world.card()?.outcome else panic("no beam is on the card")
  id
}

test "a person's card stays through a rush, and follows its beam from color to color" {
  var world = World(:islands), seen = Set<List<Color>>()
  world.request(:kestrel, :larkin)
  id = beam_on_card(world)
  world.set_pace(:rush)
  for _ in 0..3000 {
    world.step(0.1)
    expect world.card()?.outcome is some(:connected(shown, colors, _))
      and (shown, colors) == (id, colors_of(world, id))
    expect world.card()?.spectrum == Spectrum.along(world.network, world.beam(id).route())
    seen.add(colors_of(world, id))
  }

  expect seen.size > 1
  world.hang_up(id)
  expect world.card() is none
}

test "the traffic, the log and the map go on just the same whether a person's card is open or not" {
  var watched = World(:islands), turns = 0
  watched.set_pace(:rush)
  watched.request(:kestrel, each(City.larkin, City.marlow))
  var closed = World { ..watched, report: none }
  for _ in 0..2000 {
    watched.step(0.1)
    closed.step(0.1)
    expect (watched.tally, watched.latest, watched.on_map)
      == (closed.tally, closed.latest, closed.on_map)
    expect watched.card()?.made_at == 0.0
    if watched.on_map?.made_at == watched.time { turns += 1 }
  }

  expect 3 < turns < watched.tally.refused
}

test "a city's beam keeps the card until it ends, and the next refusal then gets the card" {
  var world = World(:islands)
  id = world.network.beams.keys().max() else panic("no beams")
  world.inspect(id)
  while world.network.beams.has(id) {
    expect beam_on_card(world) == id and not world.is_yours(id)
    world.step(0.1)
  }

  refused = world.tally.refused
  expect refused > 0
  while world.tally.refused == refused {
    expect world.card() is none
    world.step(0.1)
  }

  expect world.card() == world.latest[0] and not world.latest[0].is_opened_by_you
}

test "building while a city's refusal is on the map doesn't repeat a person's request" {
  var world = World(:islands)
  world.request(:kestrel, each(City.larkin, City.marlow))
  while world.on_map?.is_opened_by_you != false { world.step(0.1) }
  latest = copy world.latest
  world.place_converter(:brae)
  expect world.latest == latest and world.card()?.made_at == 0.0
}

// ## A chosen color

test "the cities make the same calls whichever color a person's request is made in" {
  var usual = World(:islands), world = World(:islands)
  usual.request(:kestrel, :larkin)
  world.request(:kestrel, :larkin, chosen: each(Color.all))
  usual.hang_up(beam_on_card(usual))
  world.hang_up(beam_on_card(world))
  for _ in 0..600 {
    usual.step(0.1)
    world.step(0.1)
  }

  expect world.tally.connected > 20 and world.saved() == usual.saved()
}

test "a report names the chosen color only if the beam was lit in others" {
  var world = World(:knot)
  world.request(:alder, :kestrel, chosen: :cyan)
  expect colors_of(world, beam_on_card(world)) == [:cyan] and world.card()?.missed is none
  world.request(:alder, :kestrel, chosen: :cyan)
  expect colors_of(world, beam_on_card(world)) != [:cyan] and world.card()?.missed == :cyan

  world.request(:alder, :esker, chosen: :blue)
  expect world.cure() == :larkin and world.card()?.missed is none
  world.take_cure(chosen: :blue)
  expect world.is_yours(beam_on_card(world)) and world.card()?.missed == :blue
}

test "a beam in a chosen color is retuned like any other" {
  var world = World(:bare_map)
  for (a, b) in [(City.alder, City.brae), (:brae, :corra)] { world.lay_fiber(a, b) }
  for color in Color.all[..4] { world.request(:alder, :brae, chosen: color) }
  for color in Color.all[4..] { world.request(:brae, :corra, chosen: color) }
  world.request(:alder, :corra, chosen: :green)
  expect colors_of(world, 7) == [:green, :green] and colors_of(world, 3) == [:cyan]

  world.inspect(3)
  expect world.card()?.missed is none
}

// ## Building

test "a fiber costs its length in glass, which comes back when it's taken up" {
  var world = World(:islands)
  world.lay_fiber(:farrow, :halden)
  expect world.glass == 700 - 320
  expect world.lay_fiber(:halden, :farrow) fails CantBuild.already_laid
  expect world.lay_fiber(:alder, :esker) fails CantBuild.too_little_glass(1061)

  expect world.remove_fiber(Fiber.between(:farrow, :halden)) == Displaced {}
  expect world.glass == 700
}

test "a refused request is tried again as soon as something is built" {
  var world = World(:knot)
  world.request(:alder, :esker)
  world.place_converter(:kestrel)
  expect world.is_showing_gaps()

  world.place_converter(:larkin)
  expect not world.is_showing_gaps() and world.card()?.outcome is some(:connected(_, _, 0))

  world.place_converter(:farrow)
  expect world.place_converter(:corra) fails CantBuild.no_converter_left
  expect world.network.beams.size == 8
  expect world.remove_converter(:farrow) == Displaced {}
  expect world.remove_converter(:larkin) == Displaced { lost: 1, yours_lost: [(:alder, :esker)] }
}

test "a converter is no longer offered once other calls have filled the gaps" {
  var world = World(:knot)
  world.request(:alder, :esker)
  expect world.cure() == :larkin

  for _ in 0..3 { world.put_through(Request { from: :alder, to: :kestrel }) }
  expect world.card()?.to == :esker and world.cure() is none
}

test "beams on a fiber that's taken up are redialed, or lost if there's no other way" {
  var world = World(:bare_map)
  for (a, b) in [(City.alder, City.brae), (:brae, :kestrel), (:kestrel, :alder)] {
    world.lay_fiber(a, b)
  }

  world.request(:alder, :brae)
  expect world.remove_fiber(Fiber.between(:alder, :brae)) == Displaced { redialed: 1 }
  expect world.network.beams.values().map(beam => beam.route().stops) == [[:alder, :kestrel, :brae]]
  expect world.remove_fiber(Fiber.between(:alder, :kestrel))
    == Displaced { lost: 1, yours_lost: [(:alder, :brae)] }
  expect world.lights.is_empty() and world.on_map?.outcome == :refused(:no_route)
}

// Make room, with a second way from Alder to Larkin.
fn room_with_a_bypass() -> World {
  var world = World(:make_room)
  _ = world.remove_fiber(Fiber.between(:alder, :brae))
  _ = world.remove_fiber(Fiber.between(:esker, :gannet))
  expect world.glass == 632
  world.lay_fiber(:alder, :larkin)
  world
}

test "a puzzle's beams still stay after they've found another way" {
  var world = room_with_a_bypass()
  before = world.network.beams.keys()
  expect world.remove_fiber(Fiber.between(:kestrel, :larkin)) == Displaced { redialed: 3 }
  redialed = world.network.beams.keys().filter(id => not before.has(id))
  expect redialed.map(id => (world.beam(id).from, world.beam(id).to))
    == [(:alder, :farrow), (:alder, :esker), (:alder, :esker)]

  world.set_pace(:calm)
  run_for(edit world, 120)
  expect redialed.all(id => world.network.beams.has(id) and not world.is_yours(id))
}

test "a person's beam is redialed before older ones that would take the last of the room" {
  var world = room_with_a_bypass()
  for _ in 0..5 { world.request(:alder, :larkin) }
  world.request(:kestrel, :larkin)
  expect world.remove_fiber(Fiber.between(:kestrel, :larkin)) == Displaced { redialed: 2, lost: 2 }
  yours = world.network.beams.keys().filter(id => world.is_yours(id)).sorted()
  expect yours.size == 6 and world.beam(yours[5]).route().stops == [:kestrel, :alder, :larkin]
  expect world.card() is none and world.on_map is none
}

test "a person's beam that was lost waits on the map like any refused request of theirs" {
  var world = World(:knot)
  world.place_converter(:larkin)
  world.request(:alder, :esker)
  _ = world.remove_converter(:larkin)
  world.set_pace(:rush)
  run_for(edit world, 11)
  expect world.on_map?.to == :esker and world.on_map == world.card() and world.tally == Tally {}

  world.place_converter(:larkin)
  expect world.is_yours(beam_on_card(world))
}

test "calls earn glass, and the sixtieth wakes a city" {
  var world = World(:islands)
  while world.tally.connected < 59 { world.step(0.1) }
  expect world.cities.size == 12

  while world.tally.connected < 60 { world.step(0.1) }
  expect world.cities[12..] == [:marlow] and world.glass == 700 + 240
}

// ## Generated games

// Anything that the controls can do, and the passing of time. In a long game, a move is drawn in
// proportion to its `weight`.
table Move         | weight: Size {
  lay_fiber        | 2
  remove_fiber     | 1
  toggle_fiber     | 1
  toggle_converter | 2
  request          | 7
  request_a_color  | 6
  inspect          | 1
  hang_up          | 1
  take_cure        | 1
  dismiss          | 1
  set_pace         | 1
  set_retuning     | 1
  reload           | 1
  step             | 15
  pause            | 1
}

const weighted_moves: List<Move> = Move.all.flat_map(it => List.filled(it.weight, it))

// A move that needs cities draws them from `among`.
fn make(edit world: World, move: Move, among: [City], edit rng: Rng) {
  [a, b] = rng.sample(among, 2) else panic("there are too few cities")
  (fiber, beam) = (copy rng.choice(world.network.fibers), rng.choice(world.network.beams.keys()))
  match move {
    :toggle_fiber if world.network.fibers.has(Fiber.between(a, b)) =>
      _ = world.remove_fiber(Fiber.between(a, b))
    :lay_fiber | :toggle_fiber => world.lay_fiber(a, b) catch CantBuild(_) {}
    :remove_fiber => if fiber is some(doomed) { _ = world.remove_fiber(doomed) }
    :toggle_converter => if world.network.converters.has(a) {
      _ = world.remove_converter(a)
    } else if world.network.converters.size < 3 {
      world.place_converter(a)
    }
    :request => world.request(a, b)
    :request_a_color => world.request(a, b, chosen: Color.all[rng.below(7)])
    :inspect => if beam is some(id) { world.inspect(id) }
    // Now and then, it's a beam that has ended or was never lit.
    :hang_up =>
      world.hang_up(if beam is some(id) and rng.chance(0.9) { id } else { rng.below(256) })
    :take_cure => world.take_cure()
    :dismiss => world.dismiss()
    :set_pace => world.set_pace(Pace.all[rng.below(4)])
    :set_retuning => world.may_retune = rng.below(4) > 0
    :reload => world = World.restored(world.scene, world.saved()) else panic("it wasn't restored")
    :step => world.step(rng.float() * 0.25)
    :pause => for _ in 0..rng.below(16) { world.step(0.25) }
  }
}

fn make_any_move(edit world: World, edit rng: Rng) {
  make(edit world, weighted_moves[rng.below(weighted_moves.size)], copy world.cities, edit rng)
}

// A short game has few kinds of move and few cities, so that its moves often meet.
type BasicMove = Move where it is :request | :toggle_fiber | :toggle_converter | :hang_up | :pause

const few_cities: List<City> = [:alder, :kestrel, :larkin, :corra, :esker]

test "whatever a person does amid the traffic, the picture matches the network" (
  moves: List<BasicMove>,
  seed: u32,
) {
  set_time_limit(120s)
  var rng = random.new(seed), world = World(:knot)
  world.set_pace(:rush)
  world.glass = 1500
  laid = world.network.fibers.sum(ribbons.glass_for)
  for move in moves {
    make(edit world, move, few_cities, edit rng)
    expect_lights_match(world)
    expect world.lights.all(
      (_, light) => light.beam.hops.all(hop => world.ribbons.has(hop.fiber()))
    )
    expect world.ribbons.size == world.network.fibers.size
    expect Set.of(lanes_in_use(world)).size == lanes_in_use(world).size
    expect world.glass + world.network.fibers.sum(ribbons.glass_for)
      == 1500 + laid + 4 * world.tally.connected
    if world.on_map is some(report) {
      expect report.spectrum == Spectrum.along(world.network, report.spectrum.route)
    }
  }
}

test "whatever a person does amid the traffic, the world reads back as it was saved" (
  moves: List<BasicMove>,
  seed: u32,
) {
  set_time_limit(120s)
  var rng = random.new(seed), world = World(:knot)
  world.set_pace(:rush)
  (world.glass, world.may_retune) = (1500, moves.size % 2 == 0)
  for move in moves { make(edit world, move, few_cities, edit rng) }

  saved = json.decode<Saved>(json.encode(world.saved()))
  later = World.restored(:knot, saved) else panic("it wasn't restored")
  expect later.network.fibers == world.network.fibers
    and later.network.converters == world.network.converters
    and later.network.beams.values() == world.network.beams.values()
  expect (later.glass, later.tally, later.may_retune, later.traffic.pace)
    == (world.glass, world.tally, world.may_retune, :rush)
  expect terms_of(later) == terms_of(world)
  expect later.cities == world.cities and later.ribbons.size == world.ribbons.size
  expect_lights_match(later)
}

test "a restored world has its new cities, and only the cities' calls end" {
  var world = World(:knot)
  world.put_through(Request { from: :alder, to: :kestrel })
  world.request(:alder, :kestrel)
  world.cities.push(:petrel)
  world.set_pace(:calm)
  var later = World.restored(:knot, world.saved()) else panic("it wasn't restored")
  expect later.network.beams.size == 9
  run_for(edit later, 120)
  expect later.cities.has(:petrel) and not later.network.beams.has(7)
  expect every id in 0..7 { later.network.beams.has(id) }
  expect later.network.beams.keys().filter(id => later.is_yours(id)) == [8]
}

test "a person's card can be carried over to a restored world, if its beam is there too" {
  var world = World(:knot)
  world.hang_up(0)
  for _ in 0..3 { world.request(:alder, :kestrel) }
  world.inspect(each(world.network.beams.keys()))
  var later = World.restored(:knot, world.saved()) else panic("it wasn't restored")
  later.keep_card_of(world)
  expect later.beam(beam_on_card(later)) == world.beam(beam_on_card(world))

  var bare = World(:bare_map)
  bare.keep_card_of(world)
  expect bare.card() is none
}

test "a copy that's behind keeps its own fibers, and takes the other's counts, glass and cities" {
  var ahead = World(:islands), behind = World(:islands)
  while ahead.tally.connected < 60 { ahead.step(0.1) }
  ahead.lay_fiber(:brae, :kestrel)
  behind.lay_fiber(:farrow, :halden)
  behind.tally.refused = 99
  behind.keep_earnings_of(ahead.saved())
  expect behind.tally == Tally { ..ahead.tally, refused: 99 } and behind.cities == ahead.cities
  expect behind.glass == 700 + 240 - 320
}

test "a saved world that breaks a rule isn't restored" {
  saved = World(:knot).saved()
  for broken in [
    Saved { ..saved, calls: saved.calls + [saved.calls[0]] },
    Saved { ..saved, fibers: saved.fibers[1..] },
    Saved { ..saved, fibers: saved.fibers + [saved.fibers[0]] },
    Saved { ..saved, cities: saved.cities + [:alder] },
    Saved { ..saved, converters: City.all[..4] },
  ] {
    expect World.restored(:knot, broken) is none
  }
}

test "through a long game in any scene, every light and every refusal can be drawn" (seed: u32) {
  set_time_limit(120s)
  var rng = random.new(seed), world = World(Scene.all[rng.below(4)], seed)
  world.glass = 9000
  for _ in 0..420 {
    make_any_move(edit world, edit rng)
    expect_lights_match(world)
    expect world.lights.all((_, light) => light.arrival(world.ribbons) > light.lit_at)
    expect world.refused_fibers().all(fiber => world.ribbons.has(fiber))
    if world.on_map is some(report) {
      expect report.spectrum == Spectrum.along(world.network, report.spectrum.route)
    }
  }
}

// Each beam's two cities, and its owner, which decides whether it ends by itself.
fn terms_of(world: World) -> List<(City, City, Owner)> {
  world.network.beams.map((id, beam) => (beam.from, beam.to, world.traffic.owner_of(id)))
}

// Each way in which one fiber or converter could be removed, and what would come of it.
fn removals_from(world: World) -> List<(World, Displaced)> {
  var found = List<(World, Displaced)>()
  for fiber in world.network.fibers {
    var after = copy world
    displaced = after.remove_fiber(fiber)
    found.push((after, displaced))
  }

  for city in world.network.converters {
    var after = copy world
    displaced = after.remove_converter(city)
    found.push((after, displaced))
  }

  found
}

// Each of a person's beams that's missing is named and has no way left, and one's refusal is shown.
fn expect_losses_shown(world: World, displaced: Displaced, missing: [(City, City, Owner)]) {
  yours = missing.filter(it => it.2 == :person).map(it => (it.0, it.1))
  expect yours.size == displaced.yours_lost.size
  for ends in yours {
    expect displaced.yours_lost.count(it => it == ends) == yours.count(it => it == ends)
    expect not Model.of(world.network).reached_from(ends.0).has(ends.1)
    var retried = copy world
    retried.request(ends.0, ends.1)
    expect retried.card()?.outcome is some(:refused(_))
  }

  expect world.on_map == world.card() and (world.card() is none) == yours.is_empty()
  if world.card() is some(card) {
    refusal = spectrum.explain(world.network, card.from, card.to)
    expect card.is_opened_by_you and yours.has((card.from, card.to))
    expect (card.spectrum, card.outcome) == (refusal.spectrum, :refused(refusal.obstacle))
  }
}

fn expect_fair_removals(world: World) {
  for (after, displaced) in removals_from(world) {
    var missing = terms_of(world)
    for terms in terms_of(after) {
      _ = missing.remove(missing.find(terms) else panic("no beam had these terms before"))
    }

    expect missing.size == displaced.lost
    expect_losses_shown(after, displaced, missing)
  }
}

test "at any point in a game, a removal changes no owner, and shows what a person has lost" (
  seed: u32,
) {
  set_time_limit(120s)
  var rng = random.new(seed), world = World(Scene.all[rng.below(4)], seed)
  world.glass = 9000
  for _ in 0..rng.below(210) { make_any_move(edit world, edit rng) }
  expect_fair_removals(world)
}

test "a person's beam isn't lost if the redials after it have retuned it a way through" {
  // A search found this game, as about one in a thousand that are this crowded has such a removal.
  var rng = random.new(1382), world = World(:islands, 1382)
  world.glass = 9000
  for _ in 0..rng.below(4) {
    ends = rng.sample(world.cities, 2)
    world.lay_fiber(ends[0], ends[1]) catch CantBuild(_) {}
  }

  for _ in 0..20 {
    ends = rng.sample(world.cities, 2)
    world.request(ends[0], ends[1])
  }

  expect_fair_removals(world)
}

test "each flash is announced once, when it's due" {
  var world = World(:make_room), heard = List<Flash>()
  world.request(:kestrel, :farrow)
  for _ in 0..20 { heard.append(world.step(0.1)) }
  expect heard.is_empty()

  for _ in 0..40 { heard.append(world.step(0.1)) }
  expect heard.map(flash => (flash.cause, flash.city))
    == [(:departure, :kestrel), (:arrival, :farrow)]
}

test "in a rush every refusal gets a report, but traffic moves for most of the time" {
  var world = World(:islands), steps_held = 0
  world.set_pace(:rush)
  for _ in 0..1000 {
    refused = world.tally.refused
    world.step(0.1)
    if world.tally.refused > refused { expect world.card()?.made_at == world.time }
    if world.is_showing_gaps() { steps_held += 1 }
  }

  expect world.tally.refused > 10 and 150 < steps_held < 370
}
