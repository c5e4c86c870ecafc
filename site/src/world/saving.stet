// What's kept of a world while it isn't on the screen. The animations and the reports aren't.
part of world

// A beam that isn't yours and never ends is a puzzle's. Older saves have no `is_yours`.
pub data Call { beam: Beam, will_end: Bool, is_yours: Bool = false } where beam.from != beam.to

fn Call.owner(self) -> Owner {
  if @is_yours { :person } else if @will_end { :city } else { :puzzle }
}

fn World.call(self, id: BeamId) -> Call {
  Call { beam: @beam(id), will_end: @traffic.owner_of(id) == :city, is_yours: @is_yours(id) }
}

pub data Saved {
  cities: List<City>,
  fibers: List<Fiber>,
  converters: List<City>,
  calls: List<Call>,
  glass: Int,
  tally: Tally,
  pace: Pace,
  may_retune: Bool,
}

Call is Json
pub Saved is Json

pub fn World.saved(self) -> Saved {
  Saved {
    cities: @cities,
    fibers: @network.fibers,
    converters: @network.converters,
    calls: @network.beams.keys().map(id => @call(id)),
    glass: @glass,
    tally: @tally,
    pace: @traffic.pace,
    may_retune: @may_retune,
  }
}

// The network is built again by its own methods, so this is none if what's saved breaks a rule.
pub fn World.restored(scene: Scene, saved: Saved, seed: Int = 1) -> World? {
  if Set.of(saved.cities).size != saved.cities.size { return none }
  var network = Network(), restarted = Traffic(saved.pace, seed)
  for fiber in saved.fibers {
    if not network.lay_fiber(fiber.first, fiber.second) { return none }
  }

  for city in saved.converters {
    if not network.place_converter(city) { return none }
  }

  for call in saved.calls {
    id = try network.add(call.beam)
    restarted.begin(id, call.owner())
  }

  var world = World {
    scene,
    network,
    cities: saved.cities,
    ribbons: ribbons_of(network),
    traffic: restarted,
    glass: saved.glass,
    tally: saved.tally,
    may_retune: saved.may_retune,
  }

  world.light_up()
  world
}

// Keeps whatever more another copy of this scene had earned: its counts, its glass and its cities.
// The two copies ran through the same time, so their earnings aren't added together.
pub fn World.keep_earnings_of(edit self, other: Saved) {
  claim @tally.connected == max(old @tally.connected, other.tally.connected)
  claim @tally.retuned == max(old @tally.retuned, other.tally.retuned)
  claim @tally.refused == max(old @tally.refused, other.tally.refused)

  // Every fiber is paid for, and no glass is lost or made.
  claim @glass + glass_in(@network.fibers)
    == max(old @glass + glass_in(@network.fibers), other.glass + glass_in(other.fibers))
  claim every city: City {
    @cities.has(city) == (old @cities.has(city) or other.cities.has(city))
  }

  claim identical(self, World { ..old self, tally: @tally, glass: @glass, cities: @cities })

  @tally = Tally {
    connected: max(@tally.connected, other.tally.connected),
    retuned: max(@tally.retuned, other.tally.retuned),
    refused: max(@tally.refused, other.tally.refused),
  }

  @glass = max(@glass, other.glass + glass_in(other.fibers) - glass_in(@network.fibers))
  @cities = @cities + other.cities.filter(city => not @cities.has(city))
}

fn glass_in(fibers: [Fiber]) -> Int { fibers.sum(ribbons.glass_for) }

// Opens the card that a person had open in another copy of this scene. Ids aren't saved, so a beam
// is known by its owner and its route, and among twins by its colors.
pub fn World.keep_card_of(edit self, other: World) {
  var card = other.card() else return
  if not card.is_opened_by_you { return }
  if card.outcome is :connected(id, _, retuned) {
    twins = @network.beams.keys().filter(
      it => @is_yours(it) == other.is_yours(id) and @beam(it).route() == other.beam(id).route()
    )
    twin = twins.min_by(it => @beam(it) != other.beam(id)) else return
    (card.spectrum, card.outcome) = @describe(twin, retuned)
  }

  @report = card
}
