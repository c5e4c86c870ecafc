// All that's happening on the map. It's plain data, and knows nothing of the page or the GPU.
import json { Json }
import shading { mix }
import ../rules/cities { City }
import ../rules/exchange { Accepted, Request }
import ../rules/network {
  Beam, BeamId, Network, are_built_alike, converter_supply, has_gained, have_same_route,
  keeps_connections, only_loses_beams,
}
import ../rules/optics { Color, Fiber, Hop }
import ../rules/spectrum { Spectrum }
import ./flashes { Flash }
import ./lights { Light, slide_seconds }
import ./reports { Outcome, Report, Tally }
import ./ribbons { Ribbon, open_swell, resting_swell }
import ./scenes { Scene }
import ./traffic { Owner, Pace, Traffic }

part requests, building, removing, saving

// Traffic runs for this long before a scene is shown, so that it opens on a busy map.
const warm_up_seconds = 45

// `time` is in seconds since the scene began, and `glass` is in kilometers. There's a light for
// each beam, and for those that have just ended. Traffic stands still until `held_until`, so that
// one thing is shown at a time. `report` is what the card was last opened on, and `on_map` is the
// refusal whose gaps the map is showing, which may be another.
pub type World {
  pub readonly scene: Scene,
  pub readonly network: Network,
  pub readonly cities: List<City>,
  pub readonly ribbons: Map<Fiber, Ribbon>,
  pub readonly lights: Map<BeamId, Light> = Map(),
  pub readonly traffic: Traffic,
  pub readonly flashes: List<Flash> = [],
  pub readonly glass: Int,
  pub readonly tally: Tally = Tally {},
  report: Report? = none,
  pub readonly latest: List<Report> = [],
  pub readonly on_map: Report? = none,
  pub readonly focus: F32 = 0,
  pub may_retune: Bool = true,
  pub readonly time: F64 = 0.0,
  held_until: F64 = 0.0,
  resting_until: F64 = 0.0,
}

pub fn World.new(scene: Scene, seed: Int = 1) -> World {
  network = scene.network()
  var world = World {
    scene,
    network,
    cities: scene.cities(),
    ribbons: ribbons_of(network),
    traffic: Traffic(scene.pace, seed),
    glass: scene.glass,
  }

  world.warm_up()
  world
}

fn ribbons_of(network: Network) -> Map<Fiber, Ribbon> {
  Map.of(network.fibers, fiber => (fiber, Ribbon.of(fiber)))
}

// Runs the traffic unseen.
fn World.warm_up(edit self) {
  for _ in 0..warm_up_seconds * 4 { @run_traffic(0.25) }
  @light_up()
  @flashes.clear()
  @dismiss()
  (@tally, @glass) = (Tally {}, @scene.glass)
  (@held_until, @resting_until) = (0.0, 0.0)
}

// Gives each beam a light that has been on for a while.
fn World.light_up(edit self) {
  @lights = Map.of(@network.beams.keys(), id => (id, Light { beam: @beam(id), lit_at: -10.0 }))
}

pub fn World.beam(self, id: BeamId) -> Beam {
  @network.beams.get(id) else panic("there's no such beam")
}

pub fn World.is_yours(self, id: BeamId) -> Bool { @traffic.owner_of(id) == :person }

// Whether every beam that isn't a city's is still there, on the same fibers and with the same
// owner.
spec fn keeps_lasting_beams(before: World, after: World) -> Bool {
  every id, beam in before.network.beams {
    if before.traffic.owner_of(id) != :city {
      after.traffic.owner_of(id) == before.traffic.owner_of(id)
        and after.network.beams.get(id) is some(kept)
        and (kept.from, kept.to) == (beam.from, beam.to)
        and have_same_route(beam.hops, kept.hops)
    }
  }
}

// Whether a card that a person opened is still open on the same thing, unless that was a city's
// beam which has ended.
spec fn keeps_your_card(before: World, after: World) -> Bool {
  if before.report is some(opened) and opened.is_opened_by_you {
    if opened.outcome is :connected(id, _, _) {
      if before.network.beams.has(id) {
        if after.network.beams.has(id) {
          identical(after.report, before.report)
        } else {
          before.traffic.owner_of(id) == :city
        }
      }
    } else {
      identical(after.report, before.report)
    }
  }
}

// Returns the flashes that have just begun.
pub fn World.step(edit self, seconds: F64) -> ignorable List<Flash> {
  // With traffic off, nothing happens to the network or the report unless a person does it.
  claim if old @traffic.pace == :off {
    identical(@network, old @network) and identical(@report, old @report)
  }

  // Nothing that the cities do ends a person's beam or a puzzle's, or takes a person's card away.
  claim keeps_lasting_beams(old self, self)
  claim keeps_your_card(old self, self)

  earlier = @time
  @time += seconds
  if @time >= @held_until { @run_traffic(seconds) }
  @ease(F32(seconds))
  time = @time
  @lights.retain((_, light) => not light.is_gone(time))
  @flashes.retain(flash => flash.progress(time) < 1)
  @flashes.filter(flash => earlier <= flash.due < time)
}

// The ribbons of a refused route open up, and `focus` rises to 1 so that the rest can be dimmed.
fn World.ease(edit self, seconds: F32) {
  (share, opened) = (1 - (seconds * -6).exp(), @refused_fibers())
  @focus = mix(@focus, if @is_showing_gaps() { 1 } else { 0 }, share)
  for fiber, edit ribbon in @ribbons {
    ribbon.shine = max(ribbon.shine - seconds, 0.0)
    ribbon.swell =
      mix(ribbon.swell, if opened.has(fiber) { open_swell } else { resting_swell }, share)
  }
}

pub fn World.is_showing_gaps(self) -> Bool { @on_map is not none }

pub fn World.refused_fibers(self) -> List<Fiber> {
  if @on_map is some(report) { report.spectrum.route.fibers() } else { [] }
}

fn World.run_traffic(edit self, seconds: F64) {
  claim if old @traffic.pace == :off {
    identical(@network, old @network) and identical(@report, old @report)
  }

  claim keeps_lasting_beams(old self, self)
  claim keeps_your_card(old self, self)

  if @traffic.pace != :off { @on_map = none }
  ended = @traffic.advance(seconds, @network)
  for id in ended {
    invariant keeps_lasting_beams(old self, self)
    invariant only_loses_beams(old @network, @network)
    invariant if ended.is_empty() { identical(@network, old @network) }

    @hang_up(id)
  }

  if @traffic.next_call(@network) is some(request) { @put_through(request) }
}

pub fn World.set_pace(edit self, pace: Pace) { @traffic.pace = pace }
