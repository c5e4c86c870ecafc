// All that's happening on the map. It's plain data, and knows nothing of the page or the GPU.
import ../rules/cities { City }
import ../rules/exchange { Accepted, Request }
import ../rules/network { Beam, BeamId, Network }
import ../rules/optics { Fiber }
import ./flashes { Flash }
import ./lights { Light, slide_seconds }
import ./places { place_of }
import ./ribbons { Ribbon, lane_of }
import ./scenes { Scene }
import ./traffic { Traffic }

// Traffic runs for this long before a scene is shown, so that it opens on a busy map.
const warm_up_seconds = 45

// `time` is in seconds since the scene began. There's a light for each beam, and for those that
// have just ended. Traffic stands still until `held_until`, so that one thing is shown at a time.
pub type World {
  pub readonly scene: Scene,
  pub readonly network: Network,
  pub readonly cities: List<City>,
  pub readonly ribbons: Map<Fiber, Ribbon>,
  pub readonly lights: Map<BeamId, Light> = Map(),
  pub readonly traffic: Traffic,
  pub readonly flashes: List<Flash> = [],
  pub readonly time: F64 = 0.0,
  held_until: F64 = 0.0,
}

pub fn World.new(scene: Scene, seed: Int = 1) -> World {
  setup = scene.setup()
  var world = World {
    scene,
    network: setup.network,
    cities: setup.cities,
    ribbons: Map.of(setup.network.fibers, fiber => (fiber, Ribbon.of(fiber))),
    traffic: Traffic(:busy, seed),
  }

  world.warm_up()
  world
}

// Runs the traffic unseen, and then gives each beam a light that has been on for a while.
fn World.warm_up(edit self) {
  for _ in 0..warm_up_seconds * 4 { @run_traffic(0.25) }
  @lights = Map.of(@network.beams.keys(), id => (id, Light { beam: @beam(id), lit_at: -10.0 }))
  @flashes.clear()
  @held_until = 0.0
}

fn World.beam(self, id: BeamId) -> Beam {
  @network.beams.get(id) else panic("there's no such beam")
}

pub fn World.step(edit self, seconds: F64) {
  @time += seconds
  if @time >= @held_until { @run_traffic(seconds) }
  time = @time
  @lights.retain((_, light) => not light.is_gone(time))
  @flashes.retain(flash => flash.progress(time) < 1)
}

fn World.run_traffic(edit self, seconds: F64) {
  for id in @traffic.advance(seconds, @network) { @hang_up(id) }
  if @traffic.next_call(@network) is some(request) { @dial(request) }
}

fn World.dial(edit self, request: Request) {
  for _, edit light in @lights { light.catch_up(@time) }
  accepted = exchange.answer(edit @network, request) else return
  @traffic.begin(accepted.id)
  @show_accepted(accepted)
}

// The beams that made room slide aside one after another, and then the new one shoots out.
fn World.show_accepted(edit self, accepted: Accepted) {
  var cue = @time
  for change in accepted.retunes {
    edit moved = @lights.get(change.beam) else panic("every beam has a light")
    moved.retune(change, cue)
    cue += slide_seconds
  }

  light = Light { beam: @beam(accepted.id), lit_at: cue }
  (first, last) = (light.beam.hops[0], light.beam.hops[light.beam.hops.size - 1])
  @flashes.push(Flash {
    at: place_of(first.from),
    lane: lane_of(first.color),
    radius: 52,
    due: cue,
  })

  @flashes.push(Flash {
    at: place_of(last.to),
    lane: lane_of(last.color),
    radius: 85,
    due: light.arrival(@ribbons),
  })

  @lights[accepted.id] = light
  @held_until = cue
}

pub fn World.hang_up(edit self, id: BeamId) {
  @network.hang_up(id)
  if edit @lights.get(id) is some(light) and light.ended_at is none { light.ended_at = @time }
}
