// All that's happening on the map. It's plain data, and knows nothing of the page or the GPU.
import ../rules/cities { City }
import ../rules/exchange { Request }
import ../rules/network { BeamId, Network }
import ../rules/optics { Fiber }
import ./lights { Light }
import ./ribbons { Ribbon }
import ./scenes { Scene }
import ./traffic { Traffic }

// Traffic runs for this long before a scene is shown, so that it opens on a busy map.
const warm_up_seconds = 45

// `time` is in seconds since the scene began. There's a light for each beam, and for those that
// have just ended.
pub type World {
  pub readonly scene: Scene,
  pub readonly network: Network,
  pub readonly cities: List<City>,
  pub readonly ribbons: Map<Fiber, Ribbon>,
  pub readonly lights: Map<BeamId, Light> = Map(),
  pub readonly traffic: Traffic,
  pub readonly time: F64 = 0.0,
}

pub fn World.new(scene: Scene, seed: Int = 1) -> World {
  setup = scene.setup()
  var world = World {
    scene,
    network: setup.network,
    cities: setup.cities,
    ribbons: Map.of(setup.network.fibers, fiber => (fiber, Ribbon.of(fiber))),
    traffic: Traffic(:busy, seed),
  }

  for _ in 0..warm_up_seconds * 4 { world.run_traffic(0.25) }
  world.relight()
  world
}

// Gives each beam a light that has been on for a while.
fn World.relight(edit self) {
  @lights.clear()
  for id, beam in @network.beams { @lights[id] = Light { beam, lit_at: -10.0 } }
}

pub fn World.step(edit self, seconds: F64) {
  @time += seconds
  @run_traffic(seconds)
  time = @time
  @lights.retain((_, light) => not light.is_gone(time))
}

fn World.run_traffic(edit self, seconds: F64) {
  for id in @traffic.advance(seconds, @network) { @hang_up(id) }
  if @traffic.next_call(@network) is some(request) { @dial(request) }
}

fn World.dial(edit self, request: Request) {
  accepted = exchange.answer(edit @network, request) else return
  @traffic.begin(accepted.id)
  for change in accepted.retunes {
    if edit @lights.get(change.beam) is some(light) {
      light.beam.hops = change.applied_to(light.beam.hops)
    }
  }

  beam = @network.beams.get(accepted.id) else panic("an accepted request has a beam")
  @lights[accepted.id] = Light { beam, lit_at: @time }
}

pub fn World.hang_up(edit self, id: BeamId) {
  @network.hang_up(id)
  if edit @lights.get(id) is some(light) and light.ended_at is none { light.ended_at = @time }
}
