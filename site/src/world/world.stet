// All that's happening on the map. It's plain data, and knows nothing of the page or the GPU.
import ../rules/cities { City }
import ../rules/network { Network }
import ../rules/optics { Fiber }
import ./ribbons { Ribbon }
import ./scenes { Scene }

// `time` is in seconds since the scene began.
pub type World {
  pub readonly scene: Scene,
  pub readonly network: Network,
  pub readonly cities: List<City>,
  pub readonly ribbons: Map<Fiber, Ribbon>,
  pub readonly time: F64 = 0.0,
}

pub fn World.new(scene: Scene) -> World {
  setup = scene.setup()
  ribbons = Map.of(setup.network.fibers, fiber => (fiber, Ribbon.of(fiber)))
  World { scene, network: setup.network, cities: setup.cities, ribbons }
}

pub fn World.step(edit self, seconds: F64) { @time += seconds }
