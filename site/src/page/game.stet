// The page's world, and all that the controls can do to it.
import ../world/scenes { Scene }
import ../world/traffic { Pace }
import ../world/world { World }

pub var world = World(:islands)

// Each scene that's started gets new traffic.
var seed = 1

pub fn start(scene: Scene) {
  @seed += 1
  @world = World(scene, @seed)
}

pub fn step(seconds: F64) { @world.step(seconds) }

pub fn set_pace(pace: Pace) { @world.set_pace(pace) }

pub fn set_retuning(may_retune: Bool) { @world.may_retune = may_retune }
