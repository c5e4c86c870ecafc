// The page's world, and all that the controls can do to it.
import widgets/toasts
import ../rules/cities { City }
import ../rules/network { BeamId }
import ../rules/optics { Fiber }
import ../world/scenes { Scene }
import ../world/traffic { Pace }
import ../world/world { CantBuild, Displaced, World }
import ./sound

pub var world = World(:islands)

// Each scene that's started gets new traffic.
var seed = 1

pub fn start(scene: Scene) {
  @seed += 1
  @world = World(scene, @seed)
}

pub fn step(seconds: F64) {
  for flash in @world.step(seconds) {
    sound.play(flash)
    if flash.cause == :waking {
      toasts.show("{flash.city.title} has lit up, and wants a fiber.")
    }
  }
}

pub fn set_pace(pace: Pace) { @world.set_pace(pace) }

pub fn set_retuning(may_retune: Bool) { @world.may_retune = may_retune }

pub fn request(from: City, to: City) { @world.request(from, to) }

pub fn inspect(id: BeamId) { @world.inspect(id) }

pub fn dismiss() { @world.dismiss() }

pub fn hang_up(id: BeamId) {
  @world.hang_up(id)
  @world.dismiss()
}

pub fn take_cure() { @world.take_cure() }

pub fn lay_fiber(a: City, b: City) {
  @world.lay_fiber(a, b) catch reason { explain(reason) }
}

pub fn toggle_converter(city: City) {
  if @world.network.converters.has(city) { return remove_converter(city) }
  @world.place_converter(city) catch reason { explain(reason) }
}

pub fn remove_converter(city: City) {
  if @world.network.converters.has(city) { announce(@world.remove_converter(city)) }
}

pub fn remove_fiber(fiber: Fiber) { announce(@world.remove_fiber(fiber)) }

fn explain(reason: CantBuild) {
  words: Text = match reason {
    :already_laid => "Those cities already have a fiber between them."
    :too_little_glass(needed) =>
      "That takes {needed.with_commas()} km of glass. Calls earn more, or take up another fiber."
    :no_converter_left => "The converters are all in use. Take one back first."
  }

  toasts.show(words, kind: :warning)
}

fn announce(displaced: Displaced) {
  Displaced { redialed, lost } = displaced
  if redialed + lost == 0 { return }
  toasts.show("{redialed.with_noun("beam", "beams")} found another way, and {lost} did not.")
}
