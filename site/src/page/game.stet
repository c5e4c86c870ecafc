// The page's world, and all that the controls can do to it.
import widgets/toasts
import ../rules/cities { City }
import ../rules/network { BeamId }
import ../rules/optics { Color, Fiber }
import ../world/scenes { Scene }
import ../world/traffic { Pace }
import ../world/world { CantBuild, Displaced, World }
import ./shelf
import ./sound
import ./surveyor
import ./tools
import ./wording

pub var world = shelf.first_world()

// The color for a person's requests, or none for Any. It's no part of a world, so it outlasts a
// scene and isn't saved.
pub var chosen_color: Color? = none

fn save() { shelf.save(@world) }

fn enter(take next: World) {
  @world = next
  tools.begin_scene()
}

pub fn go_to(scene: Scene) {
  if scene != @world.scene { surveyor.stop() }
  save()
  enter(shelf.open(scene))
}

pub fn start_over() {
  surveyor.forget(@world.scene)
  enter(shelf.start_over(@world.scene))
}

// A tab takes up another's changes to its scene, or its own next save would erase them.
pub fn catch_up() {
  if shelf.was_started_over(@world.scene) { surveyor.stop() }
  enter(shelf.caught_up(@world) else return)
}

pub fn step(seconds: F64) {
  for flash in @world.step(seconds) {
    sound.play(flash)
    if flash.cause == :waking {
      toasts.show("{flash.city.title} has lit up, and wants a fiber.")
      save()
    }
  }
}

pub fn inspect(id: BeamId) { @world.inspect(id) }

pub fn dismiss() { @world.dismiss() }

pub fn hide_gaps() { @world.hide_gaps() }

pub fn choose_color(color: Color?) { @chosen_color = color }

// ## Changes, each of which is saved

pub fn set_pace(pace: Pace) {
  @world.set_pace(pace)
  save()
}

pub fn set_retuning(may_retune: Bool) {
  @world.may_retune = may_retune
  save()
}

pub fn request(from: City, to: City) {
  @world.request(from, to, chosen: @chosen_color)
  save()
}

pub fn hang_up(id: BeamId) {
  @world.hang_up(id)
  @world.dismiss()
  save()
}

pub fn take_cure() {
  @world.take_cure(chosen: @chosen_color)
  save()
}

pub fn lay_fiber(a: City, b: City) {
  @world.lay_fiber(a, b, chosen: @chosen_color) catch reason { return explain(reason) }
  save()
}

pub fn toggle_converter(city: City) {
  if @world.network.converters.has(city) { return remove_converter(city) }
  @world.place_converter(city, chosen: @chosen_color) catch reason { return explain(reason) }
  save()
}

pub fn remove_converter(city: City) {
  if not @world.network.converters.has(city) { return }
  announce(@world.remove_converter(city))
  save()
}

pub fn remove_fiber(fiber: Fiber) {
  announce(@world.remove_fiber(fiber))
  save()
}

fn explain(reason: CantBuild) {
  words: Text = match reason {
    :already_laid => "Those cities already have a fiber between them."
    :too_little_glass(needed) =>
      "That takes {needed.with_commas()} km of glass. Calls earn more, or take up another fiber."
    :no_converter_left => "The converters are all in use. Take one back first."
  }

  toasts.show(words, kind: :warning)
}

fn announce(displaced: Displaced) {
  if displaced != Displaced {} { toasts.show(wording.notice(displaced)) }
}
