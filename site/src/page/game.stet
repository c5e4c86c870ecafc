// The page's world, and all that the controls can do to it.
import json { Json }
import storage
import widgets/toasts
import ../rules/cities { City }
import ../rules/network { BeamId }
import ../rules/optics { Color, Fiber }
import ../world/scenes { Scene }
import ../world/traffic { Pace }
import ../world/world { CantBuild, Displaced, Saved, World }
import ./sound
import ./surveyor
import ./tools
import ./wording

// `restarts` counts the times that each scene has been started over. By that, a tab tells a new
// game from a copy of its own that has earned less.
data Shelf { worlds: Map<Scene, Saved> = Map(), restarts: Map<Scene, Int> = Map() }
Shelf is Json

fn Shelf.restarts_of(self, scene: Scene) -> Int { @restarts.get(scene) else 0 }

// Each scene as it was when a person last changed it or left it, in any of the browser's tabs.
live shelf = storage.slot("worlds", Shelf {}, on.outside_change: catch_up())

pub var world = world_from(:islands, @shelf.value, 1)

// What the shelf had for this scene when this tab last read it or wrote it.
var shelved: Saved? = copy @shelf.value.worlds.get(:islands)

// How many times this scene had been started over when this tab opened it.
var restarts = @shelf.value.restarts_of(:islands)

// Each scene as this tab last had it, and its count of restarts then.
var visits = Map<Scene, (Saved, Int)>()

// The color for a person's requests, or none for Any. It's no part of a world, so it outlasts a
// scene and isn't saved.
pub var chosen_color: Color? = none

// Each scene that's opened gets new traffic.
var seed = 1

fn world_from(scene: Scene, from: Shelf, new_seed: Int) -> World {
  saved = from.worlds.get(scene) else return World(scene, new_seed)
  World.restored(scene, saved, new_seed) else World(scene, new_seed)
}

// Each tab has its own traffic, so what another has saved may be behind what this one has earned.
fn open(scene: Scene) {
  @visits[@world.scene] = (@world.saved(), @restarts)
  @seed += 1
  @world = world_from(scene, @shelf.value, @seed)
  @shelved = copy @shelf.value.worlds.get(scene)
  @restarts = @shelf.value.restarts_of(scene)
  if @visits.get(scene) is some((earlier, restarts_then)) and restarts_then == @restarts {
    @world.keep_earnings_of(earlier)
  }

  tools.begin_scene()
}

// A tab takes up another's changes to its scene, or its own next save would erase them.
fn catch_up() {
  is_started_over = @shelf.value.restarts_of(@world.scene) != @restarts
  if not is_started_over and @shelf.value.worlds.get(@world.scene) == @shelved { return }
  earlier = copy @world
  open(earlier.scene)
  if is_started_over { surveyor.stop() }

  // A city that lights up in the other tab saves the scene, and mustn't take this tab's card away.
  if @world.cities.size > earlier.cities.size { @world.keep_card_of(earlier) }
}

// The cities' calls aren't saved as they come, or two open tabs would keep undoing each other.
fn save() {
  (scene, saved) = (@world.scene, @world.saved())
  @shelf.change(it => it.worlds[scene] = copy saved)
  @shelved = saved
}

pub fn go_to(scene: Scene) {
  if scene != @world.scene { surveyor.stop() }
  save()
  open(scene)
}

pub fn start_over() {
  scene = @world.scene
  @shelf.change(it => {
    _ = it.worlds.swap_remove(scene)
    it.restarts[scene] = it.restarts_of(scene) + 1
  })

  surveyor.forget(scene)
  open(scene)
}

pub fn step(seconds: F64) {
  for flash in @world.step(seconds) {
    sound.play(flash)
    if flash.cause == :waking {
      toasts.show("{flash.city.title} has lit up, and wants a fiber.")
      save()
    }
  }
}

pub fn inspect(id: BeamId) { @world.inspect(id) }

pub fn dismiss() { @world.dismiss() }

pub fn hide_gaps() { @world.hide_gaps() }

pub fn choose_color(color: Color?) { @chosen_color = color }

// ## Changes, each of which is saved

pub fn set_pace(pace: Pace) {
  @world.set_pace(pace)
  save()
}

pub fn set_retuning(may_retune: Bool) {
  @world.may_retune = may_retune
  save()
}

pub fn request(from: City, to: City) {
  @world.request(from, to, chosen: @chosen_color)
  save()
}

pub fn hang_up(id: BeamId) {
  @world.hang_up(id)
  @world.dismiss()
  save()
}

pub fn take_cure() {
  @world.take_cure(chosen: @chosen_color)
  save()
}

pub fn lay_fiber(a: City, b: City) {
  @world.lay_fiber(a, b, chosen: @chosen_color) catch reason { return explain(reason) }
  save()
}

pub fn toggle_converter(city: City) {
  if @world.network.converters.has(city) { return remove_converter(city) }
  @world.place_converter(city, chosen: @chosen_color) catch reason { return explain(reason) }
  save()
}

pub fn remove_converter(city: City) {
  if not @world.network.converters.has(city) { return }
  announce(@world.remove_converter(city))
  save()
}

pub fn remove_fiber(fiber: Fiber) {
  announce(@world.remove_fiber(fiber))
  save()
}

fn explain(reason: CantBuild) {
  words: Text = match reason {
    :already_laid => "Those cities already have a fiber between them."
    :too_little_glass(needed) =>
      "That takes {needed.with_commas()} km of glass. Calls earn more, or take up another fiber."
    :no_converter_left => "The converters are all in use. Take one back first."
  }

  toasts.show(words, kind: :warning)
}

fn announce(displaced: Displaced) {
  if displaced != Displaced {} { toasts.show(wording.notice(displaced)) }
}
