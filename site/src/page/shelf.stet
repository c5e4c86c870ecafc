// Keeps each scene in the browser's storage, which all of its tabs share.
//
// Each tab has its own traffic, so what's on the shelf may be behind what this tab has earned. When
// a tab reads a scene again it keeps its own earnings, unless the scene has been started over.
import json { Json }
import storage
import ../world/scenes { Scene }
import ../world/world { Saved, World }
import ./game

// Each scene as it was when a person last changed it or left it, in any tab. `restarts` counts the
// times that each has been started over. By that, a tab tells a new game from a copy of its own
// that has earned less.
data Shelf { worlds: Map<Scene, Saved> = Map(), restarts: Map<Scene, Int> = Map() }
Shelf is Json

// What the shelf has for one scene. `saved` is none for a new game that hasn't been saved yet.
data Entry { saved: Saved?, restarts: Int }

fn Shelf.restarts_of(self, scene: Scene) -> Int { @restarts.get(scene) else 0 }

fn Shelf.entry(self, scene: Scene) -> Entry {
  Entry { saved: @worlds.get(scene), restarts: @restarts_of(scene) }
}

fn Entry.world(self, scene: Scene, traffic_seed: Int) -> World {
  saved = @saved else return World(scene, traffic_seed)
  World.restored(scene, saved, traffic_seed) else World(scene, traffic_seed)
}

const first_scene = Scene.islands

live stored = storage.slot("worlds", Shelf {}, on.outside_change: game.catch_up())

// The entry that this tab last read or wrote, for each scene that it has been in.
var known = Map.of([first_scene], scene => (scene, @stored.value.entry(scene)))

// Each time that a scene is read, it gets new traffic.
var seed = 1

pub fn first_world() -> World { @known[first_scene].world(first_scene, @seed) }

// The cities' calls aren't saved as they come, or two open tabs would keep undoing each other.
pub fn save(world: World) {
  (scene, saved) = (world.scene, world.saved())
  @stored.change(it => it.worlds[scene] = copy saved)
  @known[scene].saved = saved
}

// A tab saves each scene as it leaves, so what it knows of one has all that it earned there.
pub fn open(scene: Scene) -> World { read_back(scene, earned: copy @known.get(scene)?.saved) }

pub fn start_over(scene: Scene) -> World {
  @stored.change(it => {
    _ = it.worlds.swap_remove(scene)
    it.restarts[scene] = it.restarts_of(scene) + 1
  })

  read_back(scene)
}

// This tab's world with another tab's changes, or none if there haven't been any to its scene.
pub fn caught_up(own: World) -> World? {
  if @stored.value.entry(own.scene) == @known[own.scene] { return none }
  var world = read_back(own.scene, earned: own.saved())

  // A city that lights up in the other tab saves the scene, and mustn't take this tab's card away.
  if world.cities.size > own.cities.size { world.keep_card_of(own) }
  world
}

// Whether a scene that this tab has been in was started over since the tab last read it.
pub fn was_started_over(scene: Scene) -> Bool {
  @known[scene].restarts != @stored.value.restarts_of(scene)
}

// `earned` is this tab's own copy of the scene, if it has one.
fn read_back(scene: Scene, earned: Saved? = none) -> World {
  entry = @stored.value.entry(scene)
  @seed += 1
  var world = entry.world(scene, @seed)
  if earned is some(own) and not was_started_over(scene) { world.keep_earnings_of(own) }
  @known[scene] = entry
  world
}
