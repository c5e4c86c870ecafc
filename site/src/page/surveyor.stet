// Runs surveys out of sight, and keeps each scene's result. It only ever reads the world.
import json { Json }
import storage
import worker
import widgets/toasts
import ../survey/calls { call_count }
import ../survey/subject { Subject }
import ../survey/survey { Findings, Survey }
import ../world/scenes { Scene }
import ./game

// The progress is shown after each batch of calls.
const batch_size = 50

pub data Result { latest: Findings, previous: Findings?, is_open: Bool = true }

data Results { by_scene: Map<Scene, Result> = Map() }
Results is Json

// These are kept apart from the worlds, since saving one of those starts it afresh in other tabs.
live results = storage.slot("surveys", Results {})

pub live result: Result? = @results.value.by_scene.get(game.world.scene)

pub live is_out_of_date =
  @result is some(shown) and not shown.latest.subject.is_like(Subject.of(game.world))

var played = 0

// This is none unless a survey is running.
pub live percent_done: Int? = if run.running { @played * 100 / call_count } else { none }

action run() {
  skip if running

  (scene, asked) = (game.world.scene, Subject.of(game.world))
  @played = 0
  var kept = await worker.keep(() => Survey(asked)) else return toasts.show(
    "The survey couldn't be started. Try again when you're online.",
    kind: :error,
  )

  loop {
    (count, findings) = await kept.run((edit it) => {
      it.play(batch_size)
      (it.played, it.findings())
    })

    @played = count
    if findings is some(latest) { return file(scene, latest) }
  }
}

fn file(scene: Scene, latest: Findings) {
  @results.change(it => {
    previous = copy it.by_scene.get(scene)?.latest
    it.by_scene[scene] = Result { latest: copy latest, previous }
  })
}

pub fn start_or_stop() {
  if run.running { stop() } else { run() }
}

pub fn stop() { run.stop() }

pub fn set_open(is_open: Bool) {
  if @result is none { return }
  scene = game.world.scene
  @results.change(it => if edit it.by_scene.get(scene) is some(found) { found.is_open = is_open })
}

pub fn open_or_close() { set_open(@result?.is_open == false) }

pub fn forget(scene: Scene) {
  stop()
  @results.change(it => _ = it.by_scene.swap_remove(scene))
}
