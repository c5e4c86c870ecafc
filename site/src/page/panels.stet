// The words and the settings around the map.
import icons { Icon }
import widgets/dialog
import widgets/tabs
import ../world/scenes { Scene, goal_of }
import ../world/traffic { Pace }
import ./game
import ./keys
import ./result { SurveyControls }
import ./sound
import ./viewport

table brief_of(scene: Scene) -> Str {
  :islands   => "The cities call each other day and night. Lay fibers and place converters to get more calls through, and link each new city as it lights up."
  :make_room => "Kestrel wants to call Farrow. Both fibers have a color to spare, but it isn't the same one. Connect them, and watch the other beams step aside."
  :knot      => "Alder wants to call Esker. Every fiber has room, yet no retuning can help. Try it, and then see what one converter can do."
  :bare_map  => "There are twelve cities, a stock of glass and no fibers. Draw a network of your own, and the calls begin."
}

fn go_to(scene: Scene) {
  viewport.show_all()
  game.go_to(scene)
}

action start_over() {
  skip if running

  is_sure = await dialog.confirm(
    "Start this scene over?",
    detail: "All that you've built in it will be cleared.",
    accept: "Clear it",
    decline: "Keep it",
    is_destructive: true,
  )
  if not is_sure { return }
  viewport.show_all()
  game.start_over()
}

pub view Heading() {
  <header>
    <h1>"One Color All the Way"</h1>
    <p>
      "A beam keeps its color from end to end, so a route can be blocked though every fiber on it has room."
    </p>
  </header>
}

pub view Scenes() {
  <tabs.Tabs
    id="scenes"
    aria-label="Scenes"
    items={Scene.all}
    selected={game.world.scene}
    on.select={go_to(value)}
  >
    view label(scene) { {scene.title} }
  </tabs.Tabs>
  <tabs.Panel id="scenes" class="brief">{brief_of(game.world.scene)}</tabs.Panel>
}

pub view Scores() {
  live tally = game.world.tally

  if goal_of(game.world.scene) is none {
    <dl class="tally">
      <div><dt>"Connected"</dt><dd>{@tally.connected.with_commas()}</dd></div>
      <div><dt>"Retuned"</dt><dd>{@tally.retuned.with_commas()}</dd></div>
      <div><dt>"Refused"</dt><dd>{@tally.refused.with_commas()}</dd></div>
    </dl>
  }
}

// In a narrow window, each of the two groups has a line.
pub view Settings() {
  <div class="settings">
    <div>
      <span class="muted wide-only" aria-hidden="true">"Traffic"</span>
      <div class="segmented" role="group" aria-label="Traffic">
        for pace in Pace.all key pace {
          <button aria-pressed={game.world.traffic.pace == pace} on.click={game.set_pace(pace)}>
            {pace.title}
          </button>
        }
      </div>
      <label>
        <input
          type="checkbox"
          role="switch"
          checked={game.world.may_retune}
          on.change={game.set_retuning(checked)}
        />
        "Retuning"
      </label>
    </div>
    <div>
      <SurveyControls/>
      <button
        class="icon ghost"
        aria-label="Start over"
        data-tip="Start over"
        on.click={start_over()}
      >
        <Icon name={icons.rotate_ccw}/>
      </button>
      <button
        class="icon ghost"
        aria-label="Sound"
        aria-pressed={sound.is_on}
        data-tip="Sound"
        on.click={sound.toggle()}
      >
        <Icon name={if sound.is_on { icons.volume_2 } else { icons.volume_x }}/>
      </button>
      <button class="icon ghost" aria-label="Help" data-tip="Help" on.click={keys.open_help()}>
        <Icon name={icons.circle_question_mark}/>
      </button>
    </div>
  </div>
}
