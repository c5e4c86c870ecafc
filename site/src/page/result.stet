// The controls for a survey, and the panel that has its result.
import fields
import icons { Icon }
import extra/data_table
import ../survey/calls { call_count }
import ../survey/comparison
import ../survey/counts { Counts }
import ../survey/survey { Findings }
import ./game
import ./surveyor { Result }
import ./wording

pub view SurveyControls() {
  <div class="surveying">
    <button
      class="small"
      aria-label={if surveyor.percent_done is none { "Survey" } else { "Stop the survey" }}
      on.click={surveyor.start_or_stop()}
    >
      if surveyor.percent_done is some(percent) {
        "Stop" <small>"{percent}%"</small>
      } else {
        "Survey"
      }
    </button>
    if surveyor.percent_done is some(percent) {
      <progress aria-label="The survey's progress" max="100" value={percent}></progress>
    }
  </div>

  // This keeps its place even with no result, so that the others don't shift when one comes.
  <button
    id="open-result"
    class="icon ghost"
    aria-label="Survey's result"
    aria-pressed={surveyor.result?.is_open == true}
    data-tip="Survey's result"
    disabled={surveyor.result is none}
    on.click={surveyor.open_or_close()}
  >
    <Icon name={icons.clipboard_list}/>
  </button>
}

pub view ResultPanel(result: Result) {
  live may_retune = game.world.may_retune
  live counted = result.latest.counts(@may_retune)
  live since = comparison.compare(result.latest, result.previous, @may_retune)

  fn close() {
    surveyor.set_open(false)
    Window.focus("open-result")
  }

  <section class="result" class.without={not @may_retune} aria-labelledby="result-title">
    <header>
      <h2 id="result-title">"Latest survey"</h2>
      if surveyor.is_out_of_date {
        <span class="badge warning">"Out of date"</span>
      } else if game.world.is_showing_gaps() and game.world.traffic.pace == :off {
        // With traffic off a refusal stays on the map, and on a phone a city's has no card to
        // close.
        <button class="small" on.click={game.hide_gaps()}>"Show marks"</button>
      }
      <button class="icon ghost small" aria-label="Close the result" on.click={close()}>
        <Icon name={icons.x}/>
      </button>
    </header>
    <p class="change" class.success={@since is :fewer(_)} class.danger={@since is :more(_)}>
      {wording.change(@since, @may_retune)}
    </p>
    <Runs findings={result.latest}/>
    <div class="rankings">
      <Ranking
        kind="fibers"
        title="Worst fibers"
        entries={@counted.worst_fibers().map(it => (wording.name_of(it.0), it.1))}
      />
      <Ranking
        kind="cities"
        title="Best for a converter"
        entries={@counted.best_cities().map(it => (Text(it.0.title), it.1))}
      />
    </div>
  </section>
}

view Ranking(kind: Literal, title: Str, entries: [(Text, Int)]) {
  <div class={kind}>
    <h3>{title}</h3>
    if entries.is_empty() {
      <p class="muted">"None"</p>
    } else {
      <ol>
        for i, entry in entries key i {
          <li>"{entry.0} " <b>{entry.1.with_commas()}</b></li>
        }
      </ol>
    }
  </div>
}

data Line { outcome: Text, on: Text, off: Text }
Line is fields.Fields

const columns = [
  data_table.column("outcome", "Retuning", sortable: false),
  data_table.column("on", "With", sortable: false, numeric: true),
  data_table.column("off", "Without", sortable: false, numeric: true),
]

fn lines_of(findings: Findings) -> List<Line> {
  (on, off) = (figures_of(findings.with_retuning), figures_of(findings.without_retuning))
  List.filled_by(on.size, i => Line { outcome: on[i].0, on: on[i].1, off: off[i].1 })
}

fn figures_of(counts: Counts) -> List<(Text, Text)> {
  [
    ("Through at once", counts.at_once.with_commas()),
    ("Through by retuning", counts.by_retuning.with_commas()),
    ("Refused", share_of(counts.refused())),
    ("Mismatched gaps", counts.mismatched.with_commas()),
    ("Full fiber", counts.full.with_commas()),
    ("No route", counts.no_route.with_commas()),
  ]
}

// This is to the nearest tenth of a percent.
fn share_of(count: Int) -> Text {
  tenths = (count * 1000 + call_count / 2) / call_count
  "{tenths / 10}.{tenths % 10}%"
}

expect [0, 2, 3, 247, 249, 5000].map(share_of) == ["0.0%", "0.0%", "0.1%", "4.9%", "5.0%", "100.0%"]

view Runs(findings: Findings) {
  live runs = data_table.table(lines_of(findings), line => line.outcome, columns)

  <data_table.Table table={@runs} label="What became of the calls" cards={false} class="runs"/>
}
