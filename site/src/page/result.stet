// The controls for a survey, and the panel that has its result.
import fields
import extra/data_table
import ../survey/calls { call_count }
import ../survey/counts { Counts }
import ../survey/survey { Findings }
import ./surveyor { Result }

pub view SurveyControls() {
  <div class="surveying">
    <button
      class="small"
      aria-label={if surveyor.percent_done is none { "Survey" } else { "Stop the survey" }}
      on.click={surveyor.start_or_stop()}
    >
      if surveyor.percent_done is some(percent) {
        "Stop" <small>"{percent}%"</small>
      } else {
        "Survey"
      }
    </button>
    if surveyor.percent_done is some(percent) {
      <progress aria-label="The survey's progress" max="100" value={percent}></progress>
    }
  </div>
}

pub view ResultPanel(result: Result) {
  <section class="result" aria-label="Survey's result">
    <header><h2>"Survey"</h2></header>
    <Runs findings={result.latest}/>
  </section>
}

data Line { outcome: Text, on: Text, off: Text }
Line is fields.Fields

const columns = [
  data_table.column("outcome", "Retuning", sortable: false),
  data_table.column("on", "With", sortable: false, numeric: true),
  data_table.column("off", "Without", sortable: false, numeric: true),
]

fn lines_of(findings: Findings) -> List<Line> {
  (on, off) = (figures_of(findings.with_retuning), figures_of(findings.without_retuning))
  List.filled_by(on.size, i => Line { outcome: on[i].0, on: on[i].1, off: off[i].1 })
}

fn figures_of(counts: Counts) -> List<(Text, Text)> {
  [
    ("Through at once", counts.at_once.with_commas()),
    ("By retuning", counts.by_retuning.with_commas()),
    ("Refused", share_of(counts.refused())),
    ("Mismatched gaps", counts.mismatched.with_commas()),
    ("Full fiber", counts.full.with_commas()),
    ("No route", counts.no_route.with_commas()),
  ]
}

// This is to the nearest tenth of a percent.
fn share_of(count: Int) -> Text {
  tenths = (count * 1000 + call_count / 2) / call_count
  "{tenths / 10}.{tenths % 10}%"
}

expect [0, 2, 3, 247, 249, 5000].map(share_of) == ["0.0%", "0.0%", "0.1%", "4.9%", "5.0%", "100.0%"]

view Runs(findings: Findings) {
  live runs = data_table.table(lines_of(findings), line => line.outcome, columns)

  <data_table.Table table={@runs} label="What became of the calls" cards={false} class="runs"/>
}
