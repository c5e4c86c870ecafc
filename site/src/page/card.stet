// The card that tells of a person's request or the beam that they picked, or else of a city's
// refusal.
import icons { Icon }
import ../rules/optics { Color }
import ../world/reports { Report }
import ./chart { Chart }
import ./game
import ./wording

// On an upright screen a city's refusal covers the scene's brief, but only for this long.
const recent_seconds = 5.0

pub view Card(report: Report) {
  live is_refused = report.outcome is :refused(_)
  live path: List<Color> = if report.outcome is :connected(_, colors, _) { colors } else { [] }

  <section
    class="report"
    class.refused={@is_refused}
    class.yours={report.is_opened_by_you}
    class.recent={game.world.time < report.made_at + recent_seconds}
    aria-label="Report"
  >
    <header>
      <h2>"{report.from.title} to {report.to.title}"</h2>
      <span class="badge {if @is_refused { "danger" } else { "success" }}">
        if @is_refused { "Refused" } else { "Connected" }
      </span>
      <button class="icon ghost small" aria-label="Close" on.click={game.dismiss()}>
        <Icon name={icons.x}/>
      </button>
    </header>
    if not report.spectrum.gaps.is_empty() { <Chart spectrum={report.spectrum} path={@path}/> }
    if @is_refused and not report.spectrum.gaps.is_empty() {
      <small class="muted wide-only">"Tubes are free. A cross stops a color."</small>
    }
    <p class="verdict">{wording.verdict(report)}</p>
    <div class="row"><Remedies report={report}/></div>
  </section>
}

view Remedies(report: Report) {
  match report.outcome {
    :connected(id, _, _) => {
      <button class="small" on.click={game.hang_up(id)}>"Hang up"</button>
      if game.world.is_yours(id) { <small class="owner">"It's yours until you hang up."</small> }
    }
    :refused(_) => {
      // This comes first, so that it stays put when the offer is withdrawn.
      <button class="small" on.click={game.request(report.from, report.to)}>"Try again"</button>
      if game.world.cure() is some(city) {
        <button class="small primary" on.click={game.take_cure()}>
          "Put a converter in {city.title}"
        </button>
      }
    }
  }
}
