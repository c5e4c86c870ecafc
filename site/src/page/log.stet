// The last few requests, newest first.
import ../world/reports { Report }
import ./chart { ink_of }
import ./game
import ./wording

pub view Log() {
  <ol class="log wide-only" aria-label="Latest calls">
    for i, report in game.world.latest key i {
      <Entry report={report}/>
    }
  </ol>
}

view Entry(report: Report) {
  <li class.refused={report.outcome is :refused(_)}>
    <span class="swatch">
      if report.outcome is :connected(_, colors, _) {
        for i, color in colors key i {
          <i style.background-color={ink_of(color)}></i>
        }
      }
    </span>
    <span>"{report.from.title} to {report.to.title}"</span>
    <small>{wording.remark(report.outcome)}</small>
  </li>
}
