// Short ways to run a whole survey in tests.
import ../world/world { World }
import ./calls { call_count }
import ./counts { Counts }
import ./subject { Subject }
import ./survey { Findings, Survey }

pub fn findings_on(subject: Subject) -> Findings {
  var running = Survey(subject)
  running.play(call_count)
  running.findings() else panic("it isn't over")
}

pub fn survey_of(world: World) -> Findings { findings_on(Subject.of(world)) }

pub fn five_of(counts: Counts) -> List<Int> {
  [counts.at_once, counts.by_retuning, counts.mismatched, counts.full, counts.no_route]
}
