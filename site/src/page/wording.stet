// Says in words what became of a request, of the beams that a removal cut, or of a survey's calls.
import ../rules/optics { Color, Fiber }
import ../rules/spectrum { Obstacle }
import ../survey/comparison { Comparison }
import ../world/reports { Outcome, Report }
import ../world/world { Displaced }

pub fn verdict(report: Report) -> Text {
  match report.outcome {
    :connected(_, colors, retuned) =>
      miss_in(report, colors) + path_of(report, colors) + moves_for(retuned)
    :refused(obstacle) => reason_for(obstacle, report)
  }
}

// A word or two on anything that was out of the ordinary.
pub fn remark(outcome: Outcome) -> Text {
  match outcome {
    :refused(_) => "refused"
    :connected(_, _, retuned) if retuned > 0 => "{retuned} retuned"
    :connected(_, colors, _) => if colors.any(color => color != colors[0]) {
      "converted"
    } else {
      ""
    }
  }
}

pub fn notice(displaced: Displaced) -> Text {
  Displaced { redialed, lost, yours_lost } = displaced
  counts = "{redialed.with_noun("beam", "beams")} found another way, and {lost} did not."
  names = yours_lost.map(((from, to)) => "{from.title} to {to.title}")
  if names.is_empty() { counts } else { "{counts} You lost {names.join(", and ")}." }
}

pub fn change(since: Comparison, may_retune: Bool) -> Text {
  run = if may_retune { "With retuning" } else { "Without retuning" }
  match since {
    :first => "There's no earlier survey to compare it with."
    :other_calls => "The last survey had different calls, so the two can't be compared."
    :about_the_same => "{run}, about the same as last time."
    :fewer(count) => "{run}, {count.with_commas()} fewer refused than last time."
    :more(count) => "{run}, {count.with_commas()} more refused than last time."
  }
}

pub fn name_of(fiber: Fiber) -> Text { "{fiber.first.title}–{fiber.second.title}" }

pub table title_of(choice: Color?) -> Str {
  none          => "Any"
  some(:red)    => "Red"
  some(:orange) => "Orange"
  some(:yellow) => "Yellow"
  some(:green)  => "Green"
  some(:cyan)   => "Cyan"
  some(:blue)   => "Blue"
  some(:violet) => "Violet"
}

// This isn't worth saying if the beam has since been retuned into that very color.
fn miss_in(report: Report, colors: [Color]) -> Text {
  missed = report.missed else return ""
  if colors.all(color => color == missed) {
    ""
  } else {
    "{title_of(missed)} wasn't free on any route. "
  }
}

fn path_of(report: Report, colors: [Color]) -> Text {
  var words = "It's {colors[0].name}"
  for i in 1..colors.size {
    if colors[i] == colors[i - 1] { continue }
    words.add(" as far as {report.spectrum.route.stops[i].title}, then {colors[i].name}")
  }

  if colors.all(color => color == colors[0]) { "{words} all the way." } else { "{words}." }
}

fn moves_for(retuned: Size) -> Text {
  if retuned == 0 {
    ""
  } else {
    " It took {retuned.with_noun("retune", "retunes")} to make room."
  }
}

fn reason_for(obstacle: Obstacle, report: Report) -> Text {
  match obstacle {
    :mismatch(_) => "Every fiber on the way has a gap, but the gaps don't line up."
    :full(fiber) => "All seven colors are taken between {fiber.first.title} and {fiber.second.title}, and there's no room on any way round."
    :no_route => "No fibers lead from {report.from.title} to {report.to.title}."
  }
}
