import random
import ../rules/cities { City }
import ../rules/helpers { hops_through }
import ../rules/network { Beam }
import ../rules/optics { Color, Fiber }
import ../world/traffic { Pace }
import ../world/world { World }
import ./calls { Demand }
import ./whole { findings_on, five_of, survey_of }

test "the Islands refuse about one call in twenty with retuning, and one in eleven without" {
  set_time_limit(120s)
  Findings { with_retuning, without_retuning, .. } = survey_of(World(:islands))
  for counts in [with_retuning, without_retuning] {
    expect five_of(counts).sum() == 5000 and counts.no_route == 0
    expect counts.by_fiber.values().sum() == counts.full
  }

  expect 175 <= with_retuning.refused() <= 350 and 375 <= without_retuning.refused() <= 575
  expect without_retuning.by_retuning == 0
}

test "there are no findings until the last call, and the size of a batch makes no difference" {
  set_time_limit(120s)
  var survey = Survey(Subject.of(World(:knot)))
  for count in [0, 1, 37, 4961] {
    survey.play(count)
    expect survey.findings() is none
  }

  survey.play(50)
  expect survey.played == 5000 and survey.findings() == survey_of(World(:knot))
}

// ## Against a slow model

// Cities in a row, with no converters, and one more that no fiber reaches.
const row: List<City> = [:alder, :brae, :corra, :dunlin, :esker]

// A color that's taken between two positions in the row. A lasting beam has no end.
data Held { low: Int, high: Int, color: Color, end: F64? }

fn is_dark(held: [Held], a: Int, b: Int, color: Color) -> Bool {
  not held.any(it => it.color == color and it.low < max(a, b) and min(a, b) < it.high)
}

fn has_gap(held: [Held], a: Int, b: Int) -> Bool { Color.all.any(it => is_dark(held, a, b, it)) }

// The five counts and the marks, without retuning. A call takes the first dark color from its
// favorite on, and a refusal names the first fiber or city that it can, going from the caller.
fn model_of(lasting: [Held], calls: [Call]) -> (List<Int>, Map<Fiber, Int>, Map<City, Int>) {
  var held: List<Held> = lasting, five = List.filled(5, 0)
  var fibers = Map<Fiber, Int>(), cities = Map<City, Int>()
  for call in calls {
    held.retain(it => it.end is none or (it.end else 0.0) > call.starts_at)
    (some(a), some(b)) = (row.find(call.request.from), row.find(call.request.to)) else {
      five[4] += 1
      continue
    }

    step = if a < b { 1 } else { -1 }
    way = List.filled_by((b - a).abs(), i => a + i * step)
    wanted = List.filled_by(7, i => Color.all[(Int(call.request.favorite) + i) % 7])
    if wanted.first_where(it => is_dark(held, a, b, it)) is some(color) {
      five[0] += 1
      held.push(Held { low: min(a, b), high: max(a, b), color, end: call.ends_at })
    } else if way.first_where(it => not has_gap(held, it, it + step)) is some(at) {
      five[3] += 1
      fibers.get_or_insert(Fiber.between(row[at], row[at + step]), 0) += 1
    } else {
      five[2] += 1
      if way.first_where(it => has_gap(held, a, it) and has_gap(held, it, b)) is some(at) {
        cities.get_or_insert(row[at], 0) += 1
      }
    }
  }

  (five, fibers, cities)
}

test "on a row of cities, the counts and the marks are those of a slow model" {
  set_time_limit(120s)
  var rng = random.new(each(0..6)), lasting = List<Held>()
  for color in rng.sample(Color.all, rng.below(5)) {
    ends = rng.sample([0, 1, 2, 3, 4], 2).sorted()
    lasting.push(Held { low: ends[0], high: ends[1], color, end: none })
  }

  subject = Subject {
    demand: Demand { cities: row + [:farrow], pace: Pace.all[1 + rng.below(3)] },
    fibers: List.filled_by(4, i => Fiber.between(row[i], row[i + 1])),
    converters: [],
    beams: lasting.map(it => Beam {
      from: row[it.low],
      to: row[it.high],
      hops: hops_through(row[it.low..=it.high], it.color),
    }),
  }

  counts = findings_on(subject).without_retuning
  expect (five_of(counts), counts.by_fiber, counts.by_city)
    == model_of(lasting, subject.demand.calls())
  expect counts.mismatched > 0
}
