// The calls that a survey plays. They know nothing of the network, so every design faces the same.
import random
import ../rules/cities { City }
import ../rules/exchange { Request }
import ../rules/optics { Color, color_count }
import ../world/traffic { Pace }

pub const call_count = 5000

const seed = 1

// The lit cities, and how often they call.
pub data Demand { cities: List<City>, pace: Pace } where pace != :off

// The times are in seconds since the survey began.
pub data Call { request: Request, starts_at: F64, ends_at: F64 }

pub fn Demand.calls(self) -> List<Call> {
  require @cities.size >= 2
  claim result.size == call_count

  var calls = List<Call>(), rng = random.new(seed), clock = 0.0
  for _ in 0..call_count {
    clock += traffic.any_interval(edit rng) / (@pace.rate * F64(@cities.size))
    ends = rng.sample(@cities, 2)
    calls.push(Call {
      request: Request { from: ends[0], to: ends[1], favorite: Color.all[rng.below(color_count)] },
      starts_at: clock,
      ends_at: clock + traffic.any_call_seconds(edit rng),
    })
  }

  calls
}
