import ../rules/helpers { chain }
import ../world/traffic { Traffic }

// How many calls the cities make by themselves in this time, and how long each that ended lasted.
fn own_calls(demand: Demand, seconds: F64) -> (Int, List<F64>) {
  var real = Traffic(demand.pace, 5), clock = 0.0, starts = List<F64>(), lengths = List<F64>()
  network = chain(demand.cities)
  while clock < seconds {
    clock += 0.25
    for id in real.advance(0.25, network) { lengths.push(clock - starts[id]) }
    while real.next_call(network) is not none {
      real.begin(starts.size, :city)
      starts.push(clock)
    }
  }

  (starts.size, lengths)
}

test "a survey's calls come as often and last as long as the cities' own" {
  set_time_limit(120s)
  (count, pace) = each((7, Pace.rush), (12, Pace.busy), (16, Pace.calm))
  demand = Demand { cities: City.all[..count], pace }
  calls = demand.calls()
  (made, own_lengths) = own_calls(demand, calls[4999].starts_at)
  expect calls.size == 5000 and 4900 < made < 5100

  (ours, theirs) = (calls.map(it => it.ends_at - it.starts_at).sorted(), own_lengths.sorted())
  for percent in [0, 25, 50, 75, 99] {
    expect (ours[percent * 50] - theirs[percent * theirs.size / 100]).abs() < 1.5
  }
}

test "every lit city calls every other about as often, and no dark one is called" {
  lit: List<City> = [:alder, :corra, :larkin, :marlow, :petrel]
  calls = Demand { cities: lit, pace: :busy }.calls()
  for from in City.all {
    for to in City.all {
      count = calls.count(call => (call.request.from, call.request.to) == (from, to))
      expect if from != to and lit.has(from) and lit.has(to) {
        200 < count < 300
      } else {
        count == 0
      }
    }
  }
}
