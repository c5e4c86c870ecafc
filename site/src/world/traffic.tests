import ../rules/helpers { chain }

fn calls_in(seconds: Int, pace: Pace, network: Network) -> List<Request> {
  var traffic = Traffic(pace, 1), calls = List<Request>()
  for _ in 0..seconds * 10 {
    _ = traffic.advance(0.1, network)
    if traffic.next_call(network) is some(call) { calls.push(call) }
  }

  calls
}

test "cities call at the pace that's set, and only where there's a route" {
  var network = chain([:alder, :brae, :corra])
  network.lay_fiber(:ivel, :halden)
  calls = calls_in(1000, :rush, network)
  expect 570 < calls.size < 630
  expect calls.all(call => (call.from is :ivel | :halden) == (call.to is :ivel | :halden))
  expect calls_in(100, :off, network).is_empty() and calls_in(100, :rush, Network()).is_empty()
}

test "a call that was already due isn't made once traffic is off" {
  // Slow frames in a rush on a full map can bring two calls due at once.
  var traffic = Traffic(:rush, 9)
  network = chain(City.all)
  for _ in 0..3 {
    _ = traffic.advance(0.25, network)
    _ = traffic.next_call(network)
  }

  expect traffic.owed > 0.0
  traffic.pace = :off
  expect traffic.next_call(network) is none
}

test "a call ends once, within a minute, but not while traffic is off" {
  var traffic = Traffic(:off, 1)
  traffic.begin(4, :city)
  expect traffic.advance(100.0, Network()).is_empty()

  traffic.pace = :calm
  expect traffic.advance(8.0, Network()).is_empty()
  expect traffic.advance(52.0, Network()) == [4]
  expect traffic.advance(60.0, Network()).is_empty()
}
