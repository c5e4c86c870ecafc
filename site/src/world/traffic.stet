// The calls that the cities make by themselves. Traffic has its own clock, which the world can stop
// while it shows something.
import random { Rng }
import ../rules/cities { City }
import ../rules/exchange { Request }
import ../rules/network { BeamId, Network }
import ../rules/optics { Color, color_count }
import ../rules/routes

// `rate` is how many calls each city with a fiber makes in a second.
pub table Pace | title: Str | rate: F64 {
  off          | "Off"      | 0.0
  calm         | "Calm"     | 0.045
  busy         | "Busy"     | 0.072
  rush         | "Rush"     | 0.12
}

const mean_call_seconds = 30.0

// The wait from one call to the next, as a multiple of the mean wait.
pub fn any_interval(edit rng: Rng) -> F64 { 0.4 + rng.float() * 1.2 }

pub fn any_call_seconds(edit rng: Rng) -> F64 { mean_call_seconds * (0.3 + rng.float() * 1.4) }

// Whose a beam is. Only a city's ends by itself.
pub type Owner = person | city | puzzle

// A call lasts until some time on the traffic's clock, or for as long as a person keeps it.
type Term = until(F64) | kept

// `owed` grows with time, and a call is made whenever it's above 0. A puzzle's beams aren't calls,
// so they have no term.
pub type Traffic {
  pub pace: Pace,
  rng: Rng,
  clock: F64 = 0.0,
  owed: F64 = -1.0,
  terms: Map<BeamId, Term> = Map(),
}

pub fn Traffic.new(pace: Pace, seed: Int) -> Traffic { Traffic { pace, rng: random.new(seed) } }

// Moves the clock on, and returns the calls that are now over. With traffic off, none ever is.
pub fn Traffic.advance(edit self, seconds: F64, network: Network) -> List<BeamId> {
  claim @pace == old @pace and (if @pace == :off { result.is_empty() })
  claim every id in result { (old self).owner_of(id) == :city }
  claim every id: BeamId { result.has(id) or @owner_of(id) == (old self).owner_of(id) }

  if @pace == :off { return [] }
  @clock += seconds
  @owed = min(@owed + seconds * @pace.rate * F64(linked_cities(network).size), 1.0)
  ended = @terms.keys().filter(id => @terms.get(id) is some(:until(ending)) and ending <= @clock)
  for id in ended { @forget(id) }
  ended
}

// The next call, if one is due. People only call where there's some route, however crowded.
pub fn Traffic.next_call(edit self, network: Network) -> Request? {
  claim identical(@terms, old @terms) and (if old @pace == :off { result is none })

  if @pace == :off or @owed <= 0.0 { return none }
  @owed -= any_interval(edit @rng)
  from = try @rng.choice(linked_cities(network))
  to = try @rng.choice(
    City.all.filter(
      city => city != from and routes.shortest(network.fibers, from, city) is not none
    )
  )
  Request { from, to, favorite: @any_color() }
}

// If every call asked for red first, the map would be mostly red.
pub fn Traffic.any_color(edit self) -> Color { Color.all[@rng.below(color_count)] }

// Decides how long a beam that has just been lit will last.
pub fn Traffic.begin(edit self, id: BeamId, owner: Owner) {
  match owner {
    :person => @terms[id] = :kept
    :city => @terms[id] = :until(@clock + any_call_seconds(edit @rng))
    :puzzle => @forget(id)
  }
}

pub fn Traffic.forget(edit self, id: BeamId) { _ = @terms.swap_remove(id) }

pub fn Traffic.owner_of(self, id: BeamId) -> Owner {
  match @terms.get(id) {
    some(:kept) => :person
    some(:until(_)) => :city
    none => :puzzle
  }
}

pub fn linked_cities(network: Network) -> List<City> {
  City.all.filter(city => not routes.neighbors(network.fibers, city).is_empty())
}
