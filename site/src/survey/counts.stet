// What became of the calls in one run of a survey.
import json { Json }
import ../rules/cities { City }
import ../rules/exchange { Accepted }
import ../rules/optics { Fiber }
import ../rules/spectrum { Obstacle }

// `by_fiber` counts the refusals that named each fiber as full, and `by_city` those that named
// each city as the place for a converter. A refusal names at most one city, so a converter there
// might have let more through.
pub type Counts {
  pub readonly at_once: Int = 0,
  pub readonly by_retuning: Int = 0,
  pub readonly mismatched: Int = 0,
  pub readonly full: Int = 0,
  pub readonly no_route: Int = 0,
  pub readonly by_fiber: Map<Fiber, Int> = Map(),
  pub readonly by_city: Map<City, Int> = Map(),
}
  claim @at_once >= 0 and @by_retuning >= 0 and @mismatched >= 0 and @full >= 0 and @no_route >= 0
  // The fibers' marks add up to the refusals for a full fiber, and no call counts for two cities.
  claim @by_fiber.values().sum() == @full
  claim @by_city.values().sum() <= @mismatched
  // Zeros aren't marked.
  claim every _, count in @by_fiber { count > 0 }
  claim every _, count in @by_city { count > 0 }

pub Counts is Json

pub fn Counts.new() -> Counts { Counts {} }

pub fn Counts.refused(self) -> Int { @mismatched + @full + @no_route }

pub fn Counts.add_accepted(edit self, accepted: Accepted) {
  if accepted.retunes.is_empty() { @at_once += 1 } else { @by_retuning += 1 }
}

pub fn Counts.add_refused(edit self, obstacle: Obstacle) {
  match obstacle {
    :mismatch(cure) => {
      @mismatched += 1
      if cure is some(city) { @by_city.get_or_insert(city, 0) += 1 }
    }
    :full(fiber) => {
      @full += 1
      @by_fiber.get_or_insert(fiber, 0) += 1
    }
    :no_route => @no_route += 1
  }
}

pub spec fn Counts.total(self) -> Int { @at_once + @by_retuning + @mismatched + @full + @no_route }

const listed_count = 3

// Whether the list has three of the true counts, or all that there are, and leaves out no higher
// one.
spec fn are_the_highest<K: Key>(listed: [(K, Int)], counts: Map<K, Int>) -> Bool {
  listed.size == min(counts.size, 3)
    and (every entry in listed { counts.get(entry.0) == entry.1 })
    and (every i in 1..listed.size { listed[i - 1].1 >= listed[i].1 })
    and (every place, count in counts {
      listed.has((place, count)) or (every entry in listed { entry.1 >= count })
    })
}

// Both lists have the highest first, and ties in alphabetical order.
pub fn Counts.worst_fibers(self) -> List<(Fiber, Int)> {
  claim are_the_highest(result, @by_fiber)

  ranked = @by_fiber
    .map((fiber, count) => (fiber, count))
    .sorted_by(((fiber, count)) => (-count, fiber.first.title, fiber.second.title))
  ranked[..min(ranked.size, listed_count)]
}

pub fn Counts.best_cities(self) -> List<(City, Int)> {
  claim are_the_highest(result, @by_city)

  ranked =
    @by_city.map((city, count) => (city, count)).sorted_by(((city, count)) => (-count, city.title))
  ranked[..min(ranked.size, listed_count)]
}

test "the lists have at most three, highest first, with ties in alphabetical order" {
  var counts = Counts()
  counts.add_refused(:mismatch(none))
  expect counts.worst_fibers().is_empty() and counts.best_cities().is_empty()

  for city in [City.larkin, :ivel, :petrel, :esker, :petrel, :brae] {
    counts.add_refused(:mismatch(city))
    counts.add_refused(:full(Fiber.between(city, :corra)))
  }

  expect counts.best_cities() == [(:petrel, 2), (:brae, 1), (:esker, 1)]
  expect counts.worst_fibers().map(((fiber, count)) => (fiber.first, fiber.second, count))
    == [(:corra, :petrel, 2), (:brae, :corra, 1), (:corra, :esker, 1)]
}
