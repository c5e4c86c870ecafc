import ../rules/optics { Fiber }
import ../world/traffic { Pace }
import ../world/world { World }
import ./whole { survey_of }

test "a fiber helps by as much as taking it up hurts, and laying one again changes nothing" {
  set_time_limit(120s)
  var world = World(:islands)
  first = survey_of(world)
  expect compare(first, none, true) == :first

  world.lay_fiber(:farrow, :halden)
  second = survey_of(world)
  :fewer(saved) = compare(second, first, true) else panic("it didn't help")
  expect saved >= 50 and saved == first.with_retuning.refused() - second.with_retuning.refused()

  _ = world.remove_fiber(Fiber.between(:farrow, :halden))
  _ = world.remove_fiber(Fiber.between(:alder, :brae))
  world.lay_fiber(:brae, :alder)
  third = survey_of(world)
  expect third == first and compare(third, second, true) == :more(saved)
  expect compare(third, first, each(true, false)) == :about_the_same
}

test "surveys at different paces can't be compared, but Off is the same as Busy" {
  set_time_limit(120s)
  var world = World(:knot)
  first = survey_of(world)
  (pace, expected) = each((Pace.calm, Comparison.other_calls), (:busy, :about_the_same))
  world.set_pace(pace)
  expect compare(survey_of(world), first, true) == expected
}
