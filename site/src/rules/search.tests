import ./optics { Color }

fn hop(from: City, to: City, color: Color) -> Hop { Hop { from, to, color } }

test "a path keeps one color, even if that's the long way round" {
  mismatched = [hop(:alder, :brae, :red), hop(:brae, :corra, :blue)]
  detour = [hop(:alder, :ivel, :cyan), hop(:ivel, :esker, :cyan), hop(:esker, :corra, :cyan)]
  expect find_path(:alder, :corra, mismatched, []) is none
  expect find_path(:alder, :corra, mismatched[..] + detour, []) == detour
}

test "a converter joins two colors, but only in its own city" {
  mismatched = [hop(:alder, :brae, :red), hop(:brae, :corra, :blue)]
  expect find_path(:alder, :corra, mismatched, [:brae]) == mismatched
  expect find_path(:alder, :corra, mismatched, [:alder, :corra]) is none
}

test "a conversion is worth more than one extra fiber, and less than two" {
  converted = [hop(:alder, :brae, :red), hop(:brae, :corra, :blue)]
  start = [hop(:alder, :ivel, :cyan), hop(:ivel, :esker, :cyan)]
  short_detour = start[..] + [hop(:esker, :corra, :cyan)]
  long_detour = start[..] + [hop(:esker, :farrow, :cyan), hop(:farrow, :corra, :cyan)]
  expect find_path(:alder, :corra, converted + short_detour, [:brae]) == short_detour
  expect find_path(:alder, :corra, long_detour + converted, [:brae]) == converted
}

test "the order of the open hops breaks a tie" {
  (green, red) = (hop(:alder, :brae, :green), hop(:alder, :brae, :red))
  expect find_path(:alder, :brae, [green, red], []) == [green]
  expect find_path(:alder, :brae, [red, green], []) == [red]
}
