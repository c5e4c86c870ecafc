// How a fiber lies on the map: as a ribbon with a lane for each color.
import shading { Vec2, direction }
import ../rules/cities { City }
import ../rules/optics { Color, Fiber, Hop, color_count }
import ./curves { Curve, Track }
import ./places { city_radius, place_of }

// The distance between lanes where a ribbon meets a city.
pub const lane_gap: F32 = 3.5
pub const resting_swell: F32 = 2

// A ribbon opens this wide to show its gaps.
pub const open_swell: F32 = 3.3

// The angles, in radians, at which a fiber may leave the straight line, from the most preferred.
const bends: [F32; _] = [
  0.2, -0.2, 0.33, -0.33, 0.46, -0.46, 0.6, -0.6, 0.75, -0.75, 0.07, -0.07, 0.9, -0.9,
]

const wanted_clearance: F32 = 70

// The curve starts at `west`, whichever end of the fiber that is, so that red is always uppermost.
// `shine` fades from 1 after the fiber is laid.
pub data Ribbon { west: City, curve: Curve, swell: F32 = resting_swell, shine: F32 = 0 }

// A fiber bends just enough to stay clear of the cities that it doesn't serve.
pub fn Ribbon.of(fiber: Fiber) -> Ribbon {
  (west, east) = if fiber.first.x <= fiber.second.x {
    (fiber.first, fiber.second)
  } else {
    (fiber.second, fiber.first)
  }

  // Fibers in the north arch up and those in the south sag down, which makes the map look round.
  side: F32 = if west.y + east.y < 960 { -1 } else { 1 }
  choices = bends.map(bend => arc(place_of(west), place_of(east), bend * side))
  curve = choices.min_by(choice => -min(clearance(choice, fiber), wanted_clearance)) else choices[0]
  Ribbon { west, curve }
}

// How much glass a fiber takes, in kilometers.
pub fn glass_for(fiber: Fiber) -> Int {
  (place_of(fiber.first) - place_of(fiber.second)).length().round().to_int_clamped()
}

// An arc from the rim of one city to the rim of another.
fn arc(from: Vec2, to: Vec2, bend: F32) -> Curve {
  straight = (to - from).normalize_or_zero()
  (leaving, arriving) = (straight.rotate(direction(bend)), straight.rotate(direction(-bend)))
  Curve.joining(from + leaving * city_radius, leaving, to - arriving * city_radius, arriving)
}

fn clearance(curve: Curve, fiber: Fiber) -> F32 {
  others = City.all.filter(city => city != fiber.first and city != fiber.second)
  others.map(city => Track { curve }.distance_to(place_of(city))).min() else wanted_clearance
}

// Lanes are numbered from 0 for red. A beam that's being retuned passes through the fractions.
pub fn lane_of(color: Color) -> F32 { F32(Int(color)) }

pub fn Ribbon.middle(self) -> Track { Track { curve: @curve, swell: @swell } }

// A lane's track, as it runs away from one of the ribbon's two cities.
pub fn Ribbon.track(self, lane: F32, from: City) -> Track {
  track = Track { ..@middle(), offset: (lane - F32(color_count - 1) / 2) * lane_gap }
  if from == @west { track } else { track.reversed() }
}

test "no fiber runs through a city that it doesn't serve" {
  for a in City.all {
    for b in City.all.filter(other => Int(other) > Int(a)) {
      fiber = Fiber.between(a, b)
      expect clearance(Ribbon.of(fiber).curve, fiber) > city_radius + 15
    }
  }
}

test "red is uppermost, whichever way a beam runs" {
  ribbon = Ribbon.of(Fiber.between(:farrow, :larkin))
  for from in [City.farrow, City.larkin] {
    expect ribbon.track(0, from).point(0.5).y + 25 < ribbon.track(6, from).point(0.5).y
    expect (ribbon.track(3, from).point(0) - place_of(from)).length() < city_radius + 0.1
  }
}
