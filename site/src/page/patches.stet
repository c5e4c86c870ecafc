// Rectangles in the window, by which what floats over the map is kept apart.
import shading { Vec2, vec2 }

pub data Patch { center: Vec2, size: Vec2 }

// How many square pixels this shares with the others.
pub fn Patch.overlap(self, others: [Patch]) -> F32 {
  others.sum(other => {
    low = (@center - @size / 2).max(other.center - other.size / 2)
    high = (@center + @size / 2).min(other.center + other.size / 2)
    max(high.x - low.x, 0) * max(high.y - low.y, 0)
  })
}

pub fn Patch.holds(self, point: Vec2) -> Bool { @distance_to(point) == 0 }

// This is 0 for a point that's inside.
pub fn Patch.distance_to(self, point: Vec2) -> F32 {
  ((point - @center).abs() - @size / 2).max(Vec2.zero()).length()
}

expect [vec2(4, -2), vec2(0, 9), vec2(-8, 6)].map(
  it => Patch { center: Vec2.zero(), size: vec2(10, 4) }.distance_to(it)
) == [0, 7, 5]

test "patches overlap by the area that they share" {
  others =
    [vec2(8, 3), vec2(10, 0), vec2(-30, -30)].map(center => Patch { center, size: vec2(10, 4) })
  expect Patch { center: Vec2.zero(), size: vec2(10, 4) }.overlap(others) == 2
}
