// Rectangles in the window, by which what floats over the map is kept apart.
import shading { Vec2, vec2 }

pub data Patch { center: Vec2, size: Vec2 }

// How many square pixels this shares with the others.
pub fn Patch.overlap(self, others: [Patch]) -> F32 {
  others.sum(other => {
    low = (@center - @size / 2).max(other.center - other.size / 2)
    high = (@center + @size / 2).min(other.center + other.size / 2)
    max(high.x - low.x, 0) * max(high.y - low.y, 0)
  })
}

test "patches overlap by the area that they share" {
  others =
    [vec2(8, 3), vec2(10, 0), vec2(-30, -30)].map(center => Patch { center, size: vec2(10, 4) })
  expect Patch { center: Vec2.zero(), size: vec2(10, 4) }.overlap(others) == 2
}
