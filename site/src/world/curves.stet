// The curves that fibers and beams follow.
import shading { Vec2, mix, smoothstep }

// A cubic Bézier curve. It leaves `start` toward `after_start`, and reaches `end` from
// `before_end`. Along it, `t` runs from 0 to 1.
pub data Curve { start: Vec2, after_start: Vec2, before_end: Vec2, end: Vec2 }

// Joins two points smoothly, given the direction of travel at each.
pub fn Curve.joining(start: Vec2, leaving: Vec2, end: Vec2, arriving: Vec2) -> Curve {
  reach = (end - start).length() / 3
  Curve { start, after_start: start + leaving * reach, before_end: end - arriving * reach, end }
}

pub fn Curve.point(self, t: F32) -> Vec2 {
  middle = @after_start.mix(@before_end, t)
  @start.mix(@after_start, t).mix(middle, t).mix(middle.mix(@before_end.mix(@end, t), t), t)
}

pub fn Curve.heading(self, t: F32) -> Vec2 {
  middle = @before_end - @after_start
  (@after_start - @start)
    .mix(middle, t)
    .mix(middle.mix(@end - @before_end, t), t)
    .normalize_or_zero()
}

// This is close enough for the gentle curves that are used here.
pub fn Curve.length(self) -> F32 {
  (@point(0.5) - @start).length() + (@end - @point(0.5)).length()
}

// A line that runs beside a curve. It's `offset` away at the ends, and `swell` times as far in the
// middle, so that a ribbon of them is gathered in where it meets a city.
pub data Track { curve: Curve, offset: F32 = 0, swell: F32 = 1 }

pub fn Track.spread(self, t: F32) -> F32 { mix(1, @swell, smoothstep(0, 0.24, t * (1 - t))) }

// The place that's `aside` kilometers to one side of the track.
pub fn Track.point(self, t: F32, aside: F32 = 0) -> Vec2 {
  @curve.point(t) + @curve.heading(t).perpendicular() * (@offset * @spread(t) + aside)
}

// The same line, run from the other end.
pub fn Track.reversed(self) -> Track {
  Curve { start, after_start, before_end, end } = @curve
  curve = Curve { start: end, after_start: before_end, before_end: after_start, end: start }
  Track { curve, offset: -@offset, swell: @swell }
}

// Where along the track it comes nearest to a place, as a value of `t`.
pub fn Track.nearest_to(self, place: Vec2) -> F32 {
  samples = List.filled_by(25, i => F32(i) / 24)
  coarse = samples.min_by(t => (@point(t) - place).length_squared()) else 0
  shading.saturate(coarse + (place - @point(coarse)).dot(@curve.heading(coarse)) / @curve.length())
}

pub fn Track.distance_to(self, place: Vec2) -> F32 { (@point(@nearest_to(place)) - place).length() }

test "a track keeps to its side when it's reversed, and swells in the middle" {
  east = shading.vec2(1, 0)
  track = Track { curve: Curve.joining(Vec2.zero(), east, east * 300, east), offset: 5, swell: 2 }
  expect (track.point(0) - shading.vec2(0, 5)).length() < 0.01
  expect (track.reversed().point(1) - track.point(0)).length() < 0.01
  expect (track.distance_to(shading.vec2(157, 0)) - 10).abs() < 0.01
}
