// What all of the shaders share.
import shading { Camera2d, Rgb, Vec2, Vec4, rgb, saturate, smoothstep, vec2 }
import ../world/curves { Track }

// The conditions of one frame. `pixel` is the width of a pixel in kilometers.
pub data Shot { camera: Camera2d, pixel: F32, time: F32 }

// How much of a pixel is covered, if it's this far outside a shape.
pub fn Shot.coverage(self, outside: F32) -> F32 { saturate(0.5 - outside / @pixel) }

// The color of each lane's light, and of everything in between.
pub fn hue(lane: F32) -> Rgb {
  rgb(1, 0.025, 0.04)
    .mix(rgb(1, 0.23, 0.01), saturate(lane))
    .mix(rgb(0.9, 0.75, 0.02), saturate(lane - 1))
    .mix(rgb(0.05, 0.85, 0.1), saturate(lane - 2))
    .mix(rgb(0.01, 0.72, 0.9), saturate(lane - 3))
    .mix(rgb(0.04, 0.17, 1.4), saturate(lane - 4))
    .mix(rgb(0.55, 0.07, 1.2), saturate(lane - 5))
}

// A band along a track is drawn as a strip of triangles with this many corners.
pub const band_corners = 66

// One corner of such a band. Its shader is given `t` as x, and the distance from the track as y.
pub fn Shot.band_corner(self, track: Track, corner: Int, half_width: F32) -> (Vec4, Vec2) {
  t = F32(corner / 2) / F32(band_corners / 2 - 1)
  aside = (half_width * track.spread(t) + @pixel * 2) * (F32(corner % 2) * 2 - 1)
  (@camera.project(track.point(t, aside)), vec2(t, aside))
}
