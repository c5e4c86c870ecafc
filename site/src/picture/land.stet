// The land and the sea by moonlight. The heights are worked out once, into a texture.
import graphics { Fragment, Texture }
import shading {
  Camera2d, Rgb, Vec2, abs, exp, fract, noise, rgb, rgba, saturate, sin, smoothstep, transparent,
  vec2,
}
import ../rules/cities { City }
import ../world/places { place_of }

// There's only open sea outside this.
const extent = Camera2d { top_left: vec2(-360, -320), size: vec2(2000, 1600) }

const city_places: [Vec2] = City.all.map(place_of)

// Sea level is 0. An island swells up around each city, and the hills join some of them together.
pub fn height_at(at: Vec2) -> F32 {
  warped = at + (vec2(noise(at / 140 + 7), noise(at / 140 + 31)) - 0.5) * 170
  var swell: F32 = 0, footing: F32 = 0
  for place in city_places {
    swell += exp((warped - place).length_squared() / -17_000)
    footing = max(footing, exp((at - place).length_squared() / -3500))
  }

  ground = swell * 0.9 - 0.47 + (hills(at) - 0.5) * 1.35
  ground + footing * max(0.3 - ground, 0.0)
}

// Noise at five scales. Each is turned against the last, which hides the noise's grid.
fn hills(at: Vec2) -> F32 {
  var sum: F32 = 0, weight: F32 = 0.5, point = at / 150
  for _ in 0..5 {
    sum += noise(point) * weight
    weight *= 0.52
    point = point.rotate(vec2(1.7, 1.2))
  }

  sum
}

// Red is the height, and green is how steeply the ground faces the moon.
pub fn height_map() -> Texture {
  sampler = graphics.Sampler { repeats: false, mipmaps: false }
  graphics.create_texture_by_drawing(1000, 800, transparent, (edit pass) => {
    pass.camera = extent
    pass.fill_with_alpha(:replace, pixel => {
      at = pixel.position_2d()
      from_edge = 0.5 - (pixel.uv - 0.5).max_abs_component()
      height = shading.mix(-1, height_at(at), smoothstep(0, 0.1, from_edge))
      rgba(height, (hills(at) - hills(at - vec2(2, 3))) * 13, 0, 1)
    })
  }, sampler: sampler)
}

// `spill` is the light that falls here from the beams above.
pub fn color_at(pixel: Fragment, heights: Texture, at: Vec2, time: F32, spill: Rgb) -> Rgb {
  ground = pixel.sample(heights, (at - extent.top_left) / extent.size)
  (height, slope) = (ground.r, ground.g)

  // Dividing by this turns a difference in height into a distance in pixels.
  per_pixel = max(pixel.width_of(_ => height), 0.00001)
  coast = smoothstep(1.4, 0, abs(height) / per_pixel)
  water = sea_color(at, height, per_pixel, time, spill)
  land = land_color(height, slope, per_pixel, spill)
  water.mix(land, smoothstep(-1, 1, height / per_pixel))
    + (rgb(0.016, 0.04, 0.06) + spill * 0.3) * coast
}

fn land_color(height: F32, slope: F32, per_pixel: F32, spill: Rgb) -> Rgb {
  contour = smoothstep(1.1, 0, abs(fract(height * 7 + 0.5) - 0.5) / 7 / per_pixel)
  relief = saturate(0.5 + slope * smoothstep(0, 0.3, height))
  soil = rgb(0.005, 0.013, 0.026).mix(rgb(0.009, 0.013, 0.034), saturate(height * 1.6))
  (soil + spill * 0.16) * (0.4 + relief * 1.2 + contour * 0.45)
}

// Lines of surf roll in toward the shore, and ripples catch the light of the beams.
fn sea_color(at: Vec2, height: F32, per_pixel: F32, time: F32, spill: Rgb) -> Rgb {
  shallows = exp(min(height, 0.0) * 5)
  surf = smoothstep(1.3, 0, abs(fract(height * 11 - time * 0.12) - 0.5) / 11 / per_pixel)
  ripple = noise(at / vec2(16, 4) + vec2(time * 0.25, sin(at.x / 40 + time * 0.6) * 0.5))
  rgb(0.0016, 0.0034, 0.011)
    + rgb(0.001, 0.008, 0.016) * (shallows * (0.7 + surf * shallows * 1.6))
    + spill * (0.04 + ripple.powi(4) * 0.4)
}

test "every city stands on dry land" {
  for city in City.all { expect height_at(place_of(city)) > 0.2 }
}
