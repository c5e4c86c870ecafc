// The haze around bright things, and the curve that fits all of the light onto a screen.
import graphics { Extent, Frame, Texture }
import shading { Rgb, Vec2, black, exp, transparent, vec2 }

// `near` hugs each beam, and `far` is the light that spills over the land and the sea.
pub data Glow { near: Texture, far: Texture }

// The sizes are fixed, and not shares of the picture's, so the glow is as wide on any screen.
pub fn Glow.of(edit frame: Frame, picture: Texture) -> Glow {
  near = blurred(edit frame, shrunk(edit frame, picture, 800), 400)
  Glow { near, far: blurred(edit frame, shrunk(edit frame, near, 200), 100) }
}

fn shrunk(edit frame: Frame, picture: Texture, width: Extent) -> Texture {
  step = vec2(0.25 / F32(width), 0.25 / F32(height_for(picture, width)))
  frame.render_to_texture(
    width,
    height_for(picture, width),
    transparent,
    (edit pass) => pass.fill(pixel => {
      falling = pixel.sample(picture, pixel.uv + step) + pixel.sample(picture, pixel.uv - step)
      rising = pixel.sample(picture, pixel.uv + step * vec2(1, -1))
        + pixel.sample(picture, pixel.uv - step * vec2(1, -1))
      (falling + rising).rgb() / 4
    }),
  )
}

fn blurred(edit frame: Frame, picture: Texture, width: Extent) -> Texture {
  across = smeared(edit frame, picture, width, vec2(1, 0))
  smeared(edit frame, across, width, vec2(0, 1))
}

fn smeared(edit frame: Frame, picture: Texture, width: Extent, direction: Vec2) -> Texture {
  height = height_for(picture, width)
  step = direction / vec2(F32(width), F32(height))
  frame.render_to_texture(width, height, transparent, (edit pass) => pass.fill(pixel => {
    var sum = black
    for k in -5..=5 {
      sum += pixel.sample(picture, pixel.uv + step * F32(k)).rgb() * exp(F32(k * k) / -10)
    }

    sum / 5.53
  }))
}

fn height_for(picture: Texture, width: Extent) -> Extent {
  (width * picture.height / picture.width).clamp(1, 2048)
}

// A blurred rainbow is gray, so this takes most of the gray back out.
pub fn vivid(light: Rgb) -> Rgb {
  (light - shading.white * (min(min(light.r, light.g), light.b) * 0.8)) * 1.3
}

// Scales all three channels together, so a bright beam keeps its color. Only the very brightest
// light bleaches toward white.
pub fn expose(light: Rgb) -> Rgb {
  peak = max(max(light.r, light.g), max(light.b, 0.0001))
  level = 1 - exp(peak * -1.25)
  (light / peak).mix(shading.white, shading.smoothstep(2.5, 14, peak)) * level
}
