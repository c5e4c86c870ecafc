// The round lens in the middle of each city, where its fibers meet.
import gpu
import graphics { RenderPass }
import shading { Quad, Rgba, Vec2, abs, exp, rgb }
import ../world/places { city_radius, place_of }
import ../world/world { World }
import ./paint { Shot }

data Hub { at: Vec2 }

pub fn draw(edit pass: RenderPass, world: World, shot: Shot) {
  pass.draw_quads(
    gpu.Buffer.of(world.cities.map(city => Hub { at: place_of(city) })),
    :premultiplied,
    hub => Quad.square(hub.at, city_radius * 1.8),
    (pixel, hub) => hub.color_at(pixel.position_2d() - hub.at, shot),
  )
}

fn Hub.color_at(self, offset: Vec2, shot: Shot) -> Rgba {
  radius = offset.length()
  inside = shot.coverage(radius - city_radius)
  rim = shot.coverage(abs(radius - city_radius) - 0.7)
  sheen = exp(min(radius - city_radius, 0.0) / 5) * inside
  bead = shot.coverage(radius - 3.4)
  light = rgb(0.3, 0.4, 0.6) * (rim + sheen * 0.1) + rgb(1.6, 1.4, 1.1) * bead
  light.with_alpha(inside * 0.9)
}
