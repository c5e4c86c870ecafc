// Draws each flash as a ring that spreads out, with sparks flying behind it.
import gpu
import graphics { RenderPass }
import math { tau }
import shading { Quad, Rgb, Vec2, direction, exp, floor, noise, rgb, vec2 }
import ../world/places { place_of }
import ../world/ribbons { lane_of }
import ../world/world { World }
import ./paint { Shot, hue }

const spark_count: F32 = 22

data Burst { at: Vec2, color: Rgb, radius: F32, progress: F32 }

pub fn draw(edit pass: RenderPass, world: World, shot: Shot) {
  bursts = world.flashes.filter(flash => flash.due <= world.time).map(flash => Burst {
    at: place_of(flash.city),
    color: flash.color.map(color => hue(lane_of(color))) else rgb(0.8, 0.85, 1),
    radius: flash.cause.radius,
    progress: flash.progress(world.time),
  })

  pass.draw_quads(
    gpu.Buffer.of(bursts),
    :premultiplied,
    burst => Quad.square(burst.at, burst.radius * 1.1),
    (pixel, burst) => burst.light_at(pixel.position_2d() - burst.at, shot).with_alpha(0),
  )
}

fn Burst.light_at(self, offset: Vec2, shot: Shot) -> Rgb {
  (reach, left) = (@radius * (1 - (1 - @progress).powi(3)), 1 - @progress)
  from_ring = offset.length() - reach
  ring = exp(-(from_ring / max(1.2, shot.pixel)).powi(2))
  wake = exp(min(from_ring, 0.0) / 9) * shot.coverage(from_ring) * 0.22

  // There's one spark in each slice of the circle, so a pixel only has to look at its own.
  slice = floor(offset.y.atan2(offset.x + 0.001) / tau * spark_count)
  spark_at = direction((slice + 0.5) / spark_count * tau)
    * (reach * (0.45 + noise(vec2(slice, floor(@at.x))) * 0.55))
  spark = exp((offset - spark_at).length_squared() / -max(1.6, shot.pixel * shot.pixel))
  @color * ((ring + wake) * left.powi(2) * 2.2 + spark * left * 4)
}
