// The fibers themselves: dark glass, with a faint thread for each color.
import gpu
import graphics { RenderPass }
import shading { Rgba, Vec2, abs, rgb, round, smoothstep }
import ../world/curves { Track }
import ../world/hand { Hand }
import ../world/ribbons { lane_gap }
import ../world/world { World }
import ./paint { Shot, band_corners, hue }

const half_width: F32 = lane_gap * 3.9

data Pane { track: Track, shine: F32 }

pub fn draw(edit pass: RenderPass, world: World, hand: Hand, shot: Shot) {
  panes = gpu.Buffer.of(world.ribbons.map((fiber, ribbon) => Pane {
    track: ribbon.middle(),
    shine: if hand.doomed_fiber() == fiber { 0.7 } else { ribbon.shine },
  }))

  pass.draw(
    :triangle_strip,
    band_corners,
    panes.size,
    :premultiplied,
    (corner, i) => shot.band_corner(panes.items()[i].track, corner, half_width),
    (_, at, i) => panes.items()[i].color_at(at, shot),
  )
}

fn Pane.color_at(self, at: Vec2, shot: Shot) -> Rgba {
  spread = @track.spread(at.x)
  outside = abs(at.y) - half_width * spread
  across = at.y / (lane_gap * spread)
  lane = shading.clamp(round(across), -3, 3)
  thread = shot.coverage(abs(across - lane) * lane_gap * spread - 0.3)
  edge = smoothstep(-1.2 - shot.pixel, 0, outside)
  light = rgb(0.002, 0.004, 0.01) + rgb(0.03, 0.05, 0.09) * edge + hue(lane + 3) * (thread * 0.045)
  (light * (1 + @shine * 25)).with_alpha(0.9) * shot.coverage(outside)
}
