// Draws the world. A Painter holds all that lives on the GPU, so losing the GPU loses nothing else.
import browser
import gpu
import graphics { Frame, Texture }
import shading { black, transparent }
import ./lens { Lens, turned_if }
import ../world/hand { Hand }
import ../world/world { World }
import ./beams
import ./gaps
import ./glass
import ./glow { Glow }
import ./hubs
import ./land
import ./paint { Shot }
import ./sparks
import ./tether
import ./towns { Lamp }

// Shaders get the time as an F32, so it starts again before it grows coarse.
const clock_period = 3600.0

pub type Painter { heights: Texture, lamps: gpu.Buffer<Lamp> }

pub fn Painter.new() -> Painter { Painter { heights: land.height_map(), lamps: towns.lamps() } }

pub fn Painter.draw(self, canvas: HTMLCanvasElement, world: World, hand: Hand, lens: Lens) {
  var frame = Frame.new(canvas)

  // The network is always drawn with east to the right, and only the last pass turns it.
  is_turned = lens.is_turned
  (width, height) = if is_turned {
    (frame.height, frame.width)
  } else {
    (frame.width, frame.height)
  }

  camera = lens.camera()
  shot = Shot { camera, pixel: camera.size.x / F32(width), time: F32(world.time % clock_period) }
  network = frame.render_to_texture(width, height, transparent, (edit pass) => {
    pass.camera = camera
    towns.draw(edit pass, @lamps, world, shot)
    glass.draw(edit pass, world, hand, shot)
    hubs.draw(edit pass, world, hand, shot)
    beams.draw(edit pass, world, hand, shot)
    gaps.draw(edit pass, world, shot)
    sparks.draw(edit pass, world, shot)
    tether.draw(edit pass, hand, shot)
  })

  Glow { near, far } = Glow.of(edit frame, network)
  frame.render_to_screen(black, (edit pass) => pass.fill(pixel => {
    uv = turned_if(is_turned, pixel.uv)
    spill = glow.vivid(pixel.sample(far, uv).rgb())
    ground = land.color_at(pixel, @heights, camera.top_left + uv * camera.size, shot.time, spill)
    above = pixel.sample(network, uv)
    haze = pixel.sample(near, uv).rgb() * 0.2 + spill * (0.035 * (1 - above.a))
    glow.expose(ground * (1 - above.a) + above.rgb() + haze)
  }))
}
