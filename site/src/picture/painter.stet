// Draws the world. A Painter holds all that lives on the GPU, so losing the GPU loses nothing else.
import browser
import graphics { Frame, Texture }
import shading { black }
import ../lens { Lens, turned_if }
import ./land

pub type Painter { heights: Texture }

pub fn Painter.new() -> Painter { Painter { heights: land.survey() } }

pub fn Painter.draw(self, canvas: HTMLCanvasElement, lens: Lens, time: F32) {
  (camera, is_turned) = (lens.camera(), lens.is_turned)
  Frame.new(canvas).render_to_screen(black, (edit pass) => pass.fill(pixel => {
    at = camera.top_left + turned_if(is_turned, pixel.uv) * camera.size
    land.color_at(pixel, @heights, at, time, black)
  }))
}
