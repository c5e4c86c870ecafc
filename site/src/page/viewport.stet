// Which part of the map the window shows.
import browser
import page
import shading { Vec2, vec2 }
import ../picture/lens { Lens }

// This stands in until the page has been laid out.
pub var lens = Lens.fitting(vec2(1280, 720), Vec2.zero(), vec2(1280, 720))

// Fits the map to the space that the controls leave, which changes with the window.
pub fn measure(canvas: HTMLCanvasElement) {
  stage = page.rect("#stage") else return
  size = vec2(F32(canvas.client_width), F32(canvas.client_height))
  @lens = Lens.fitting(size, point(stage.x, stage.y), point(stage.width, stage.height))
}

pub fn point(x: F64, y: F64) -> Vec2 { vec2(F32(x), F32(y)) }
