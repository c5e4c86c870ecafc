// Which part of the map the window shows.
import browser
import page
import shading { Vec2, vec2 }
import extra/gestures { Motion, Placement }
import ../picture/lens { Lens }
import ../world/places { map_size, map_top_left }
import ./patches { Patch }

const most_zoom = 4.0

// How far a key moves the map, in pixels.
const key_step = 80.0

// The lens that shows the whole map. This first one stands in until the page has been laid out.
pub var fitted = Lens.fitting(vec2(1280, 720), Vec2.zero(), vec2(1280, 720))

// The bottom right corner of the panel that holds the card, in the window's top left.
pub var panel_corner = Vec2.zero()

// The settings and the tools, which lie just above the stage and just below it.
pub var controls = List<Patch>()

// How far a person has panned and zoomed from that.
var placement = Placement {}

pub live lens = @fitted.moved(point(@placement.x, @placement.y), F32(@placement.scale))

// The middle of the stage.
live middle = @fitted.to_window(map_top_left + map_size / 2)

// Fits the map to the space that the controls leave, which changes with the window.
pub fn measure(canvas: HTMLCanvasElement) {
  stage = page.rect("#stage") else return
  size = vec2(F32(canvas.client_width), F32(canvas.client_height))
  fitting = Lens.fitting(size, point(stage.x, stage.y), point(stage.width, stage.height))
  corner = page.rect("aside").map(panel => point(panel.width, panel.height)) else @panel_corner
  patches = [page.rect(".settings"), page.rect(".tools")].filter_map(found => {
    rect = try found
    extent = point(rect.width, rect.height)
    Patch { center: point(rect.x, rect.y) + extent / 2, size: extent }
  })

  // This is called on every frame, and each write has the names and the marks placed again.
  if (fitting, corner, patches) != (@fitted, @panel_corner, @controls) {
    (@fitted, @panel_corner, @controls) = (fitting, corner, patches)
  }
}

// A pan or a zoom leaves some part of the map in the middle of the stage. Nothing does that when
// the window changes, so turning a phone while zoomed in can leave only sea in view.
pub fn follow(motion: Motion) {
  @placement.follow(motion, min_scale: 1.0, max_scale: most_zoom)
  nearest = @lens.to_map(@middle).max(map_top_left).min(map_top_left + map_size)
  correction = @middle - @lens.to_window(nearest)
  @placement.x += F64(correction.x)
  @placement.y += F64(correction.y)
}

pub fn zoom(scale: F64) {
  follow(Motion { x: F64(@middle.x), y: F64(@middle.y), scale })
}

pub fn look(right: F64, down: F64) {
  follow(Motion { x: 0.0, y: 0.0, dx: -right * key_step, dy: -down * key_step })
}

pub fn show_all() { @placement = Placement {} }

pub fn point(x: F64, y: F64) -> Vec2 { vec2(F32(x), F32(y)) }
