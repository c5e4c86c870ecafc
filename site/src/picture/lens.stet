// Converts between places on the map and points in the window, which are in CSS pixels.
import shading { Camera2d, Vec2, vec2 }
import ../world/places { map_size, map_top_left }

// `origin` is the point at which the map's (0, 0) shows, and `scale` is in pixels a kilometer. The
// map is wider than it's tall, so on an upright screen it's turned, by swapping x and y.
pub data Lens { window: Vec2, origin: Vec2, scale: F32, is_turned: Bool }

// Shows the whole map in the middle of the stage, which is the part of the window that no controls
// cover.
pub fn Lens.fitting(window: Vec2, stage_corner: Vec2, stage_size: Vec2) -> Lens {
  is_turned = stage_size.y > stage_size.x * 1.1
  room = turned_if(is_turned, stage_size) / map_size
  scale = max(min(room.x, room.y), 0.05)
  middle = turned_if(is_turned, map_top_left + map_size / 2)
  Lens { window, origin: stage_corner + stage_size / 2 - middle * scale, scale, is_turned }
}

// The same view, enlarged about the window's corner and then shifted by some pixels.
pub fn Lens.moved(self, shift: Vec2, zoom: F32) -> Lens {
  Lens { ..self, origin: @origin * zoom + shift, scale: @scale * zoom }
}

pub fn turned_if(is_turned: Bool, v: Vec2) -> Vec2 {
  if is_turned { vec2(v.y, v.x) } else { v }
}

pub fn Lens.to_window(self, place: Vec2) -> Vec2 { @origin + turned_if(@is_turned, place) * @scale }

pub fn Lens.to_map(self, point: Vec2) -> Vec2 { turned_if(@is_turned, (point - @origin) / @scale) }

// The part of the map that the window shows.
pub fn Lens.camera(self) -> Camera2d {
  Camera2d { top_left: @to_map(Vec2.zero()), size: turned_if(@is_turned, @window) / @scale }
}

test "the map fills the stage, and is turned on an upright screen" {
  wide = Lens.fitting(vec2(935, 470), vec2(300, 0), vec2(635, 470))
  expect wide.to_window(map_top_left) == vec2(300, 0)
  expect wide.to_map(vec2(935, 470)) == map_top_left + map_size

  upright = Lens.fitting(vec2(470, 735), vec2(0, 100), vec2(470, 635))
  expect upright.to_window(map_top_left + vec2(1270, 0)) == vec2(0, 735)
  expect upright.to_map(vec2(470, 100)) == map_top_left + vec2(0, 940)
}
