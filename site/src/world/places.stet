// Where things are on the map. All places and lengths are in kilometers.
import shading { Vec2, vec2 }
import ../rules/cities { City }

// The part of the map that the window shows at first.
pub const map_top_left = vec2(10, 20)
pub const map_size = vec2(1270, 940)

// Each city is drawn as a round lens of this radius, and fibers end at its rim.
pub const city_radius: F32 = 27

pub fn place_of(city: City) -> Vec2 { vec2(F32(city.x), F32(city.y)) }
