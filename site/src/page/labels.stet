// The cities' names, which float over the canvas. Each is a button that stands for its city, so
// that the keyboard can pick one too.
import math { tau }
import shading { Vec2, direction, vec2 }
import ../picture/lens { turned_if }
import ../rules/cities { City }
import ../rules/routes
import ../world/places { city_radius, place_of }
import ./game
import ./tools
import ./viewport

// About half of a name's width and height, in pixels.
const half_size = vec2(32, 11)

pub view Labels() {
  <div class="labels">
    for city in game.world.cities key city {
      <Label city={city}/>
    }
  </div>
}

view Label(city: City) {
  live at = center_of(city)
  live is_unlinked = routes.neighbors(game.world.network.fibers, city).is_empty()

  <button
    class="label plain"
    class.unlinked={@is_unlinked}
    aria-pressed={tools.hand.anchor == city}
    style.left="{@at.x}px"
    style.top="{@at.y}px"
    on.click={tools.tap(:city(city))}
  >
    {city.title}
  </button>
}

// The pointer passes through the names to the canvas, so that a drag can begin or end on one.
pub fn city_named_at(point: Vec2) -> City? {
  game.world.cities.first_where(
    city => ((center_of(city) - point) / half_size).max_abs_component() < 1
  )
}

fn center_of(city: City) -> Vec2 {
  side = emptiest_side(city, routes.neighbors(game.world.network.fibers, city))
  clearance: F32 = if game.world.network.converters.has(city) { 22 } else { 10 }
  outward = turned_if(viewport.lens.is_turned, side)
  viewport.lens.to_window(place_of(city) + side * (city_radius + clearance)) + outward * half_size
}

// Of eight directions, the one that's farthest from any of the city's fibers. South wins a tie.
fn emptiest_side(city: City, neighbors: [City]) -> Vec2 {
  headings = neighbors.map(other => (place_of(other) - place_of(city)).normalize_or_zero())
  sides = List.filled_by(8, i => direction(F32(i + 2) * tau / 8))
  sides.min_by(side => max(headings.map(heading => heading.dot(side)).max() else 0, 0.1))
    else sides[0]
}

expect emptiest_side(:larkin, []).y > 0.99
expect emptiest_side(:larkin, [:ivel, :halden]).y < -0.5
