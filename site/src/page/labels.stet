// The cities' names, which float over the canvas. Each is a button that stands for its city, so
// that the keyboard can pick one too.
import math { tau }
import shading { Vec2, direction, vec2 }
import ../rules/cities { City }
import ../rules/routes
import ../world/places { city_radius, place_of }
import ./game
import ./tools
import ./viewport

pub view Labels() {
  <div class="labels">
    for city in game.world.cities key city {
      <Label city={city}/>
    }
  </div>
}

view Label(city: City) {
  live neighbors = routes.neighbors(game.world.network.fibers, city)
  live side = emptiest_side(city, @neighbors)
  live hub = viewport.lens.to_window(place_of(city))
  live outward = (viewport.lens.to_window(place_of(city) + @side) - @hub).normalize_or_zero()
  live at = @hub + @outward * (city_radius * viewport.lens.scale) + @outward * vec2(36, 15)

  <button
    class="label plain"
    aria-pressed={tools.hand.anchor == city}
    on.click={tools.tap(:city(city))}
    class.unlinked={@neighbors.is_empty()}
    style.left="{@at.x}px"
    style.top="{@at.y}px"
  >
    {city.title}
  </button>
}

// Of eight directions, the one that's farthest from any of the city's fibers. South wins a tie.
fn emptiest_side(city: City, neighbors: [City]) -> Vec2 {
  headings = neighbors.map(other => (place_of(other) - place_of(city)).normalize_or_zero())
  sides = List.filled_by(8, i => direction(F32(i + 2) * tau / 8))
  sides.min_by(side => max(headings.map(heading => heading.dot(side)).max() else 0, 0.1))
    else sides[0]
}

expect emptiest_side(:larkin, []).y > 0.99
expect emptiest_side(:larkin, [:ivel, :halden]).y < -0.5
