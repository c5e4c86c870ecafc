// The cities' names, which float over the canvas. Each is a button that stands for its city, so
// that the keyboard can pick one too.
import math { tau }
import shading { Vec2, direction, vec2 }
import ../picture/lens { Lens, turned_if }
import ../rules/cities { City }
import ../rules/routes
import ../world/places { city_radius, place_of }
import ./game
import ./patches { Patch }
import ./tools
import ./viewport

// Half of the room that's allowed for any name, in pixels. It sets how far a name stands from its
// city, the window's edge and the panel. The name itself is as large as `size_of_name` says.
const half_room = vec2(32, 11)

// The world changes with every frame, but these seldom do, so the names are seldom placed again.
live lit = game.world.cities
live fibers = game.world.network.fibers
live converters = game.world.network.converters

pub live names = place_names()

pub view Labels() {
  <div class="labels">
    for city in @lit key city {
      <Label city={city} patch={@names[city]}/>
    }
  </div>
}

// The pointer passes through the button to the canvas, so that a drag can begin or end on a name.
// The button fills its patch whatever the font, so it's just where aim.stet finds it.
view Label(city: City, patch: Patch) {
  live is_unlinked = routes.neighbors(@fibers, city).is_empty()

  <button
    class="label plain"
    class.unlinked={@is_unlinked}
    aria-pressed={tools.hand.anchor == city}
    style.left="{patch.center.x}px"
    style.top="{patch.center.y}px"
    style.width="{patch.size.x}px"
    style.height="{patch.size.y}px"
    on.focus={tools.aim_at(city)}
    on.blur={tools.leave()}
    on.click={tools.tap(:city(city))}
  >
    {city.title}
  </button>
}

// On a small map the names could cover each other or the controls, so each takes the first of its
// sides that's free. In the second round, one can make way for another that had none.
fn place_names() -> Map<City, Patch> {
  var placed = Map<City, Patch>(), fitted = Map<City, Patch>()
  for city in @lit + @lit {
    _ = fitted.swap_remove(city)
    taken = viewport.controls + fitted.values()
    side = sides_for(city).min_by(it => name_beside(city, it, viewport.fitted).overlap(taken))
      else panic("every name has a side")
    fitted[city] = name_beside(city, side, viewport.fitted)
    placed[city] = name_beside(city, side, viewport.lens)
  }

  placed
}

// A name goes on the emptiest side of its city on which it isn't cut off by the window's edge, or
// by the panel that holds the card.
fn sides_for(city: City) -> List<Vec2> {
  lens = viewport.lens
  sides = sides_by_room(city, routes.neighbors(@fibers, city))
  uncut = sides.filter(
    it => half_room.x < center_beside(city, it, lens).x < lens.window.x - half_room.x
      and is_clear_of_panel(city, it)
  )
  if uncut.is_empty() { [sides[0]] } else { uncut }
}

fn name_beside(city: City, side: Vec2, lens: Lens) -> Patch {
  Patch { center: center_beside(city, side, lens), size: size_of_name(city, lens) }
}

// What a name's letters take up, in pixels, which is what a tap can hit and what mustn't overlap.
// They're smaller in a narrow window, as style.css has it.
fn size_of_name(city: City, lens: Lens) -> Vec2 {
  letter = if lens.window.x <= 820 { vec2(7.8, 11) } else { vec2(10.2, 13) }
  letter * vec2(F32(city.title.size), 1)
}

// This goes by the view of the whole map, so that a name doesn't hop about as a person zooms.
fn is_clear_of_panel(city: City, side: Vec2) -> Bool {
  corner = center_beside(city, side, viewport.fitted) - half_room
  corner.x > viewport.panel_corner.x or corner.y > viewport.panel_corner.y
}

fn center_beside(city: City, side: Vec2, lens: Lens) -> Vec2 {
  clearance: F32 = if @converters.has(city) { 22 } else { 10 }
  edge = lens.to_window(place_of(city) + side * (city_radius + clearance))
  edge + turned_if(lens.is_turned, side) * half_room
}

// Eight directions, from the one that's farthest from any of the city's fibers. South wins a tie.
fn sides_by_room(city: City, neighbors: [City]) -> List<Vec2> {
  headings = neighbors.map(other => (place_of(other) - place_of(city)).normalize_or_zero())
  sides = List.filled_by(8, i => direction(F32(i + 2) * tau / 8))
  sides.sorted_by(side => max(headings.map(heading => heading.dot(side)).max() else 0, 0.1))
}

expect sides_by_room(:larkin, [])[0].y > 0.99
expect sides_by_room(:larkin, [:ivel, :halden])[0].y < 0.5
