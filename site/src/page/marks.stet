// A survey's numbers, which float over the fibers and the cities that they're about.
import math { tau }
import shading { Vec2, direction, vec2 }
import ../rules/cities { City }
import ../rules/optics { Fiber }
import ../survey/counts { Counts }
import ../world/places { city_radius, place_of }
import ./game
import ./labels
import ./patches { Patch }
import ./surveyor
import ./viewport
import ./wording

type Spot = fiber(Fiber) | city(City)

// How a mark compares with the highest one. `height` is in pixels.
table Weight | height: F32 {
  slight     | 15
  middling   | 18
  worst      | 22
}

fn weight_of(count: Int, highest: Int) -> Weight {
  if count * 3 >= highest * 2 { :worst } else if count * 3 >= highest { :middling } else { :slight }
}

expect [9, 10, 19, 20, 30].map(count => weight_of(count, 30))
  == [:slight, :middling, :middling, :worst, :worst]

data Mark { key spot: Spot, count: Int, weight: Weight, patch: Patch }

// Where along its fiber a mark may go, from the most preferred.
const stations: [F32; _] = [0.5, 0.4, 0.6, 0.3, 0.7, 0.2, 0.8]

// On a map with fewer pixels to the kilometer than this, the marks are a little smaller.
const small_scale: F32 = 0.4

live is_marked = surveyor.result?.is_open == true
  and not surveyor.is_out_of_date
  and not game.world.is_showing_gaps()

live marks: List<Mark> = if @is_marked and surveyor.result is some(result) {
  place_marks(result.latest.counts(@may_retune))
} else {
  []
}

// The world changes with every frame, but these seldom do, so the marks are seldom placed again.
live may_retune = game.world.may_retune
live curves = Map.of(game.world.ribbons.keys(), fiber => (fiber, game.world.ribbons[fiber].curve))

// Each takes the first of its places that's free of names and other marks, and for a fiber's, of
// cities. The cities' marks choose first, since they have less room, and then the highest.
fn place_marks(counted: Counts) -> List<Mark> {
  spots = counted.by_city.map((city, count) => (Spot.city(city), count))
    + counted.by_fiber.map((fiber, count) => (Spot.fiber(fiber), count))
  highest = spots.map(it => it.1).max() else return []
  cities = labels.names.keys().map(city => Patch {
    center: viewport.lens.to_window(place_of(city)),
    size: vec2(2, 2) * city_radius * viewport.lens.scale,
  })

  var placed = List<Mark>(), taken = labels.names.values()
  for (spot, count) in spots.sorted_by(it => (it.0 is :fiber(_), -it.1)) {
    weight = weight_of(count, highest)
    size = size_of(count, weight)
    patch = centers_for(spot, size)
        .map(center => Patch { center, size })
        .min_by(it => it.overlap(taken) + (if spot is :fiber(_) { it.overlap(cities) } else { 0 }))
      else panic("every mark has a place")
    taken.push(patch)
    placed.push(Mark { spot, count, weight, patch })
  }

  placed
}

fn size_of(count: Int, weight: Weight) -> Vec2 {
  height = weight.height * (if viewport.lens.scale < small_scale { 0.85 } else { 1 })
  vec2(0.6 + 0.42 * F32(count.with_commas().size), 1) * height
}

fn centers_for(spot: Spot, size: Vec2) -> List<Vec2> {
  match spot {
    :fiber(fiber) => {
      along = stations[..].map(t => viewport.lens.to_window(@curves[fiber].point(t)))
      along + along.flat_map(center => around(center, size))
    }
    :city(city) => {
      center = viewport.lens.to_window(place_of(city))
      [center] + around(center, size)
    }
  }
}

// A mark that's centered on any of these still touches the point.
fn around(point: Vec2, size: Vec2) -> List<Vec2> {
  List.filled_by(8, i => point + direction(F32(i) * tau / 8) * size / 2)
}

fn meaning_of(mark: Mark) -> Text {
  match mark.spot {
    :fiber(fiber) => "{wording.name_of(fiber)} was full for {mark.count.with_commas()}"
    :city(city) => "A converter in {city.title} would let {mark.count.with_commas()} through"
  }
}

pub view Marks() {
  <div class="marks">
    for mark in @marks {
      <span
        class="mark {mark.weight.name} {if mark.spot is :city(_) { "cities" } else { "fibers" }}"
        role="img"
        aria-label={meaning_of(mark)}
        style.left="{mark.patch.center.x}px"
        style.top="{mark.patch.center.y}px"
        style.width="{mark.patch.size.x}px"
        style.height="{mark.patch.size.y}px"
        style.font-size="{mark.patch.size.y * 0.78}px"
      >
        {mark.count.with_commas()}
      </span>
    }
  </div>
}
