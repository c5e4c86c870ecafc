// What a pointer on the map picks. A name is drawn on top, so it wins wherever the pointer is on
// it. Anywhere else, the nearest of the cities, the names and the fibers' middles that are in reach
// wins.
import shading { Vec2 }
import ../picture/lens { Lens }
import ../rules/cities { City }
import ../rules/network { BeamId }
import ../rules/optics { Color, Fiber }
import ../world/hand { Target }
import ../world/places { city_radius, place_of }
import ../world/ribbons { Ribbon, lane_gap, lane_of }
import ../world/world { World }
import ./patches { Patch }

// How many pixels each kind of pointer may miss a city or a fiber by.
pub table Pointer | slack: F32 {
  mouse           | 6
  finger          | 18
}

// The same for a name. That's wide already, so a finger gets no more than a mouse.
const name_slack: F32 = 6

// Something that's within the pointer's reach.
type Candidate = rim(City) | name(City) | middle(Fiber)

// `point` is in the window, as the patches of the cities' `names` are.
pub fn target_at(
  world: World,
  names: Map<City, Patch>,
  lens: Lens,
  pointer: Pointer,
  point: Vec2,
) -> Target {
  name = nearest_name(names, point)
  if name is some(city) and names[city].holds(point) { return :city(city) }

  // Each candidate has its distance in kilometers, and the first wins a tie.
  (place, slack) = (lens.to_map(point), pointer.slack / lens.scale)
  var candidates = world.cities
    .map(city => (Candidate.rim(city), (place_of(city) - place).length() - city_radius))
    .filter(((_, distance)) => distance < slack)
  if name is some(city) {
    candidates.push((:name(city), names[city].distance_to(point) / lens.scale))
  }

  // A fiber can be picked anywhere along it, but is measured from its middle. So it gives way to a
  // city at its end, and keeps its middle even on a map so small that the city's slack reaches
  // that.
  if nearest_fiber(world, place, slack) is some(fiber) {
    candidates.push((:middle(fiber), distance_from_middle(world.ribbons[fiber], place)))
  }

  (nearest, _) = candidates.min_by(((_, distance)) => distance) else return :nothing
  match nearest {
    :rim(city) | :name(city) => :city(city)
    :middle(fiber) => :fiber(fiber, beam_at(world, fiber, place))
  }
}

// `pressed` is the city that a tap came down on, if its tool joins cities. That press may have
// changed the hint, and so moved the map from under the finger before it lifted.
pub fn target_of_tap(pressed: City?, lifted_on: Target) -> Target {
  if pressed is some(city) { :city(city) } else { lifted_on }
}

// This is none if no name is in reach. Where names overlap, the one whose middle is nearest wins.
fn nearest_name(names: Map<City, Patch>, point: Vec2) -> City? {
  city = try names.keys()
    .min_by(it => (names[it].distance_to(point), (names[it].center - point).length()))
  if names[city].distance_to(point) < name_slack { city } else { none }
}

// This is none if no fiber is in reach.
fn nearest_fiber(world: World, place: Vec2, slack: F32) -> Fiber? {
  (fiber, ribbon, distance) = try world.ribbons
    .map((fiber, ribbon) => (fiber, ribbon, ribbon.middle().distance_to(place)))
    .min_by(((_, _, distance)) => distance)
  if distance > half_width_of(ribbon) + slack { none } else { fiber }
}

fn half_width_of(ribbon: Ribbon) -> F32 { lane_gap * 3.5 * ribbon.swell }

// The middle takes in all seven lanes.
fn distance_from_middle(ribbon: Ribbon, place: Vec2) -> F32 {
  max((ribbon.curve.point(0.5) - place).length() - half_width_of(ribbon), 0)
}

fn beam_at(world: World, fiber: Fiber, place: Vec2) -> BeamId? {
  ribbon = world.ribbons[fiber]
  color =
    Color.all.min_by(it => ribbon.track(lane_of(it), ribbon.west).distance_to(place)) else :red
  world.network.beams.keys().first_where(id => has_lane(world, id, fiber, color))
}

fn has_lane(world: World, id: BeamId, fiber: Fiber, color: Color) -> Bool {
  world.beam(id).hops.any(hop => hop.fiber() == fiber and hop.color == color)
}
