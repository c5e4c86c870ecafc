// The round lens in the middle of each city, where its fibers meet, and the prism of a converter.
import gpu
import graphics { RenderPass }
import math { tau }
import shading {
  Quad, Rgb, Rgba, Vec2, abs, black, direction, exp, fract, rgb, sin, smoothstep, white,
}
import ../rules/cities { City }
import ../rules/routes
import ../world/hand { Hand }
import ../world/places { city_radius, place_of }
import ../world/world { World }
import ./paint { Shot, hue }

// From a prism's center to the middle of a side.
const prism_radius: F32 = 24

// `prism` is 1 for a converter, and less for the ghost of one that's about to be placed.
data Hub { at: Vec2, prism: F32, is_marked: Bool, is_unlinked: Bool }

pub fn draw(edit pass: RenderPass, world: World, hand: Hand, shot: Shot) {
  marked = marked_cities(world, hand)
  hubs = world.cities.map(city => Hub {
    at: place_of(city),
    prism: prism_at(city, world, hand),
    is_marked: marked.has(city),
    is_unlinked: routes.neighbors(world.network.fibers, city).is_empty(),
  })

  pass.draw_quads(
    gpu.Buffer.of(hubs),
    :premultiplied,
    hub => Quad.square(hub.at, city_radius * 2.3),
    (pixel, hub) => hub.color_at(pixel.position_2d() - hub.at, shot),
  )
}

fn prism_at(city: City, world: World, hand: Hand) -> F32 {
  if world.network.converters.has(city) { return 1 }
  if hand.tool == :converter and hand.target == :city(city) { 0.12 } else { 0 }
}

// Those that the hand is on, and the two ends of a refused request or a beam that it points at.
fn marked_cities(world: World, hand: Hand) -> List<City> {
  var cities = List<City>()
  if hand.anchor is some(city) { cities.push(city) }
  if hand.target is :city(city) { cities.push(city) }
  if world.on_map is some(report) { cities.extend([report.from, report.to]) }

  if hand.pointed_beam() is some(id) and world.network.beams.get(id) is some(beam) {
    cities.extend([beam.from, beam.to])
  }

  cities
}

fn Hub.color_at(self, offset: Vec2, shot: Shot) -> Rgba {
  radius = offset.length()
  inside = shot.coverage(radius - city_radius)
  rim = shot.coverage(abs(radius - city_radius) - 0.7)
  sheen = exp(min(radius - city_radius, 0.0) / 5) * inside
  bead = shot.coverage(radius - 3.4)
  lens = rgb(0.3, 0.4, 0.6) * ((rim + sheen * 0.1) * (1 - @prism * 0.8)) + rgb(1.6, 1.4, 1.1) * bead
  light = lens
    + prism_light(offset, shot) * @prism
    + (if @is_marked { marker_light(offset, shot) } else { black })
    + (if @is_unlinked { beacon_light(radius, shot) } else { black })
  light.with_alpha(inside * 0.92)
}

// A slowly turning triangle of glass, with the spectrum running round its edge.
fn prism_light(offset: Vec2, shot: Shot) -> Rgb {
  turned = offset.rotate(direction(shot.time * 0.3))
  outside = max(turned.y, abs(turned.x) * 0.866 - turned.y * 0.5) - prism_radius
  angle = turned.y.atan2(turned.x + 0.001) / tau
  color = hue(abs(fract(angle * 1.5 + shot.time * 0.2) * 2 - 1) * 6)
  edge = shot.coverage(abs(outside) - 0.9)
  bevel = exp(min(outside, 0.0) / 4) * shot.coverage(outside)
  (color * 2.2 + white * 0.5) * edge + color * (bevel * 0.6)
}

// Four arcs that circle the city.
fn marker_light(offset: Vec2, shot: Shot) -> Rgb {
  arcs = smoothstep(-0.6, -0.3, sin(offset.y.atan2(offset.x + 0.001) * 4 + shot.time * 3))
  white * (shot.coverage(abs(offset.length() - city_radius - 7) - 1.2) * arcs * 1.8)
}

// A city that has no fiber sends out slow amber rings.
fn beacon_light(radius: F32, shot: Shot) -> Rgb {
  phase = fract(shot.time * 0.4)
  ring = shot.coverage(abs(radius - city_radius * (1 + phase * 1.1)) - 0.8)
  rgb(1, 0.5, 0.12) * (ring * (1 - phase).powi(2) + shot.coverage(abs(radius - city_radius) - 1))
}
