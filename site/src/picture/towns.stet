// The lights of the streets around each city. The streetlamps are amber, and more windows light up
// in the color of each call that the city is on.
import gpu
import graphics { RenderPass }
import math { tau }
import shading { Quad, Rgb, Vec2, direction, exp, floor, random, rgb, saturate, sin }
import ../rules/cities { City }
import ../rules/optics { color_count }
import ../world/places { city_radius, place_of }
import ../world/world { World }
import ./land
import ./paint { Shot, hue }

const lamps_per_city = 640
const roads_per_city: F32 = 7

// Each city has a circuit for each color, and then one for its streetlamps.
const street_circuit = color_count
const circuits_per_city = color_count + 1

pub data Lamp { at: Vec2, color: Rgb, circuit: Int, quirk: F32 }

pub fn lamps() -> gpu.Buffer<Lamp> {
  all = City.all.flat_map(city => List.filled_by(lamps_per_city, k => lamp_of(city, k)))
  gpu.Buffer.of(all.filter(lamp => land.height_at(lamp.at) > 0.02))
}

fn lamp_of(city: City, k: Int) -> Lamp {
  seed = (Int(city) * lamps_per_city + k) * 4
  (far, turn, quirk) = (random(seed), random(seed + 1), random(seed + 2))

  // A third of the lamps line the roads that wind out of town, and the rest crowd round its center.
  is_on_road = k % 3 == 0
  distance = city_radius + 3 + (if is_on_road { far.pow(1.4) * 125 } else { (1 - far).ln() * -22 })
  road = floor(turn * roads_per_city)
  road_angle = (road + random(Int(city) * 16 + road.to_int_clamped()) * 0.7) / roads_per_city * tau
  angle = if is_on_road { road_angle + sin(distance / 26 + road * 2) * 0.11 } else { turn * tau }

  circuit = if k % 3 == 1 { k % color_count } else { street_circuit }
  color = if circuit == street_circuit {
    rgb(1, 0.42, 0.1).mix(rgb(1, 0.8, 0.55), quirk * quirk)
  } else {
    hue(F32(circuit)) * 1.8
  }

  Lamp {
    at: place_of(city) + direction(angle) * distance,
    color: color * (0.2 + random(seed + 3).powi(3)) * (50 / distance),
    circuit: Int(city) * circuits_per_city + circuit,
    quirk,
  }
}

// How brightly each circuit is lit, from 0 to 1.
fn power(world: World) -> List<F32> {
  var levels = List.filled(City.all.size * circuits_per_city, F32(0))
  for city in world.cities { levels[Int(city) * circuits_per_city + street_circuit] = 1 }
  for _, light in world.lights {
    level = saturate(F32(world.time - light.lit_at)) * light.brightness(world.time)
    (first, last) = (light.beam.hops[0], light.beam.hops[light.beam.hops.size - 1])
    for (city, color) in [(first.from, first.color), (last.to, last.color)] {
      edit lit = levels[Int(city) * circuits_per_city + Int(color)]
      lit = max(lit, level)
    }
  }

  levels
}

pub fn draw(edit pass: RenderPass, all_lamps: gpu.Buffer<Lamp>, world: World, shot: Shot) {
  levels = gpu.Buffer.of(power(world))

  // A lamp that's smaller than a pixel is drawn larger and fainter, so that it doesn't flicker.
  radius = max(0.75, shot.pixel * 0.7)
  strength = (0.75 / radius) * (1 - world.focus * 0.75)
  pass.draw_quads(
    all_lamps,
    :premultiplied,
    lamp => Quad.square(lamp.at, radius * 2.4),
    (pixel, lamp) => {
      twinkle = 0.8 + 0.2 * sin(shot.time * (1 + lamp.quirk * 2) + lamp.quirk * 90)
      spot = exp(-(pixel.position_2d() - lamp.at).length_squared() / (radius * radius))
      (lamp.color * (spot * twinkle * strength * levels.items()[lamp.circuit])).with_alpha(0)
    },
  )
}

test "a city's windows take the colors of its own calls, and a dark city has no lights" {
  levels = power(World(:knot))
  expect levels[Int(City.alder) * 8..][..8] == [1, 1, 0, 1, 0, 1, 0, 1]
  expect levels[Int(City.larkin) * 8..][..8] == [0, 0, 0, 0, 0, 0, 0, 1]
  expect levels[Int(City.ivel) * 8..][..8].all(level => level == 0)
}
