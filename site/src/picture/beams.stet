// The beams: threads of colored light, with pulses that run from the caller to the one who's
// called.
import gpu
import graphics { RenderPass }
import shading { Rgb, Vec2, exp, floor, fract, mix, saturate, smoothstep, white }
import ../world/curves { Track }
import ../world/hand { Hand }
import ../world/lights { Light }
import ../world/world { World }
import ./paint { Shot, band_corners, hue }

const pulse_spacing: F32 = 74
const pulse_speed: F32 = 115
const half_width: F32 = 6

// One leg of a beam. `start`, `end`, `tail` and `head` are distances from the caller, and the beam
// is lit between the last two. `pace` is how fast its pulses run, and `lift` how much it shines.
data Strand {
  track: Track,
  first_lane: F32,
  last_lane: F32,
  start: F32,
  end: F32,
  tail: F32,
  head: F32,
  pace: F32,
  brightness: F32,
  lift: F32,
}

pub fn draw(edit pass: RenderPass, world: World, hand: Hand, shot: Shot) {
  var all = List<Strand>()
  for id, light in world.lights {
    all.append(strands_of(light, shading.random(id), hand.pointed_beam() == id, world))
  }

  strands = gpu.Buffer.of(all)
  pass.draw(
    :triangle_strip,
    band_corners,
    strands.size,
    :premultiplied,
    (corner, i) => shot.band_corner(strands.items()[i].track, corner, half_width),
    (_, at, i) => strands.items()[i].light_at(at, shot).with_alpha(0),
  )
}

// `quirk` runs from 0 to 1, and keeps the pulses of neighboring beams out of step.
fn strands_of(light: Light, quirk: F32, is_pointed_at: Bool, world: World) -> List<Strand> {
  (tail, head) = light.lit_span(world.time)
  refused = world.refused_fibers()
  light.legs(world.ribbons, world.time).map(leg => Strand {
    track: leg.track,
    first_lane: leg.first_lane,
    last_lane: leg.last_lane,
    start: leg.start,
    end: leg.end(),
    tail,
    head,
    pace: pulse_speed * (0.8 + quirk * 0.5),
    brightness: light.brightness(world.time) * mix(
      1,
      if leg.fiber is some(fiber) and refused.has(fiber) { 0.17 } else { 0.09 },
      world.focus,
    ),
    lift: if is_pointed_at { 0.8 } else { light.lift(world.time) },
  })
}

fn Strand.light_at(self, at: Vec2, shot: Shot) -> Rgb {
  distance = mix(@start, @end, at.x)
  is_lit = smoothstep(0, 4, @head - distance) * smoothstep(-60, 0, distance - @tail)
  flare = exp(min(distance - @head, 0.0) / 45)
  pulse = @pulse_at(distance, shot.time)

  // The thread is never drawn thinner than a pixel, or it would break up when the map is small.
  width = max(1.15 + pulse * 0.9 + flare * 1.4 + @lift * 0.9, shot.pixel * 0.7)
    * mix(0.62, 1, saturate(@track.spread(at.x) - 1))
  profile = exp(-(at.y / width).powi(2))
  color = hue(mix(@first_lane, @last_lane, smoothstep(0.3, 0.7, at.x)))
  core = white * ((pulse.powi(3) * 0.7 + flare * 2.5 + @lift * 0.8) * profile.powi(2))
  (color * (0.62 + pulse * 2.6 + flare * 4 + @lift * 3) + core) * (profile * is_lit * @brightness)
}

// Pulses are comets with a sharp front. Some are left out, so that a beam seems to carry a message.
fn Strand.pulse_at(self, distance: F32, time: F32) -> F32 {
  phase = (distance - time * @pace) / pulse_spacing
  is_sent = shading.step(0.28, shading.noise(shading.vec2(floor(phase), floor(@pace))))
  fract(phase).powi(4) * smoothstep(1, 0.94, fract(phase)) * 1.3 * is_sent
}
