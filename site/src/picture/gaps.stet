// A refused request, on the map. Each gap along its route is a hollow tube, and a probe of light
// runs through them from the caller. A cross marks where each color is stopped.
import gpu
import graphics { RenderPass }
import shading { Quad, Rgb, Rgba, Vec2, abs, exp, fract, modulo, smoothstep, vec2, white }
import ../rules/optics { Color }
import ../rules/spectrum { Spectrum }
import ../world/curves { Track }
import ../world/ribbons { lane_of }
import ../world/world { World }
import ./paint { Shot, band_corners, hue }

const tube_radius: F32 = 3.3
const cross_radius: F32 = 5

// Where on its fiber a cross is drawn, as a value of `t`.
const cross_position: F32 = 0.28
const probe_fibers_a_second: F32 = 1.8

// `probe` is how far the probe has come, in fibers from the start of this one. It lights only the
// gaps that it can reach.
data Gap { track: Track, color: Rgb, probe: F32, is_reached: Bool }
data Cross { at: Vec2, color: Rgb, probe: F32 }

pub fn draw(edit pass: RenderPass, world: World, shot: Shot) {
  report = world.on_map else return
  (tubes, crosses) = shapes_of(report.spectrum, F32(world.time - report.made_at), world)
  (gaps, focus) = (gpu.Buffer.of(tubes), world.focus)
  pass.draw(
    :triangle_strip,
    band_corners,
    gaps.size,
    :premultiplied,
    (corner, i) => shot.band_corner(gaps.items()[i].track, corner, tube_radius),
    (_, at, i) => (gaps.items()[i].light_at(at, shot) * focus).with_alpha(0),
  )
  pass.draw_quads(
    gpu.Buffer.of(crosses),
    :premultiplied,
    cross => Quad.square(cross.at, cross_radius * 2.4),
    (pixel, cross) => cross.color_at(pixel.position_2d() - cross.at, shot) * focus,
  )
}

fn shapes_of(spectrum: Spectrum, age: F32, world: World) -> (List<Gap>, List<Cross>) {
  var gaps = List<Gap>(), crosses = List<Cross>()
  progress = modulo(age * probe_fibers_a_second, F32(spectrum.gaps.size) + 1)
  for i, fiber in spectrum.route.fibers() {
    ribbon = world.ribbons.get(fiber) else panic("gaps are hidden before a fiber is removed")
    probe = progress - F32(i)
    for color in Color.all {
      track = ribbon.track(lane_of(color), spectrum.route.stops[i])
      light = hue(lane_of(color))
      match spectrum.slot(i, color) {
        :reached => gaps.push(Gap { track, color: light, probe, is_reached: true })
        :stranded => gaps.push(Gap { track, color: light, probe, is_reached: false })
        :blocking => crosses.push(Cross { at: track.point(cross_position), color: light, probe })
        :taken => {}
      }
    }
  }

  (gaps, crosses)
}

fn Gap.light_at(self, at: Vec2, shot: Shot) -> Rgb {
  length = @track.curve.length()
  past_end = max(abs(at.x - 0.5) * length - (length / 2 - 14), 0.0)
  outside = vec2(past_end, at.y).length() - tube_radius * @track.spread(at.x) / @track.swell
  wall = shot.coverage(abs(outside) - max(0.6, shot.pixel * 0.5))
  if not @is_reached {
    dashes = smoothstep(0.36, 0.26, abs(fract(at.x * length / 11) - 0.5))
    return @color * (wall * dashes * 2.2 + shot.coverage(outside) * 0.06)
  }

  behind_probe = @probe - at.x
  comet = exp(max(behind_probe, 0.0) * -5) * smoothstep(-0.01, 0.01, behind_probe)
  @color * (wall * 2.2)
    + (@color * (0.1 + comet * 4) + white * comet.powi(6)) * shot.coverage(outside)
}

// A cross flares as the probe runs into it.
fn Cross.color_at(self, offset: Vec2, shot: Shot) -> Rgba {
  since_hit = @probe - cross_position
  flare = exp(max(since_hit, 0.0) * -3) * smoothstep(-0.05, 0, since_hit)
  folded = offset.abs() / (1 + flare * 0.5)
  along = min((folded.x + folded.y) / 2, cross_radius * 0.72)
  outside = (folded - along).length() - 1.1
  light = @color.mix(white, 0.35) * (shot.coverage(outside) * (1.8 + flare * 6))
  light.with_alpha(shot.coverage(outside - 1.8))
}
