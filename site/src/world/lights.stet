// How a beam looks from moment to moment: it shoots out from its caller, and drains away at the
// end.
import shading { Vec2, mix, saturate, smoothstep }
import ../rules/network { Beam, Retune }
import ../rules/optics { Color, Fiber }
import ./curves { Curve, Track }
import ./places { place_of }
import ./ribbons { Ribbon, lane_of }

// How fast a beam's two ends travel, in kilometers a second.
pub const light_speed: F32 = 900

// By this long after a hang-up, even the longest beam has faded.
const drain_seconds = 2.0

pub const slide_seconds = 1.1

// The network retunes a beam in an instant, and the picture then shows it sliding across.
pub data Slide { change: Retune, from: Color, starts_at: F64 }

// The times are the world's. `beam` is as the network has it, after all of the slides.
pub data Light { beam: Beam, lit_at: F64, ended_at: F64? = none, slides: List<Slide> = [] }

pub fn Light.retune(edit self, change: Retune, starts_at: F64) {
  @slides.push(Slide { change, from: @beam.hops[change.start].color, starts_at })
  @beam.hops = change.applied_to(@beam.hops)
}

// Skips whatever is still to be shown, so that the light is just where its beam is.
pub fn Light.catch_up(edit self, time: F64) {
  @slides.clear()
  @lit_at = min(@lit_at, time)
}

fn Slide.progress(self, time: F64) -> F32 { saturate(F32((time - @starts_at) / slide_seconds)) }

// The lane that a hop is in. Working backward undoes each slide that hasn't finished.
fn Light.lane_at(self, hop: Size, time: F64) -> F32 {
  var lane = lane_of(@beam.hops[hop].color)
  for _, slide in reverse @slides {
    if slide.change.start <= hop < slide.change.end {
      lane = mix(lane_of(slide.from), lane, smoothstep(0.2, 0.85, slide.progress(time)))
    }
  }

  lane
}

// A beam shines while it slides. This rises from 0 to 1 and falls back.
pub fn Light.lift(self, time: F64) -> F32 {
  @slides.map(slide => smoothstep(0.5, 0.3, (slide.progress(time) - 0.5).abs())).max() else 0
}

// A piece of a beam: along one fiber, or across one city. Its lane, and so its color, goes from
// `first_lane` to `last_lane`. `start` is its distance from the caller.
pub data Leg { track: Track, first_lane: F32, last_lane: F32, start: F32 = 0, fiber: Fiber? = none }

pub fn Light.is_gone(self, time: F64) -> Bool {
  @ended_at is some(ended) and time > ended + drain_seconds
}

pub fn Light.brightness(self, time: F64) -> F32 {
  saturate(F32((@ended_at else time) + drain_seconds - time))
}

// The distances from the caller between which the beam is lit.
pub fn Light.lit_span(self, time: F64) -> (F32, F32) {
  (F32(time - (@ended_at else time)) * light_speed, F32(time - @lit_at) * light_speed)
}

pub fn Light.legs(self, ribbons: Map<Fiber, Ribbon>, time: F64) -> List<Leg> {
  along_fibers = List.filled_by(@beam.hops.size, i => {
    hop = @beam.hops[i]
    ribbon = ribbons.get(hop.fiber()) else panic("every fiber has a ribbon")
    lane = @lane_at(i, time)
    Leg {
      track: ribbon.track(lane, hop.from),
      first_lane: lane,
      last_lane: lane,
      fiber: hop.fiber(),
    }
  })

  join_up(along_fibers, place_of(@beam.from), place_of(@beam.to))
}

// When the head of the beam reaches its far end.
pub fn Light.arrival(self, ribbons: Map<Fiber, Ribbon>) -> F64 {
  @lit_at + F64(@legs(ribbons, @lit_at).sum(leg => leg.track.curve.length()) / light_speed)
}

// Adds the legs inside the cities, and measures where each leg starts.
fn join_up(along_fibers: [Leg], from: Vec2, to: Vec2) -> List<Leg> {
  var legs = List<Leg>()
  for i, leg in along_fibers {
    legs.push(if i == 0 { leg.entrance(from) } else { along_fibers[i - 1].bridge_to(leg) })
    legs.push(leg)
  }

  legs.push(along_fibers[along_fibers.size - 1].exit(to))
  for i in 1..legs.size { legs[i].start = legs[i - 1].end() }
  legs
}

pub fn Leg.end(self) -> F32 { @start + @track.curve.length() }

fn Leg.bridge_to(self, next: Leg) -> Leg {
  curve = Curve.joining(
    @track.point(1),
    @track.curve.heading(1),
    next.track.point(0),
    next.track.curve.heading(0),
  )
  Leg { track: Track { curve }, first_lane: @last_lane, last_lane: next.first_lane }
}

fn Leg.entrance(self, center: Vec2) -> Leg {
  outward = (@track.point(0) - center).normalize_or_zero()
  curve = Curve.joining(center, outward, @track.point(0), @track.curve.heading(0))
  Leg { track: Track { curve }, first_lane: @first_lane, last_lane: @first_lane }
}

fn Leg.exit(self, center: Vec2) -> Leg {
  backward = Leg { ..self, track: @track.reversed() }.entrance(center)
  Leg { ..backward, track: backward.track.reversed() }
}
