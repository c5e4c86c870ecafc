// All that's happening on the map. It's plain data, and knows nothing of the page or the GPU.
import shading { mix }
import ../rules/cities { City }
import ../rules/exchange { Accepted, Request }
import ../rules/network { Beam, BeamId, Network }
import ../rules/optics { Fiber }
import ../rules/spectrum { Spectrum }
import ./flashes { Flash }
import ./lights { Light, slide_seconds }
import ./places { place_of }
import ./reports { Outcome, Report, Tally }
import ./ribbons { Ribbon, lane_of, open_swell, resting_swell }
import ./scenes { Scene }
import ./traffic { Traffic }

// Traffic runs for this long before a scene is shown, so that it opens on a busy map.
const warm_up_seconds = 45

// How long traffic waits after a refusal, and how much longer after a person's own request.
const refusal_seconds = 4.5
const extra_refusal_seconds = 8.0
const extra_answer_seconds = 2.5

// `time` is in seconds since the scene began. There's a light for each beam, and for those that
// have just ended. Traffic stands still until `held_until`, so that one thing is shown at a time.
pub type World {
  pub readonly scene: Scene,
  pub readonly network: Network,
  pub readonly cities: List<City>,
  pub readonly ribbons: Map<Fiber, Ribbon>,
  pub readonly lights: Map<BeamId, Light> = Map(),
  pub readonly traffic: Traffic,
  pub readonly flashes: List<Flash> = [],
  pub readonly tally: Tally = Tally {},
  pub readonly report: Report? = none,
  pub readonly is_showing_gaps: Bool = false,
  pub readonly focus: F32 = 0,
  pub may_retune: Bool = true,
  pub readonly time: F64 = 0.0,
  held_until: F64 = 0.0,
}

pub fn World.new(scene: Scene, seed: Int = 1) -> World {
  network = scene.network()
  var world = World {
    scene,
    network,
    cities: scene.cities(),
    ribbons: Map.of(network.fibers, fiber => (fiber, Ribbon.of(fiber))),
    traffic: Traffic(scene.pace, seed),
  }

  world.warm_up()
  world
}

// Runs the traffic unseen, and then gives each beam a light that has been on for a while.
fn World.warm_up(edit self) {
  for _ in 0..warm_up_seconds * 4 { @run_traffic(0.25) }
  @lights = Map.of(@network.beams.keys(), id => (id, Light { beam: @beam(id), lit_at: -10.0 }))
  @flashes.clear()
  @dismiss()
  (@tally, @held_until) = (Tally {}, 0.0)
}

fn World.beam(self, id: BeamId) -> Beam {
  @network.beams.get(id) else panic("there's no such beam")
}

pub fn World.step(edit self, seconds: F64) {
  @time += seconds
  if @time >= @held_until { @run_traffic(seconds) }
  @ease(F32(seconds))
  time = @time
  @lights.retain((_, light) => not light.is_gone(time))
  @flashes.retain(flash => flash.progress(time) < 1)
}

// The ribbons of a refused route open up, and `focus` rises to 1 so that the rest can be dimmed.
fn World.ease(edit self, seconds: F32) {
  (share, opened) = (1 - (seconds * -6).exp(), @refused_fibers())
  @focus = mix(@focus, if @is_showing_gaps { 1 } else { 0 }, share)
  for fiber, edit ribbon in @ribbons {
    ribbon.swell =
      mix(ribbon.swell, if opened.has(fiber) { open_swell } else { resting_swell }, share)
  }
}

pub fn World.refused_fibers(self) -> List<Fiber> {
  if @is_showing_gaps and @report is some(report) { report.spectrum.route.fibers() } else { [] }
}

fn World.run_traffic(edit self, seconds: F64) {
  if @traffic.pace != :off { @is_showing_gaps = false }
  for id in @traffic.advance(seconds, @network) { @hang_up(id) }
  request = @traffic.next_call(@network) else return
  report = @dial(request, is_yours: false)
  @tally.add(report.outcome)
  if report.outcome is :refused(_) { @report = report }
}

// ## Requests

// A person's own request.
pub fn World.request(edit self, from: City, to: City) {
  require from != to

  @report = @dial(Request { from, to, favorite: @traffic.any_color() }, is_yours: true)
  @held_until += if @is_showing_gaps { extra_refusal_seconds } else { extra_answer_seconds }
}

fn World.dial(edit self, request: Request, is_yours: Bool = false) -> Report {
  for _, edit light in @lights { light.catch_up(@time) }
  (seen, outcome) = match exchange.answer(edit @network, Request {
    ..request,
    may_retune: @may_retune,
  }) {
    some(accepted) => @accept(accepted)
    none => @refuse(request)
  }

  @is_showing_gaps = outcome is :refused(_)
  Report { from: request.from, to: request.to, spectrum: seen, outcome, is_yours, made_at: @time }
}

fn World.accept(edit self, accepted: Accepted) -> (Spectrum, Outcome) {
  @traffic.begin(accepted.id)
  @show_accepted(accepted)
  beam = @beam(accepted.id)
  colors = beam.hops.map(hop => hop.color)
  (Spectrum.along(@network, beam.route()), :connected(accepted.id, colors, accepted.retunes.size))
}

// Traffic stops, so that the gaps that are shown stay true for as long as they're on the map.
fn World.refuse(edit self, request: Request) -> (Spectrum, Outcome) {
  refusal = spectrum.explain(@network, request.from, request.to)
  @held_until = @time + refusal_seconds
  for city in [request.from, request.to] {
    @flashes.push(Flash { at: place_of(city), radius: 70, due: @time })
  }

  (refusal.spectrum, :refused(refusal.obstacle))
}

// Closes the report, and lets traffic go on if it was waiting for that.
pub fn World.dismiss(edit self) {
  @hide_gaps()
  @report = none
}

fn World.hide_gaps(edit self) {
  if @is_showing_gaps { @held_until = @time }
  @is_showing_gaps = false
}

// The beams that made room slide aside one after another, and then the new one shoots out.
fn World.show_accepted(edit self, accepted: Accepted) {
  var cue = @time
  for change in accepted.retunes {
    edit moved = @lights.get(change.beam) else panic("every beam has a light")
    moved.retune(change, cue)
    cue += slide_seconds
  }

  light = Light { beam: @beam(accepted.id), lit_at: cue }
  (first, last) = (light.beam.hops[0], light.beam.hops[light.beam.hops.size - 1])
  @flashes.push(Flash {
    at: place_of(first.from),
    lane: lane_of(first.color),
    radius: 52,
    due: cue,
  })

  @flashes.push(Flash {
    at: place_of(last.to),
    lane: lane_of(last.color),
    radius: 85,
    due: light.arrival(@ribbons),
  })

  @lights[accepted.id] = light
  @held_until = cue
}

pub fn World.hang_up(edit self, id: BeamId) {
  @hide_gaps()
  @network.hang_up(id)
  if edit @lights.get(id) is some(light) and light.ended_at is none { light.ended_at = @time }
}
