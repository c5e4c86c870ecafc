// Puts each request to the exchange, and sets the answer playing on the map.
part of world

// How long traffic waits while the map shows an answer.
const city_refusal_seconds = 4.5
const your_refusal_seconds = 12.0
const extra_answer_seconds = 2.5

// In a rush, refusals would keep the traffic still for most of the time. So for this long after one
// has been shown on the map, the cities' others are shown only on the card, if that's free.
const rest_seconds = 9.0

const latest_count = 7

// Whether the report tells what became of a request, which dropped no connection and was refused
// only if there was no free path.
pub spec fn is_fair_report(
  report: Report,
  from: City,
  to: City,
  before: Network,
  after: Network,
) -> Bool {
  (report.from, report.to) == (from, to)
    and report.spectrum.is_true_of(after)
    and match report.outcome {
      :connected(id, colors, _) => has_gained(before, after, id, from, to)
        and keeps_connections(before, after)
        and are_built_alike(before, after)
        and report.spectrum.route == after.beams[id].route()
        and colors == after.beams[id].hops.map(hop => hop.color)
      :refused(obstacle) => identical(after, before)
        and (if spectrum.explain(after, from, to) returns refusal {
          (report.spectrum, obstacle) == (refusal.spectrum, refusal.obstacle)
        })
        and (every hops: List<Hop> { not before.can_carry(hops, from, to) })
    }
}

// Whether the chosen color was used from end to end, with no other beam touched, if it was free
// along some route.
spec fn honors_choice(report: Report, chosen: Color?, before: Network, after: Network) -> Bool {
  every stops: List<City> {
    if chosen is some(color) and before.is_clear_route(stops, report.from, report.to, color) {
      report.outcome is :connected(id, _, _)
        and after.beams[id].is_all(color)
        and (every other, beam in before.beams { after.beams.get(other) == beam })
    }
  }
}

// A person's own request. The world doesn't keep their choice of color, so the cities' calls, the
// redials and what's saved know nothing of it.
pub fn World.request(edit self, from: City, to: City, chosen: Color? = none) {
  require from != to
  claim @report is some(shown) and is_fair_report(shown, from, to, old @network, @network)
  claim @report is some(shown) and honors_choice(shown, chosen, old @network, @network)
  claim @report is some(shown)
    and shown.is_opened_by_you
    and (if shown.outcome is :connected(id, _, _) { @is_yours(id) })
  claim keeps_lasting_beams(old self, self)
  claim if not old @may_retune {
    every id, beam in old @network.beams { @network.beams.get(id) == beam }
  }

  // A favorite is drawn even if a color is chosen, or the choice would change the cities' next
  // calls.
  report = @dial(Request { from, to, chosen, favorite: @traffic.any_color() }, :person)
  @present(report)
}

// A person's answer always gets the card, and a refusal the map too.
fn World.present(edit self, report: Report) {
  if report.outcome is :refused(_) {
    @show_gaps(report, your_refusal_seconds)
  } else {
    @held_until += extra_answer_seconds
  }

  @report = report
}

// A call that a city makes by itself.
fn World.put_through(edit self, request: Request) {
  claim keeps_lasting_beams(old self, self)
  claim keeps_connections(old @network, @network)
  claim every id, _ in @network.beams {
    (old @network).beams.has(id) or has_gained(old @network, @network, id, request.from, request.to)
  }

  claim keeps_your_card(old self, self)

  report = @dial(request, :city)
  @tally.add(report.outcome)
  if report.outcome is not :refused(_) { return @prosper() }
  if @time >= @resting_until { @show_gaps(report, city_refusal_seconds) }
  if @card()?.is_opened_by_you != true { @report = report }
}

fn World.dial(edit self, request: Request, owner: Owner) -> Report {
  claim is_fair_report(result, request.from, request.to, old @network, @network)
  claim honors_choice(result, request.chosen, old @network, @network)
  claim if not old @may_retune {
    every id, beam in old @network.beams { @network.beams.get(id) == beam }
  }

  @connect(request, owner) else @refuse(request, owner)
}

// A request, and whose its beam is to be.
data Order { request: Request, owner: Owner }

// Whether every connection is kept with its owner, and each new one answers one of the orders.
spec fn adds_only(orders: [Order], before: World, after: World) -> Bool {
  keeps_connections(before.network, after.network)
    and (every id, beam in after.network.beams {
      if before.network.beams.has(id) {
        after.traffic.owner_of(id) == before.traffic.owner_of(id)
      } else {
        any order in orders {
          (order.request.from, order.request.to) == (beam.from, beam.to)
            and order.owner == after.traffic.owner_of(id)
        }
      }
    })
}

// Returns none, and reports nothing, if the exchange finds no way.
fn World.connect(edit self, request: Request, owner: Owner) -> Report? {
  claim if result is some(report) {
    is_fair_report(report, request.from, request.to, old @network, @network)
      and honors_choice(report, request.chosen, old @network, @network)
      and report.is_opened_by_you == (owner == :person)
  } else {
    identical(@network, old @network)
      and (every hops: List<Hop> { not @network.can_carry(hops, request.from, request.to) })
  }

  claim adds_only([Order { request, owner }], old self, self)
  claim result is none or result?.outcome is some(:connected(_, _, _))
  claim if not old @may_retune {
    every id, beam in old @network.beams { @network.beams.get(id) == beam }
  }

  claim @on_map is none

  @hide_gaps()
  for _, edit light in @lights { light.catch_up(@time) }
  accepted = try exchange.answer(edit @network, Request { ..request, may_retune: @may_retune })
  @traffic.begin(accepted.id, owner)
  @show_accepted(accepted)
  (seen, outcome) = @describe(accepted.id, accepted.retunes.size)
  @log(request, owner, seen, outcome)
}

fn World.refuse(edit self, request: Request, owner: Owner) -> Report {
  refusal = spectrum.explain(@network, request.from, request.to)
  for city in [request.from, request.to] {
    @flashes.push(Flash { cause: :refusal, city, due: @time })
  }

  @log(request, owner, refusal.spectrum, :refused(refusal.obstacle))
}

fn World.log(
  edit self,
  request: Request,
  owner: Owner,
  seen: Spectrum,
  outcome: Outcome,
) -> Report {
  is_missed = outcome is :connected(_, colors, _) and colors.any(color => request.chosen != color)
  report = Report {
    from: request.from,
    to: request.to,
    spectrum: seen,
    outcome,
    missed: if is_missed { request.chosen } else { none },
    is_opened_by_you: owner == :person,
    made_at: @time,
  }

  @latest.insert(0, report)
  @latest.truncate(latest_count)
  report
}

fn World.describe(self, id: BeamId, retuned: Size) -> (Spectrum, Outcome) {
  beam = @beam(id)
  (Spectrum.along(@network, beam.route()), :connected(id, beam.hops.map(hop => hop.color), retuned))
}

// What the card shows. A beam's card follows the beam, and closes when that ends.
pub fn World.card(self) -> Report? {
  claim match @report {
    none => result is none
    some(opened) => if opened.outcome is :connected(id, _, _) {
      (result is not none) == @network.beams.has(id)
        and (if result is some(shown) {
          (shown.from, shown.to, shown.is_opened_by_you)
              == (opened.from, opened.to, opened.is_opened_by_you)
            and shown.outcome is :connected(shown_id, colors, _)
            and shown_id == id
            and colors == @network.beams[id].hops.map(hop => hop.color)
            and shown.spectrum.route == @network.beams[id].route()
            and shown.spectrum.is_true_of(@network)
        })
    } else {
      identical(result, some(opened))
    }
  }

  report = try @report
  :connected(id, _, retuned) = report.outcome else return report
  if not @network.beams.has(id) { return none }
  (seen, outcome) = @describe(id, retuned)
  Report { ..report, spectrum: seen, outcome }
}

// Reports on a beam that's already lit.
pub fn World.inspect(edit self, id: BeamId) {
  @hide_gaps()
  (seen, outcome) = @describe(id, 0)
  Beam { from, to, .. } = @beam(id)
  @report = Report { from, to, spectrum: seen, outcome, is_opened_by_you: true, made_at: @time }
  @held_until = max(@held_until, @time + extra_answer_seconds)
}

// Closes the report, and lets traffic go on if it was waiting for that.
pub fn World.dismiss(edit self) {
  @hide_gaps()
  @report = none
}

// Traffic stops, so that the gaps stay true for as long as they're on the map.
fn World.show_gaps(edit self, refusal: Report, seconds: F64) {
  @on_map = refusal
  @held_until = @time + seconds
  @resting_until = @held_until + rest_seconds
}

pub fn World.hide_gaps(edit self) {
  if @is_showing_gaps() { @held_until = @time }
  @on_map = none
}

// The beams that made room slide aside one after another, and then the new one shoots out.
fn World.show_accepted(edit self, accepted: Accepted) {
  var cue = @time
  for change in accepted.retunes {
    edit moved = @lights.get(change.beam) else panic("every beam has a light")
    moved.retune(change, cue)
    cue += slide_seconds
  }

  light = Light { beam: @beam(accepted.id), lit_at: cue }
  (first, last) = (light.beam.hops[0], light.beam.hops[light.beam.hops.size - 1])
  arrival = light.arrival(@ribbons)
  @flashes.push(Flash { cause: :departure, city: first.from, color: first.color, due: cue })
  @flashes.push(Flash { cause: :arrival, city: last.to, color: last.color, due: arrival })
  @lights[accepted.id] = light
  @held_until = cue
}

pub fn World.hang_up(edit self, id: BeamId) {
  claim every other, beam in old @network.beams {
    if other == id {
      not @network.beams.has(id)
    } else {
      @network.beams.get(other) == beam
        and @traffic.owner_of(other) == (old @traffic).owner_of(other)
    }
  }

  @hide_gaps()
  @network.hang_up(id)
  @traffic.forget(id)
  if edit @lights.get(id) is some(light) and light.ended_at is none { light.ended_at = @time }
}
