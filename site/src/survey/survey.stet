// Plays a survey's calls on copies of the network, a few at a time.
import json { Json }
import ../rules/exchange { Request }
import ../rules/network { Beam, BeamId, Network, have_same_route, keeps_connections }
import ../rules/optics { Hop }
import ../rules/spectrum
import ./calls { Call, call_count }
import ./counts { Counts }
import ./subject { Subject }

// `endings` has the time at which each call that's under way will end.
type Run {
  network: Network,
  may_retune: Bool,
  endings: Map<BeamId, F64> = Map(),
  counts: Counts = Counts(),
}
  claim @may_retune or @counts.by_retuning == 0

// Whether each of these beams is on its own fibers, and isn't due to end.
spec fn Run.keeps(self, lasting: [Beam]) -> Bool {
  every beam in lasting {
    any id, kept in @network.beams {
      not @endings.has(id) and have_same_route(beam.hops, kept.hops)
    }
  }
}

fn Run.play(edit self, call: Call) {
  claim @counts.total() == (old @counts).total() + 1 and @may_retune == old @may_retune
  claim every lasting: List<Beam> {
    if (old self).keeps(lasting) { @keeps(lasting) }
  }

  @end_calls(call.starts_at)
  @answer(call)
}

fn Run.end_calls(edit self, now: F64) {
  claim every id, beam in old @network.beams {
    if not (old @endings).has(id) { @network.beams.get(id) == beam and not @endings.has(id) }
  }

  for id in @endings.keys().filter(it => @endings.get(it) is some(end) and end <= now) {
    @network.hang_up(id)
    _ = @endings.swap_remove(id)
  }
}

fn Run.answer(edit self, call: Call) {
  // A call that has a free path is never counted as retuned or refused.
  claim every hops: List<Hop> {
    if (old @network).can_carry(hops, call.request.from, call.request.to) {
      @counts.at_once == old @counts.at_once + 1
    }
  }

  claim keeps_connections(old @network, @network)
  claim every id, _ in old @network.beams { @endings.has(id) == (old @endings).has(id) }

  request = Request { ..call.request, may_retune: @may_retune }
  if exchange.answer(edit @network, request) is some(accepted) {
    @endings[accepted.id] = call.ends_at
    @counts.add_accepted(accepted)
  } else {
    @counts.add_refused(spectrum.explain(@network, request.from, request.to).obstacle)
  }
}

pub type Survey {
  subject: Subject,
  calls: List<Call>,
  pub readonly played: Size = 0,
  with_retuning: Run,
  without_retuning: Run,
}
  claim @played <= @calls.size and @calls.size == call_count
  claim @with_retuning.counts.total() == @played and @without_retuning.counts.total() == @played
  claim @with_retuning.may_retune and not @without_retuning.may_retune
  // The lasting beams are there throughout.
  claim @with_retuning.keeps(@subject.beams) and @without_retuning.keeps(@subject.beams)

pub fn Survey.new(subject: Subject) -> Survey {
  network = subject.network()
  Survey {
    subject,
    calls: subject.demand.calls(),
    with_retuning: Run { network, may_retune: true },
    without_retuning: Run { network, may_retune: false },
  }
}

// Plays this many more calls in each run, or all that are left.
pub fn Survey.play(edit self, count: Size) {
  claim @played == min(old @played + count, call_count)

  for _ in 0..min(count, call_count - @played) {
    @with_retuning.play(@calls[@played])
    @without_retuning.play(@calls[@played])
    @played += 1
  }
}

pub type Findings {
  pub readonly subject: Subject,
  pub readonly with_retuning: Counts,
  pub readonly without_retuning: Counts,
}
  // Each call is counted exactly once in each run.
  claim @with_retuning.total() == call_count and @without_retuning.total() == call_count

pub Findings is Json

// There are none until every call has been played.
pub fn Survey.findings(self) -> Findings? {
  claim (result is not none) == (@played == call_count)
  claim if result is some(found) { found.without_retuning.by_retuning == 0 }

  if @played < call_count { return none }
  Findings {
    subject: @subject,
    with_retuning: @with_retuning.counts,
    without_retuning: @without_retuning.counts,
  }
}

pub fn Findings.counts(self, may_retune: Bool) -> Counts {
  if may_retune { @with_retuning } else { @without_retuning }
}
