// Plays a survey's calls on copies of the network, a few at a time.
import json { Json }
import ../rules/exchange { Request }
import ../rules/network { BeamId, Network }
import ../rules/spectrum
import ./calls { Call, call_count }
import ./counts { Counts }
import ./subject { Subject }

// `endings` has the time at which each call that's under way will end.
type Run {
  network: Network,
  may_retune: Bool,
  endings: Map<BeamId, F64> = Map(),
  counts: Counts = Counts(),
}

fn Run.play(edit self, call: Call) {
  for id in @endings.keys().filter(it => @endings.get(it) is some(end) and end <= call.starts_at) {
    @network.hang_up(id)
    _ = @endings.swap_remove(id)
  }

  request = Request { ..call.request, may_retune: @may_retune }
  if exchange.answer(edit @network, request) is some(accepted) {
    @endings[accepted.id] = call.ends_at
    @counts.add_accepted(accepted)
  } else {
    @counts.add_refused(spectrum.explain(@network, request.from, request.to).obstacle)
  }
}

pub type Survey {
  subject: Subject,
  calls: List<Call>,
  pub readonly played: Size = 0,
  with_retuning: Run,
  without_retuning: Run,
}
  claim @played <= @calls.size and @calls.size == call_count
  claim @with_retuning.counts.total() == @played and @without_retuning.counts.total() == @played

pub fn Survey.new(subject: Subject) -> Survey {
  network = subject.network()
  Survey {
    subject,
    calls: subject.demand.calls(),
    with_retuning: Run { network, may_retune: true },
    without_retuning: Run { network, may_retune: false },
  }
}

// Plays this many more calls in each run, or all that are left.
pub fn Survey.play(edit self, count: Size) {
  for _ in 0..min(count, call_count - @played) {
    @with_retuning.play(@calls[@played])
    @without_retuning.play(@calls[@played])
    @played += 1
  }
}

pub type Findings {
  pub readonly subject: Subject,
  pub readonly with_retuning: Counts,
  pub readonly without_retuning: Counts,
}
  // Each call is counted exactly once in each run.
  claim @with_retuning.total() == call_count and @without_retuning.total() == call_count

pub Findings is Json

// There are none until every call has been played.
pub fn Survey.findings(self) -> Findings? {
  if @played < call_count { return none }
  Findings {
    subject: @subject,
    with_retuning: @with_retuning.counts,
    without_retuning: @without_retuning.counts,
  }
}

pub fn Findings.counts(self, may_retune: Bool) -> Counts {
  if may_retune { @with_retuning } else { @without_retuning }
}
