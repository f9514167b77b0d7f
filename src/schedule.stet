// When each request was made, and what came before what in each run.

import ./locks { Request }
import ./makings { Making, MakingIndex }
import ./precedence { Precedence }
import ./timeline { RunId, Timeline }

pub type Schedule {
  makings: MakingIndex,
  runs: Map<RunId, Precedence>,

  // This serves for each run that had no starts or joins.
  unordered: Precedence,
  pub readonly timeline: ProofOnly<Timeline>,
}

// It's none if there were no starts or joins, since nothing is then kept apart.
pub fn Schedule.of(timeline: Timeline) -> Schedule? {
  if timeline.handoffs.logs.is_empty() { return none }
  var runs = Map<RunId, Precedence>()
  for run, log in timeline.handoffs.logs { runs[run] = Precedence.of(log) }
  Schedule {
    makings: MakingIndex.of(timeline.makings),
    runs,
    unordered: Precedence.of([]),
    timeline: proof_only(timeline),
  }
}

pub fn Schedule.precedence(self, run: RunId) -> read Precedence { @runs.get(run) else @unordered }

// Each making of the request, in order.
pub fn Schedule.makings_of(self, request: Request) -> List<Making> {
  @makings.get(request).sorted_by(making => (making.run, making.time))
}
