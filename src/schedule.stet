// When each request was made, and what came before what in each run.

import ./deadlocks { are_kept_apart, was_made }
import ./handoffs { is_point }
import ./locks { Request }
import ./makings { Making, MakingIndex }
import ./precedence { Precedence }
import ./timeline { RunId, Timeline }

pub type Schedule {
  makings: MakingIndex,
  runs: Map<RunId, Precedence>,

  // This serves for each run that had no starts or joins.
  unordered: Precedence,
  pub readonly timeline: ProofOnly<Timeline>,
}
  claim @makings.is_of(@timeline.makings)
  claim @unordered.log.is_empty() and @unordered.is_complete()
  claim every run: RunId {
    if @runs.get(run) is some(precedence) {
      precedence.log == @timeline.handoffs.of(run) and precedence.is_complete()
    } else {
      @timeline.handoffs.of(run).is_empty()
    }
  }

// It's none if there were no starts or joins, since nothing is then kept apart.
pub fn Schedule.of(timeline: Timeline) -> Schedule? {
  claim suits(result, timeline)

  if timeline.handoffs.logs.is_empty() { return none }
  var runs = Map<RunId, Precedence>()
  for run, log in timeline.handoffs.logs { runs[run] = Precedence.of(log) }
  Schedule {
    makings: MakingIndex.of(timeline.makings),
    runs,
    unordered: Precedence.of([]),
    timeline: proof_only(timeline),
  }
}

pub fn Schedule.precedence(self, run: RunId) -> read Precedence {
  claim result.log == @timeline.handoffs.of(run) and result.is_complete()

  @runs.get(run) else @unordered
}

// Each making of the request, in order.
pub fn Schedule.makings_of(self, request: Request) -> List<Making> {
  claim every making: Making { result.has(making) == was_made(@timeline, request, making) }
  claim every making in result {
    is_point(@timeline.handoffs.of(making.run), request.task, making.time)
  }

  claim if @timeline.makings.requests.has(request) { not result.is_empty() }
  claim every j in 0..result.size {
    every i in 0..j {
      result[i].run != result[j].run or result[i].time <= result[j].time
    }
  }

  @makings.get(request).sorted_by(making => (making.run, making.time))
}

// Whether it's that timeline's schedule, or else the timeline keeps no two tasks' requests apart.
pub spec fn suits(schedule: Schedule?, timeline: Timeline) -> Bool {
  if schedule is some(known) { return identical(known.timeline, timeline) }
  every a: Request, b: Request { a.task == b.task or not are_kept_apart(timeline, a, b) }
}
