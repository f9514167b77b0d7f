// Why a request that's found is kept apart from all the others.

part of lone_requests

pub spec fn is_lone(request: Request, requests: [read Request], timeline: Timeline) -> Bool {
  requests.has(request)
    and every other in requests { other == request or are_kept_apart(timeline, request, other) }
}

spec fn has_turn(runs: Map<RunId, Run>, at: Size, request: Request, making: Making) -> Bool {
  runs.get(making.run) is some(run)
    and run.requests.has(at)
    and run.turns.has(Turn { request: at, point: Point { task: request.task, time: making.time } })
}

// Whether each making of the first `count` requests is here.
spec fn has_turns(
  runs: Map<RunId, Run>,
  requests: [read Request],
  count: Int,
  timeline: Timeline,
) -> Bool {
  every at: Size, making: Making {
    if at < min(count, requests.size) and was_made(timeline, requests[at], making) {
      has_turn(runs, at, requests[at], making)
    }
  }
}

// Whether each run had the requests that it says.
spec fn has_only(runs: Map<RunId, Run>, requests: [read Request], timeline: Timeline) -> Bool {
  every id, run in runs {
    every at in run.requests {
      at < requests.size and any making: Making {
        was_made(timeline, requests[at], making) and making.run == id
      }
    }
  }
}

spec fn has_unordered(requests: Set<Size>, turns: [Turn], side: Side, log: [Handoff]) -> Bool {
  every j in 0..turns.size {
    every i in 0..j {
      requests.has(turns[j].request) or is_on(log, turns[i].point, side, turns[j].point)
    }
  }
}

spec fn has_overlapping(requests: Set<Size>, turns: [Turn], log: [Handoff]) -> Bool {
  every a in turns {
    every b in turns {
      a.request == b.request or requests.has(a.request) or are_in_order(log, a.point, b.point)
    }
  }
}

proof fn is_kept_apart(
  runs: Map<RunId, Run>,
  requests: [read Request],
  overlapping: Set<Size>,
  ours: Size,
  theirs: Size,
  timeline: Timeline,
) {
  require max(ours, theirs) < requests.size and ours != theirs and not overlapping.has(ours)
  require has_turns(runs, requests, requests.size, timeline) and has_only(runs, requests, timeline)
  require every id, run in runs {
    has_overlapping(overlapping, run.turns, timeline.handoffs.of(id))
  }

  require any _, run in runs { run.requests.has(ours) and run.requests.has(theirs) }
  claim are_kept_apart(timeline, requests[ours], requests[theirs])
}

proof fn was_in_some_run(
  runs: Map<RunId, Run>,
  requests: [read Request],
  at: Size,
  timeline: Timeline,
) {
  require at < requests.size and timeline.makings.requests.has(requests[at])
  require has_turns(runs, requests, requests.size, timeline)
  claim any _, run in runs { run.requests.has(at) }
}
