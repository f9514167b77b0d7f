// Why a request that's found is kept apart from all the others.

part of isolated_by_joins

spec fn is_apart_in_component(
  request: Request,
  requests: [read Request],
  components: [u32],
  timeline: Timeline,
) -> Bool {
  every other in requests {
    components.get(other.wanted.lock) != components.get(request.wanted.lock)
      or other == request
      or are_kept_apart(timeline, request, other)
  }
}

spec fn is_apart_from_all(request: Request, requests: [read Request], timeline: Timeline) -> Bool {
  requests.has(request)
    and every other in requests { other == request or are_kept_apart(timeline, request, other) }
}

spec fn has_making(runs: Map<RunId, Run>, at: Size, request: Request, making: Making) -> Bool {
  runs.get(making.run) is some(run) and run.requests.has(at) and run.makings.has(MakingOf {
    request: at,
    point: Point { task: request.task, time: making.time },
  })
}

// Whether each making of the first `count` requests is here.
spec fn has_makings(
  runs: Map<RunId, Run>,
  requests: [read Request],
  count: Int,
  timeline: Timeline,
) -> Bool {
  every at: Size, making: Making {
    if at < min(count, requests.size) and was_made(timeline, requests[at], making) {
      has_making(runs, at, requests[at], making)
    }
  }
}

// Whether each run had the requests that it says.
spec fn has_only(runs: Map<RunId, Run>, requests: [read Request], timeline: Timeline) -> Bool {
  every id, run in runs {
    every at in run.requests {
      at < requests.size and any making: Making {
        was_made(timeline, requests[at], making) and making.run == id
      }
    }
  }
}

spec fn has_unordered_on_side(
  requests: Set<Size>,
  makings: [MakingOf],
  side: Side,
  log: [Handoff],
) -> Bool {
  every j in 0..makings.size {
    every i in 0..j {
      requests.has(makings[j].request) or is_on(log, makings[i].point, side, makings[j].point)
    }
  }
}

spec fn has_unordered(requests: Set<Size>, makings: [MakingOf], log: [Handoff]) -> Bool {
  every a in makings {
    every b in makings {
      a.request == b.request or requests.has(a.request) or are_in_order(log, a.point, b.point)
    }
  }
}

proof fn is_kept_apart(
  runs: Map<RunId, Run>,
  requests: [read Request],
  unordered: Set<Size>,
  ours: Size,
  theirs: Size,
  timeline: Timeline,
) {
  require max(ours, theirs) < requests.size and ours != theirs and not unordered.has(ours)
  require has_makings(runs, requests, requests.size, timeline)
    and has_only(runs, requests, timeline)
  require every id, run in runs {
    has_unordered(unordered, run.makings, timeline.handoffs.of(id))
  }

  require any _, run in runs { run.requests.has(ours) and run.requests.has(theirs) }
  claim are_kept_apart(timeline, requests[ours], requests[theirs])
}

proof fn was_in_some_run(
  runs: Map<RunId, Run>,
  requests: [read Request],
  at: Size,
  timeline: Timeline,
) {
  require at < requests.size and timeline.makings.requests.has(requests[at])
  require has_makings(runs, requests, requests.size, timeline)
  claim any _, run in runs { run.requests.has(at) }
}
