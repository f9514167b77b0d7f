// The first and quicker of two ways to leave out harmless requests, which are those in no deadlock.
//
// A request is *isolated* if it can't wait beside any other in its component. Each of three quick
// rules finds some of those, for one reason for dismissal, without comparing requests in pairs.
// They run before any links or groups are built, so what they leave out costs nothing more.
//
// They miss a request that's dismissed for different reasons beside different others, or that can
// only wait beside some which it could never wait for. sieve.stet finds those, as *dead ends*, but
// it may take time in the square of the requests. So both are needed: the quick rules keep large,
// simple traces fast, and the sieve keeps harmless code from causing `:inconclusive`.

import ./deadlocks { can_wait_together }
import ./isolated_by_guard
import ./isolated_by_joins
import ./isolated_by_turns
import ./locks { Request }
import ./schedule { Schedule, suits }
import ./timeline { Timeline }

// What one rule leaves out can let another leave out more. Stopping costs time later, but changes
// no answer.
const most_rounds = 3

// Leaves out the isolated requests that the quick rules find.
pub fn without_isolated(
  take requests: List<read Request>,
  components: [u32],
  timeline: Timeline,
  schedule: Schedule?,
) -> List<read Request> {
  from requests, components, timeline
  proved require suits(schedule, timeline)
  proved require every request in requests {
    request.wanted.lock < components.size
      and timeline.knows(request.task)
      and timeline.makings.requests.has(request)
  }

  claim every request in result { (old requests).has(request) }
  claim every request in old requests {
    result.has(request) or is_isolated(request, old requests, components, timeline)
  }

  for _ in 0..most_rounds {
    // What has been left out is isolated among all the requests, and not just those of its round.
    invariant every request in requests { (old requests).has(request) }
    invariant every request in old requests {
      requests.has(request) or is_isolated(request, old requests, components, timeline)
    }

    count = requests.size
    spec earlier = requests
    requests = apply_each_rule(requests, components, timeline, schedule)
    proof isolation_carries_over(old requests, earlier, components, timeline)
    if requests.size == count { break }
  }

  requests
}

// Gives each quick rule one turn, among the requests that the rules before it have kept.
fn apply_each_rule(
  take requests: List<read Request>,
  components: [u32],
  timeline: Timeline,
  schedule: Schedule?,
) -> List<read Request> {
  from requests, components, timeline
  proved require suits(schedule, timeline)
  proved require every request in requests {
    request.wanted.lock < components.size
      and timeline.knows(request.task)
      and timeline.makings.requests.has(request)
  }

  claim every request in result { (old requests).has(request) }
  claim every request in old requests {
    result.has(request) or is_isolated(request, old requests, components, timeline)
  }

  overlapping = isolated_by_turns.leave_out(requests, components, timeline)
  unguarded = isolated_by_guard.leave_out(overlapping, components)
  known = schedule else return unguarded
  isolated_by_joins.leave_out(unguarded, components, known)
}

pub spec fn is_isolated(
  request: Request,
  requests: [read Request],
  components: [u32],
  timeline: Timeline,
) -> Bool {
  every other in requests {
    components.get(other.wanted.lock) != components.get(request.wanted.lock)
      or not can_wait_together(timeline, request, other)
  }
}

// A request that's isolated among those that were kept can't wait beside the others either.
proof fn isolation_carries_over(
  all: [read Request],
  kept: [read Request],
  components: [u32],
  timeline: Timeline,
) {
  require every request in all {
    kept.has(request) or is_isolated(request, all, components, timeline)
  }

  claim every request in all {
    if is_isolated(request, kept, components, timeline) {
      is_isolated(request, all, components, timeline)
    }
  }

  // Each of the others is isolated.
  prove every a in all {
    every b in all {
      can_wait_together(timeline, a, b) == can_wait_together(timeline, b, a)
    }
  } by {
    // The rules hold both ways.
    deadlocks.waiting_together_is_mutual(timeline, a, b)
  }
}
