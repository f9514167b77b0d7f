// The quick rule for starts and joins. A request is isolated if they keep it apart from all the
// others in its component, as they do the nestings of a set-up or a tear-down.

part proofs/isolated_by_joins

import ./deadlocks { are_in_order, are_kept_apart, was_made }
import ./handoffs { Handoff, Point }
import ./locks { Request }
import ./makings { Making }
import ./precedence { Precedence, Side, is_on }
import ./schedule { Schedule }
import ./timeline { RunId, Timeline }

// One making of the request at that position, within a run.
data MakingOf { request: Size, point: Point }

// The makings of one run, and the positions of the requests that it had.
type Run { makings: List<MakingOf> = [], requests: Set<Size> = Set() }

pub fn leave_out(
  take requests: List<read Request>,
  components: [u32],
  schedule: Schedule,
) -> List<read Request> {
  from requests
  proved require every request in requests {
    request.wanted.lock < components.size and schedule.timeline.makings.requests.has(request)
  }

  claim every request in result { requests.has(request) }
  claim every request in requests {
    result.has(request) or is_apart_in_component(request, requests, components, schedule.timeline)
  }

  var isolated = Set<Request>()
  for component, team in requests.group_by(request => components.get(request.wanted.lock)) {
    invariant every request in isolated {
      is_apart_in_component(request, requests, components, schedule.timeline)
    }

    prove every request in team {
      requests.has(request) and components.get(request.wanted.lock) == component
    }

    prove every request in requests {
      components.get(request.wanted.lock) != component or team.has(request)
    }

    for request in find_isolated_requests(team, schedule) {
      invariant every found in isolated {
        is_apart_in_component(found, requests, components, schedule.timeline)
      }

      isolated.add(request)
    }
  }

  requests.retain(request => not isolated.has(request))
  requests
}

// The requests that are kept apart from all the others. It only finds those that were in every run,
// unless there's a run that had all of the requests.
fn find_isolated_requests(requests: [read Request], schedule: Schedule) -> List<read Request> {
  proved require every request in requests { schedule.timeline.makings.requests.has(request) }
  claim every request in result { is_apart_from_all(request, requests, schedule.timeline) }

  runs = makings_by_run(requests, schedule)
  var unordered = Set<Size>()
  for id, run in runs {
    invariant every done, its in runs {
      _rest.has(done) or has_unordered(unordered, its.makings, schedule.timeline.handoffs.of(done))
    }

    add_unordered(edit unordered, run.makings, schedule.precedence(id))
  }

  have_all_met = runs.any((_, run) => run.has_all(requests.size))
  var isolated = List<read Request>()
  for at, request in requests {
    invariant every found in isolated { is_apart_from_all(found, requests, schedule.timeline) }

    has_met_all = have_all_met or runs.all((_, run) => run.requests.has(at))
    if unordered.has(at) or not has_met_all { continue }
    prove every other_at, other in requests {
      other_at == at or are_kept_apart(schedule.timeline, request, other)
    } by {
      if other_at != at {
        was_in_some_run(runs, requests, other_at, schedule.timeline)
        prove any _, run in runs { run.requests.has(at) and run.requests.has(other_at) }
        is_kept_apart(runs, requests, unordered, at, other_at, schedule.timeline)
      }
    }

    isolated.push(request)
  }

  isolated
}

fn Run.has_all(self, request_count: Size) -> Bool {
  claim result == every at in 0..request_count { @requests.has(at) }

  for at in 0..request_count {
    if not @requests.has(at) { return false }
  }

  true
}

fn makings_by_run(requests: [read Request], schedule: Schedule) -> Map<RunId, Run> {
  claim has_makings(result, requests, requests.size, schedule.timeline)
  claim has_only(result, requests, schedule.timeline)

  var runs = Map<RunId, Run>()
  for at, request in requests {
    invariant has_makings(runs, requests, at, schedule.timeline)
      and has_only(runs, requests, schedule.timeline)

    its_makings = schedule.makings_of(request)
    for next, making in its_makings {
      invariant has_makings(runs, requests, at, schedule.timeline)
        and has_only(runs, requests, schedule.timeline)
      invariant every done in its_makings[..next] { has_making(runs, at, request, done) }

      edit run = runs.get_or_insert(making.run, Run {})
      run.makings.push(MakingOf {
        request: at,
        point: Point { task: request.task, time: making.time },
      })

      run.requests.add(at)
    }
  }

  runs
}

// Adds each request that has a making which is neither before nor after some other.
fn add_unordered(edit requests: Set<Size>, makings: [MakingOf], precedence: Precedence) {
  claim requests.has_all(old requests) and has_unordered(requests, makings, precedence.log)

  in_order = makings.sorted_by(made => made.point.time)
  backward = in_order.reversed()
  add_unordered_on_side(edit requests, in_order, :before, precedence)
  add_unordered_on_side(edit requests, backward, :after, precedence)
  prove every i, ours in in_order {
    every j, theirs in in_order {
      i == j or requests.has(ours.request) or are_in_order(precedence.log, ours.point, theirs.point)
    }
  } by {
    prove backward[in_order.size - 1 - i] == ours and backward[in_order.size - 1 - j] == theirs
  }
}

// Adds each making's request, unless all those that are listed ahead of it are on that side of it.
fn add_unordered_on_side(
  edit requests: Set<Size>,
  makings: [MakingOf],
  side: Side,
  precedence: Precedence,
) {
  claim requests.has_all(old requests)
    and has_unordered_on_side(requests, makings, side, precedence.log)

  var frontier = List<Point>()
  for at, made in makings {
    // Each making so far is on that side of one in the frontier, so only those have to be asked.
    invariant every done in makings[..at] {
      any point in frontier { is_on(precedence.log, done.point, side, point) }
    }

    while frontier.last() is some(last) and precedence.lies(last, side, made.point) {
      decreases frontier.size

      // What was on that side of a point that has been dropped is on that side of this making too.
      invariant every done in makings[..at] {
        is_on(precedence.log, done.point, side, made.point)
          or any point in frontier { is_on(precedence.log, done.point, side, point) }
      }

      _ = frontier.pop()
    }

    if not frontier.is_empty() { requests.add(made.request) }
    frontier.push(made.point)
  }
}
