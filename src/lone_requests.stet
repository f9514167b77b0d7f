// Finds the requests that are kept apart from every other, and so can be in no deadlock with them.

part proofs/lone_requests

import ./deadlocks { are_in_order, are_kept_apart, was_made }
import ./handoffs { Handoff, Point }
import ./locks { Request }
import ./makings { Making }
import ./precedence { Precedence, Side, is_on }
import ./schedule { Schedule }
import ./timeline { RunId, Timeline }

// One making of the request at that position.
data Turn { request: Size, point: Point }

// The turns of one run, and the positions of the requests that it had.
type Run { turns: List<Turn> = [], requests: Set<Size> = Set() }

// It only finds those that were in every run, unless there's a run that had all of the requests.
pub fn find_lone_requests(requests: [read Request], schedule: Schedule) -> List<read Request> {
  proved require every request in requests { schedule.timeline.makings.requests.has(request) }
  claim every request in result { is_lone(request, requests, schedule.timeline) }

  runs = turns_by_run(requests, schedule)
  var overlapping = Set<Size>()
  for id, run in runs {
    invariant every done, its in runs {
      _rest.has(done)
        or has_overlapping(overlapping, its.turns, schedule.timeline.handoffs.of(done))
    }

    add_overlapping(edit overlapping, run.turns, schedule.precedence(id))
  }

  have_all_met = runs.any((_, run) => run.has_all(requests.size))
  var lone = List<read Request>()
  for at, request in requests {
    invariant every found in lone { is_lone(found, requests, schedule.timeline) }

    has_met_all = have_all_met or runs.all((_, run) => run.requests.has(at))
    if overlapping.has(at) or not has_met_all { continue }
    prove every other_at, other in requests {
      other_at == at or are_kept_apart(schedule.timeline, request, other)
    } by {
      if other_at != at {
        was_in_some_run(runs, requests, other_at, schedule.timeline)
        prove any _, run in runs { run.requests.has(at) and run.requests.has(other_at) }
        is_kept_apart(runs, requests, overlapping, at, other_at, schedule.timeline)
      }
    }

    lone.push(request)
  }

  lone
}

fn Run.has_all(self, request_count: Size) -> Bool {
  claim result == every at in 0..request_count { @requests.has(at) }

  for at in 0..request_count {
    if not @requests.has(at) { return false }
  }

  true
}

fn turns_by_run(requests: [read Request], schedule: Schedule) -> Map<RunId, Run> {
  claim has_turns(result, requests, requests.size, schedule.timeline)
  claim has_only(result, requests, schedule.timeline)

  var runs = Map<RunId, Run>()
  for at, request in requests {
    invariant has_turns(runs, requests, at, schedule.timeline)
      and has_only(runs, requests, schedule.timeline)

    makings = schedule.makings_of(request)
    for next, making in makings {
      invariant has_turns(runs, requests, at, schedule.timeline)
        and has_only(runs, requests, schedule.timeline)
      invariant every done in makings[..next] { has_turn(runs, at, request, done) }

      edit run = runs.get_or_insert(making.run, Run {})
      run.turns.push(Turn { request: at, point: Point { task: request.task, time: making.time } })
      run.requests.add(at)
    }
  }

  runs
}

// Adds each request that has a turn which is neither before nor after some other.
fn add_overlapping(edit requests: Set<Size>, turns: [Turn], precedence: Precedence) {
  claim requests.has_all(old requests) and has_overlapping(requests, turns, precedence.log)

  in_order = turns.sorted_by(turn => turn.point.time)
  backward = in_order.reversed()
  add_unordered(edit requests, in_order, :before, precedence)
  add_unordered(edit requests, backward, :after, precedence)
  prove every i, ours in in_order {
    every j, theirs in in_order {
      i == j or requests.has(ours.request) or are_in_order(precedence.log, ours.point, theirs.point)
    }
  } by {
    prove backward[in_order.size - 1 - i] == ours and backward[in_order.size - 1 - j] == theirs
  }
}

// Adds each turn's request, unless all the turns that are listed ahead of it are on that side of
// it.
fn add_unordered(edit requests: Set<Size>, turns: [Turn], side: Side, precedence: Precedence) {
  claim requests.has_all(old requests) and has_unordered(requests, turns, side, precedence.log)

  var frontier = List<Point>()
  for at, turn in turns {
    // Each turn so far is on that side of one in the frontier, so only those have to be asked.
    invariant every done in turns[..at] {
      any point in frontier { is_on(precedence.log, done.point, side, point) }
    }

    while frontier.last() is some(last) and precedence.lies(last, side, turn.point) {
      decreases frontier.size
      invariant every done in turns[..at] {
        is_on(precedence.log, done.point, side, turn.point)
          or any point in frontier { is_on(precedence.log, done.point, side, point) }
      }

      _ = frontier.pop()
    }

    if not frontier.is_empty() { requests.add(turn.request) }
    frontier.push(turn.point)
  }
}
