// Finds the requests that are kept apart from every other, and so can be in no deadlock with them.

import ./handoffs { Point }
import ./locks { Request }
import ./precedence { Precedence, Side }
import ./schedule { Schedule }
import ./timeline { RunId }

// One making of the request at that position.
data Turn { request: Size, point: Point }

// The turns of one run, and the positions of the requests that it had.
type Run { turns: List<Turn> = [], requests: Set<Size> = Set() }

// It only finds those that were in every run, unless there's a run that had all of the requests.
pub fn find_lone_requests(requests: [read Request], schedule: Schedule) -> List<read Request> {
  runs = turns_by_run(requests, schedule)
  var overlapping = Set<Size>()
  for id, run in runs {
    add_overlapping(edit overlapping, run.turns, schedule.precedence(id))
  }

  have_all_met = runs.any((_, run) => run.requests.size == requests.size)
  var lone = List<read Request>()
  for at, request in requests {
    has_met_all = have_all_met or runs.all((_, run) => run.requests.has(at))
    if has_met_all and not overlapping.has(at) { lone.push(request) }
  }

  lone
}

fn turns_by_run(requests: [read Request], schedule: Schedule) -> Map<RunId, Run> {
  var runs = Map<RunId, Run>()
  for at, request in requests {
    for making in schedule.makings_of(request) {
      edit run = runs.get_or_insert(making.run, Run {})
      run.turns.push(Turn { request: at, point: Point { task: request.task, time: making.time } })
      run.requests.add(at)
    }
  }

  runs
}

// Adds each request that has a turn which is neither before nor after some other.
fn add_overlapping(edit requests: Set<Size>, turns: [Turn], precedence: Precedence) {
  in_order = turns.sorted_by(turn => turn.point.time)
  add_unordered(edit requests, in_order, :before, precedence)
  add_unordered(edit requests, in_order.reversed(), :after, precedence)
}

// Adds each turn's request, unless all the turns that are listed ahead of it are on that side of
// it.
fn add_unordered(edit requests: Set<Size>, turns: [Turn], side: Side, precedence: Precedence) {
  // Each turn so far is on that side of one of these.
  var frontier = List<Point>()
  for turn in turns {
    while frontier.last() is some(last) and precedence.lies(last, side, turn.point) {
      _ = frontier.pop()
    }

    if not frontier.is_empty() { requests.add(turn.request) }
    frontier.push(turn.point)
  }
}
