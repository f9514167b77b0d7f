// The rule of starts and joins: requests can't wait at the same time if they're kept apart.

import ./handoffs { Point }
import ./locks { Request }
import ./precedence { Precedence }
import ./schedule { Schedule }
import ./timeline { RunId }

// The points at which a request was made, in order, in each run that had it.
pub type Occasions { runs: Map<RunId, List<Point>> }

pub fn Occasions.of(request: Request, schedule: Schedule) -> Occasions {
  var runs = Map<RunId, List<Point>>()
  for making in schedule.makings_of(request) {
    runs.get_or_insert(making.run, []).push(Point { task: request.task, time: making.time })
  }

  Occasions { runs }
}

pub fn Occasions.is_apart_from(self, other: Occasions, schedule: Schedule) -> Bool {
  if @runs.size <= other.runs.size {
    take_turns(self, other, schedule)
  } else {
    take_turns(other, self, schedule)
  }
}

// Its time is in proportion to a's runs.
fn take_turns(a: Occasions, b: Occasions, schedule: Schedule) -> Bool {
  var have_met = false
  for run, ours in a.runs {
    theirs = b.runs.get(run) else continue
    if not are_ordered(ours, theirs, schedule.precedence(run)) { return false }
    have_met = true
  }

  have_met
}

fn are_ordered(a: [Point], b: [Point], precedence: Precedence) -> Bool {
  (few, many) = if a.size <= b.size { (a, b) } else { (b, a) }
  few.all(point => miss(many, point, precedence))
}

// Whether each of one task's points comes before or after this one.
fn miss(points: [Point], point: Point, precedence: Precedence) -> Bool {
  at = points.partition_point(earlier => precedence.has(earlier, point))
  at == points.size or precedence.has(point, points[at])
}
