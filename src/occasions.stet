// The rule of starts and joins: requests can't wait at the same time if they're kept apart.

part proofs/occasions

import ./deadlocks { are_in_order, are_kept_apart, precedes, was_made }
import ./handoffs { Handoff, Point, is_point }
import ./locks { Request, TaskId }
import ./makings { Making }
import ./precedence { Precedence }
import ./schedule { Schedule }
import ./timeline { RunId, Timeline }

// When one or more requests were made, in each run that had any.
pub type Occasions { runs: Map<RunId, Presence> }

type Presence =
  // The points at which one request was made, in order.
  | at(List<Point>)

  // When several were, and whether the run had them all.
  | within(Window, Bool)

// Each making came after `opens` and before `closes`. Either is none if no such point was found.
data Window { opens: Point?, closes: Point? }

pub fn Occasions.of(request: Request, schedule: Schedule) -> Occasions {
  claim result.include(request, schedule.timeline) and result.are_only(request, schedule.timeline)

  var runs = Map<RunId, Presence>()
  makings = schedule.makings_of(request)
  for at, making in makings {
    invariant lists(runs, request.task, makings[..at])

    point = Point { task: request.task, time: making.time }
    if edit runs.get(making.run) is some(:at(points)) {
      points.push(point)
    } else {
      runs[making.run] = :at([point])
    }
  }

  Occasions { runs }
}

pub fn Occasions.union(self, other: Occasions, schedule: Schedule) -> Occasions {
  claim every request: Request {
    if @include(request, schedule.timeline) or other.include(request, schedule.timeline) {
      result.include(request, schedule.timeline)
    }
  }

  var runs = Map<RunId, Presence>()
  for run, ours in @runs {
    invariant every key: RunId { runs.has(key) == (@runs.has(key) and not _rest.has(key)) }
    invariant are_unions(runs, self, other, schedule.timeline)

    runs[run] = ours.union(other.runs.get(run), schedule.precedence(run))
  }

  for run, theirs in other.runs {
    invariant every key: RunId {
      runs.has(key) == (@runs.has(key) or (other.runs.has(key) and not _rest.has(key)))
    }

    invariant are_unions(runs, self, other, schedule.timeline)

    if not @runs.has(run) { runs[run] = theirs.union(none, schedule.precedence(run)) }
  }

  Occasions { runs }
}

fn Presence.union(self, other: read Presence?, precedence: Precedence) -> Presence {
  claim result.stands_for(self, precedence.log)
  claim if other is some(present) {
    result.stands_for(present, precedence.log)
  } else {
    not result.has_everyone()
  }

  present = other else return :within(@window(), false)
  ours = @window()
  theirs = present.window()
  window = Window {
    opens: precedence.bound(:before, ours.opens, theirs.opens),
    closes: precedence.bound(:after, ours.closes, theirs.closes),
  }

  :within(window, @has_everyone() and present.has_everyone())
}

fn Presence.window(self) -> Window {
  claim every log: List<Handoff>, point: Point {
    if @covers(point, log) { result.covers(point, log) }
  }

  match self {
    :at(points) => Window { opens: points.first(), closes: points.last() }
    :within(window, _) => window
  }
}

fn Presence.has_everyone(self) -> Bool { self is not :within(_, false) }

// Whether each of these requests is kept apart from each of the others. For two single requests the
// answer is exact, and otherwise false only means that their parts have to be asked.
pub fn Occasions.is_apart_from(self, other: Occasions, schedule: Schedule) -> Bool {
  claim @judges(other, result, schedule.timeline)

  if @runs.size <= other.runs.size {
    take_turns(self, other, schedule)
  } else {
    take_turns(other, self, schedule)
  }
}

// Its time is in proportion to a's runs.
fn take_turns(a: Occasions, b: Occasions, schedule: Schedule) -> Bool {
  claim a.judges(b, result, schedule.timeline)

  var have_met = false
  for run, ours in a.runs {
    invariant have_met == any done, _ in a.runs { not _rest.has(done) and a.meet_in(b, done) }
    invariant every done, _ in a.runs {
      _rest.has(done) or a.are_ordered_in(b, done, schedule.timeline)
    }

    theirs = b.runs.get(run) else continue
    if not are_ordered(ours, theirs, schedule.precedence(run)) {
      proof one_run_decides(a, b, run, schedule.timeline)
      return false
    }

    if ours.has_everyone() and theirs.has_everyone() { have_met = true }
  }

  proof all_runs_decide(a, b, have_met, schedule.timeline)
  have_met
}

fn are_ordered(a: Presence, b: Presence, precedence: Precedence) -> Bool {
  claim if result { a.is_ordered_with(b, precedence.log) }
  claim if precedence.is_complete() and a.is_exact(precedence.log) and b.is_exact(precedence.log) {
    result == a.is_ordered_with(b, precedence.log)
  }

  if a is :at(ours) and b is :at(theirs) {
    (few, many) = if ours.size <= theirs.size {
      (ours[..], theirs[..])
    } else {
      (theirs[..], ours[..])
    }

    return few.all(point => miss(many, Window { opens: point, closes: point }, precedence))
  }

  if a is :at(ours) { return miss(ours, b.window(), precedence) }
  if b is :at(theirs) { return miss(theirs, a.window(), precedence) }
  a.window().is_before(b.window(), precedence) or b.window().is_before(a.window(), precedence)
}

// Whether each of one task's points comes before or after the window.
fn miss(points: [Point], window: Window, precedence: Precedence) -> Bool {
  claim if result and is_line(points) {
    every ours in points {
      every theirs: Point {
        if window.covers(theirs, precedence.log) { are_in_order(precedence.log, ours, theirs) }
      }
    }
  }

  claim if window.opens is some(point)
      and window.closes == point
      and precedence.is_complete()
      and is_point(precedence.log, point.task, point.time)
      and every ours in points {
        is_point(precedence.log, ours.task, ours.time) and are_in_order(precedence.log, ours, point)
      } {
    result
  }

  at = points.partition_point(point => window.opens is some(opens) and precedence.has(point, opens))
  proof line_is_split(points, at, window, precedence.log)
  at == points.size or (window.closes is some(closes) and precedence.has(closes, points[at]))
}

fn Window.is_before(self, other: Window, precedence: Precedence) -> Bool {
  @closes is some(closes) and other.opens is some(opens) and precedence.has(closes, opens)
}
