// The rule of starts and joins: requests can't wait at the same time if they're kept apart.

import ./handoffs { Point }
import ./locks { Request }
import ./precedence { Precedence }
import ./schedule { Schedule }
import ./timeline { RunId }

// When one or more requests were made, in each run that had any.
pub type Occasions { runs: Map<RunId, Presence> }

type Presence =
  // The points at which one request was made, in order.
  | at(List<Point>)

  // When several were, and whether the run had them all.
  | within(Window, Bool)

// Each making came after `opens` and before `closes`. Either is none if no such point was found.
data Window { opens: Point?, closes: Point? }

pub fn Occasions.of(request: Request, schedule: Schedule) -> Occasions {
  var runs = Map<RunId, Presence>()
  for making in schedule.makings_of(request) {
    point = Point { task: request.task, time: making.time }
    if edit runs.get(making.run) is some(:at(points)) {
      points.push(point)
    } else {
      runs[making.run] = :at([point])
    }
  }

  Occasions { runs }
}

pub fn Occasions.union(self, other: Occasions, schedule: Schedule) -> Occasions {
  var runs = Map<RunId, Presence>()
  for run, ours in @runs {
    runs[run] = ours.union(other.runs.get(run), schedule.precedence(run))
  }

  for run, theirs in other.runs {
    if not @runs.has(run) { runs[run] = theirs.union(none, schedule.precedence(run)) }
  }

  Occasions { runs }
}

fn Presence.union(self, other: read Presence?, precedence: Precedence) -> Presence {
  present = other else return :within(@window(), false)
  ours = @window()
  theirs = present.window()
  window = Window {
    opens: precedence.bound(:before, ours.opens, theirs.opens),
    closes: precedence.bound(:after, ours.closes, theirs.closes),
  }

  :within(window, @has_everyone() and present.has_everyone())
}

fn Presence.window(self) -> Window {
  match self {
    :at(points) => Window { opens: points.first(), closes: points.last() }
    :within(window, _) => window
  }
}

fn Presence.has_everyone(self) -> Bool { self is not :within(_, false) }

// Whether each of these requests is kept apart from each of the others. For two single requests the
// answer is exact, and otherwise false only means that their parts have to be asked.
pub fn Occasions.is_apart_from(self, other: Occasions, schedule: Schedule) -> Bool {
  if @runs.size <= other.runs.size {
    take_turns(self, other, schedule)
  } else {
    take_turns(other, self, schedule)
  }
}

// Its time is in proportion to a's runs.
fn take_turns(a: Occasions, b: Occasions, schedule: Schedule) -> Bool {
  var have_met = false
  for run, ours in a.runs {
    theirs = b.runs.get(run) else continue
    if not are_ordered(ours, theirs, schedule.precedence(run)) { return false }
    if ours.has_everyone() and theirs.has_everyone() { have_met = true }
  }

  have_met
}

fn are_ordered(a: Presence, b: Presence, precedence: Precedence) -> Bool {
  if a is :at(ours) and b is :at(theirs) {
    (few, many) = if ours.size <= theirs.size {
      (ours[..], theirs[..])
    } else {
      (theirs[..], ours[..])
    }

    return few.all(point => miss(many, Window { opens: point, closes: point }, precedence))
  }

  if a is :at(ours) { return miss(ours, b.window(), precedence) }
  if b is :at(theirs) { return miss(theirs, a.window(), precedence) }
  a.window().is_before(b.window(), precedence) or b.window().is_before(a.window(), precedence)
}

// Whether each of one task's points comes before or after the window.
fn miss(points: [Point], window: Window, precedence: Precedence) -> Bool {
  at = points.partition_point(point => window.opens is some(opens) and precedence.has(point, opens))
  at == points.size or (window.closes is some(closes) and precedence.has(closes, points[at]))
}

fn Window.is_before(self, other: Window, precedence: Precedence) -> Bool {
  @closes is some(closes) and other.opens is some(opens) and precedence.has(closes, opens)
}
