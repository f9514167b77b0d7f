// What occasions say of their requests, and why comparing them follows the rule.

part of occasions

// Whether all that these say of their requests is true of that one.
pub spec fn Occasions.include(self, request: Request, timeline: Timeline) -> Bool {
  opaque
  has_its_makings = every making: Making {
    if was_made(timeline, request, making) {
      @runs.get(making.run) is some(presence)
        and presence.covers(
          Point { task: request.task, time: making.time },
          timeline.handoffs.of(making.run),
        )
    }
  }

  has_its_makings and every run, presence in @runs {
    if presence.has_everyone() {
      any making: Making { was_made(timeline, request, making) and making.run == run }
    }
  }
}

// Whether these have nothing but that request's makings.
pub spec fn Occasions.are_only(self, request: Request, timeline: Timeline) -> Bool {
  opaque
  every run, presence in @runs {
    presence.is_exact(timeline.handoffs.of(run))
      and presence is :at(points)
      and every point in points {
        point.task == request.task and was_made(timeline, request, Making { run, time: point.time })
      }
  }
}

// Whether a yes is right for all their requests, and a no is right if each is just one.
pub spec fn Occasions.judges(self, other: Occasions, are_apart: Bool, timeline: Timeline) -> Bool {
  every a: Request, b: Request {
    if @include(a, timeline) and other.include(b, timeline) {
      if are_apart {
        are_kept_apart(timeline, a, b)
      } else {
        not (@are_only(a, timeline)
          and other.are_only(b, timeline)
          and are_kept_apart(timeline, a, b))
      }
    }
  }
}

// Whether they're one task's, in order.
spec fn is_line(points: [Point]) -> Bool {
  every j in 0..points.size {
    every i in 0..j {
      points[i].task == points[j].task and points[i].time <= points[j].time
    }
  }
}

spec fn Window.covers(self, point: Point, log: [Handoff]) -> Bool {
  (if @opens is some(opens) { precedes(log, opens, point) })
    and if @closes is some(closes) { precedes(log, point, closes) }
}

spec fn Presence.covers(self, point: Point, log: [Handoff]) -> Bool {
  match self {
    :at(points) => is_line(points) and points.has(point)
    :within(window, _) => window.covers(point, log)
  }
}

spec fn Presence.is_exact(self, log: [Handoff]) -> Bool {
  self is :at(points)
    and is_line(points)
    and every point in points { is_point(log, point.task, point.time) }
}

spec fn Presence.stands_for(self, part: Presence, log: [Handoff]) -> Bool {
  (part.has_everyone() or not @has_everyone()) and every point: Point {
    if part.covers(point, log) { @covers(point, log) }
  }
}

spec fn Presence.is_ordered_with(self, other: Presence, log: [Handoff]) -> Bool {
  every ours: Point, theirs: Point {
    if @covers(ours, log) and other.covers(theirs, log) { are_in_order(log, ours, theirs) }
  }
}

// Whether the runs have just these makings of the task, in order.
spec fn lists(runs: Map<RunId, Presence>, task: TaskId, makings: [Making]) -> Bool {
  has_them_all = every making in makings {
    runs.get(making.run) is some(:at(points)) and points.has(Point { task, time: making.time })
  }

  has_them_all and every run, presence in runs {
    presence is :at(points) and points.size > 0 and is_line(points) and every point in points {
      point.task == task and makings.has(Making { run, time: point.time })
    }
  }
}

spec fn are_unions(
  runs: Map<RunId, Presence>,
  a: Occasions,
  b: Occasions,
  timeline: Timeline,
) -> Bool {
  every run, whole in runs {
    a.is_within(whole, run, timeline) and b.is_within(whole, run, timeline)
  }
}

spec fn Occasions.is_within(self, whole: Presence, run: RunId, timeline: Timeline) -> Bool {
  if @runs.get(run) is some(part) {
    whole.stands_for(part, timeline.handoffs.of(run))
  } else {
    not whole.has_everyone()
  }
}

spec fn Occasions.meet_in(self, other: Occasions, run: RunId) -> Bool {
  @runs.get(run) is some(ours)
    and other.runs.get(run) is some(theirs)
    and ours.has_everyone()
    and theirs.has_everyone()
}

spec fn Occasions.are_ordered_in(self, other: Occasions, run: RunId, timeline: Timeline) -> Bool {
  if @runs.get(run) is some(ours) and other.runs.get(run) is some(theirs) {
    ours.is_ordered_with(theirs, timeline.handoffs.of(run))
  }
}

proof fn one_run_decides(a: Occasions, b: Occasions, run: RunId, timeline: Timeline) {
  spec log = timeline.handoffs.of(run)

  require a.runs.has(run) and b.runs.has(run)
  require not (a.runs[run].is_exact(log)
    and b.runs[run].is_exact(log)
    and a.runs[run].is_ordered_with(b.runs[run], log))

  claim a.judges(b, false, timeline)
}

proof fn all_runs_decide(a: Occasions, b: Occasions, have_met: Bool, timeline: Timeline) {
  require have_met == any run, _ in a.runs { a.meet_in(b, run) }
  require every run, _ in a.runs { a.are_ordered_in(b, run, timeline) }
  claim a.judges(b, have_met, timeline)
}

// The points on either side of `at` speak for all those beyond them.
proof fn line_is_split(points: [Point], at: Int, window: Window, log: [Handoff]) {
  require 0 <= at <= points.size

  spec is_split = (at == 0
      or (window.opens is some(opens) and precedes(log, points[at - 1], opens)))
    and (at == points.size or (window.closes is some(closes) and precedes(log, closes, points[at])))
  claim if is_line(points) and is_split {
    every ours in points {
      every theirs: Point {
        if window.covers(theirs, log) { are_in_order(log, ours, theirs) }
      }
    }
  }

  prove every i, ours in points {
    if is_line(points) and is_split {
      if i < at {
        precedes(log, ours, points[at - 1])
          and window.opens is some(opens)
          and precedes(log, ours, opens)
      } else {
        precedes(log, points[at], ours)
          and window.closes is some(closes)
          and precedes(log, closes, ours)
      }
    }
  }
}
