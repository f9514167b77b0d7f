// The task rules: a task can't wait beside itself, or beside one that it never overlaps.

import ./deadlocks { ran_in_turn }
import ./locks { TaskId }
import ./timeline { Lifetime, RunId, Span, Timeline }

// One or more tasks. `only_task` is none if there are several.
pub type Crowd { pub readonly only_task: TaskId?, runs: Map<RunId, Presence> }

// The span reaches from the first begin to the last finish of the tasks that took part in the run.
type Presence { span: Span, has_everyone: Bool }

pub fn Crowd.of(task: TaskId, lifetime: Lifetime) -> Crowd {
  claim result.only_task == task
  claim every run: RunId { result.runs.has(run) == lifetime.has(run) }
  claim every run, presence in result.runs {
    presence.has_everyone and presence.span == lifetime[run]
  }

  claim every timeline: Timeline {
    if every run: RunId { lifetime.get(run) == timeline.span(task, run) } {
      result.includes(task, timeline) and result.is_only(task, timeline)
    }
  }

  var runs = Map<RunId, Presence>()
  for run, span in lifetime { runs[run] = Presence { span, has_everyone: true } }
  Crowd { only_task: task, runs }
}

pub fn Crowd.run_count(self) -> Size { @runs.size }

pub fn Crowd.union(self, other: Crowd) -> Crowd {
  claim result.stands_for(self) and result.stands_for(other)

  var runs = Map<RunId, Presence>()
  for run, presence in @runs {
    invariant every key: RunId {
      runs.get(key)
        == if @runs.has(key) and not _rest.has(key) { @presence_with(other, key) } else { none }
    }

    runs[run] = presence.union(other.runs.get(run))
  }

  for run, presence in other.runs {
    invariant every key: RunId {
      runs.get(key)
        == if @runs.has(key) or not _rest.has(key) { @presence_with(other, key) } else { none }
    }

    if not @runs.has(run) { runs[run] = presence.union(none) }
  }

  Crowd { only_task: if @only_task == other.only_task { @only_task } else { none }, runs }
}

fn Presence.union(self, other: Presence?) -> Presence {
  present = other else return Presence { span: @span, has_everyone: false }
  Presence {
    span: Span {
      begin: min(@span.begin, present.span.begin),
      end: max(@span.end, present.span.end),
    },
    has_everyone: @has_everyone and present.has_everyone,
  }
}

// Whether none of these tasks can wait beside any of the others. For two single tasks the answer is
// exact, and for larger crowds, false only means that their parts have to be asked.
pub fn Crowd.is_apart_from(self, other: Crowd) -> Bool {
  claim result == (@is_same_task_as(other) or @is_ordered_with(other))

  if @only_task is not none and @only_task == other.only_task { return true }
  if @runs.size <= other.runs.size { take_turns(self, other) } else { take_turns(other, self) }
}

// Its time is in proportion to a's runs.
fn take_turns(a: Crowd, b: Crowd) -> Bool {
  claim result == a.is_ordered_with(b)

  // Tasks that were never in one run have given no sign of an order.
  var have_met = false
  for run, ours in a.runs {
    theirs = b.runs.get(run) else continue
    if ours.span.overlaps(theirs.span) { return false }
    if ours.has_everyone and theirs.has_everyone { have_met = true }
  }

  have_met
}

spec fn Crowd.presence_with(self, other: Crowd, run: RunId) -> Presence? {
  if @runs.has(run) { return @runs[run].union(other.runs.get(run)) }
  if other.runs.has(run) { other.runs[run].union(none) } else { none }
}

spec fn Crowd.is_same_task_as(self, other: Crowd) -> Bool {
  @only_task is some(task) and other.only_task == task
}

// They've all been in one run, and in each run one crowd finished before the other began.
spec fn Crowd.is_ordered_with(self, other: Crowd) -> Bool {
  have_met = any run, ours in @runs {
    other.runs.has(run) and ours.has_everyone and other.runs[run].has_everyone
  }

  have_met and every run, ours in @runs {
    if other.runs.get(run) is some(theirs) {
      ours.span.end < theirs.span.begin or theirs.span.end < ours.span.begin
    }
  }
}

// Whether all that this says of its tasks is true of those in `part`.
pub spec fn Crowd.stands_for(self, part: Crowd) -> Bool {
  has_its_spans = every run, inner in part.runs {
    @runs.has(run)
      and @runs[run].span.begin <= inner.span.begin
      and inner.span.end <= @runs[run].span.end
  }

  has_its_absences = every run, outer in @runs {
    if outer.has_everyone { part.runs.has(run) and part.runs[run].has_everyone }
  }

  (@only_task is none or @only_task == part.only_task) and has_its_spans and has_its_absences
}

// Whether all that this says of its tasks is true of that one.
pub spec fn Crowd.includes(self, task: TaskId, timeline: Timeline) -> Bool {
  opaque
  (@only_task is none or @only_task == task) and every run: RunId {
    if timeline.span(task, run) is some(span) {
      @runs.has(run) and @runs[run].span.begin <= span.begin and span.end <= @runs[run].span.end
    } else {
      not @runs.has(run) or not @runs[run].has_everyone
    }
  }
}

// Whether this says all that there is to say of that task.
pub spec fn Crowd.is_only(self, task: TaskId, timeline: Timeline) -> Bool {
  opaque
  @only_task == task and every run: RunId {
    if timeline.span(task, run) is some(span) {
      @runs.has(run) and @runs[run].span == span and @runs[run].has_everyone
    } else {
      not @runs.has(run)
    }
  }
}

pub proof fn union_includes(whole: Crowd, part: Crowd, task: TaskId, timeline: Timeline) {
  about whole.stands_for(part), part.includes(task, timeline)
  claim if whole.stands_for(part) and part.includes(task, timeline) {
    whole.includes(task, timeline)
  }
}

pub proof fn apartness_follows_the_rule(
  a: Crowd,
  b: Crowd,
  a_task: TaskId,
  b_task: TaskId,
  timeline: Timeline,
) {
  require a.includes(a_task, timeline) and b.includes(b_task, timeline)

  spec are_apart = a_task == b_task or ran_in_turn(timeline, a_task, b_task)
  claim if a.is_apart_from(b) { are_apart }
  claim if a.is_only(a_task, timeline) and b.is_only(b_task, timeline) and not a.is_apart_from(b) {
    not are_apart
  }
}
