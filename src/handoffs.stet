// The starts and joins of each run. Time in a run is told by how many of them there have been.

import ./locks { TaskId }
import ./timeline { RunId }

// All that `from` has done so far comes before all that `to` does from now on. A start is a handoff
// to the task that's started, and a join is one from the task that's joined.
pub data Handoff { from: TaskId, to: TaskId }

// What a task does between two of its handoffs. `time` is just after the first, or 0 for the start
// of the run.
pub data Point { task: TaskId, time: Size }

pub type Handoffs {
  // Only the runs that had any are here.
  pub readonly logs: Map<RunId, List<Handoff>> = Map(),
}

pub fn Handoffs.new() -> Handoffs {
  claim every run: RunId { result.of(run).is_empty() }

  Handoffs {}
}

// The run's handoffs, in the order that they happened.
pub fn Handoffs.of(self, run: RunId) -> [Handoff] {
  if @logs.get(run) is some(log) { log[..] } else { [] }
}

pub fn Handoffs.add(edit self, run: RunId, handoff: Handoff) {
  claim @has_one_more(run, handoff, old self)

  @logs.get_or_insert(run, []).push(handoff)
}

// Whether this is `earlier`, with that handoff at the end of that run.
pub spec fn Handoffs.has_one_more(self, run: RunId, handoff: Handoff, earlier: Handoffs) -> Bool {
  @of(run) == earlier.of(run) + [handoff]
    and every other: RunId { other == run or @of(other) == earlier.of(other) }
}

// Whether that's the time just after the task's latest handoff, or 0 if it has had none. A task's
// time stands still between its own handoffs, so a habit that it repeats there is stored once.
pub spec fn is_time_of(log: [Handoff], task: TaskId, time: Int) -> Bool {
  is_point(log, task, time) and every at in time..log.size { not log[at].involves(task) }
}

pub spec fn is_point(log: [Handoff], task: TaskId, time: Int) -> Bool {
  time == 0 or (0 < time <= log.size and log[time - 1].involves(task))
}

spec fn Handoff.involves(self, task: TaskId) -> Bool { @from == task or @to == task }
