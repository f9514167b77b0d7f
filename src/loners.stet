// Finds the tasks that ran in turn with every other, and so can be in no deadlock with them.

import ./deadlocks { ran_in_turn }
import ./locks { TaskId }
import ./timeline { RunId, Span, Timeline }

// A task's part in one run.
type Turn { task: TaskId, span: Span }

// It only finds those that were in every run, unless there's a run that had all of the tasks.
pub fn find_loners(tasks: [TaskId], timeline: Timeline) -> Set<TaskId> {
  proved require every task in tasks { timeline.knows(task) }
  claim are_loners(result, tasks, timeline)

  runs = turns_by_run(tasks, timeline)
  var overlapping = Set<TaskId>()
  for _, turns in runs {
    invariant every run, done in runs { _rest.has(run) or has_overlapping(overlapping, done) }

    add_overlapping(edit overlapping, turns)
  }

  have_all_met = runs.any((run, _) => tasks.all(task => timeline.span(task, run) is not none))
  var loners = Set<TaskId>()
  for task in tasks {
    invariant are_loners(loners, tasks, timeline)

    has_met_all = have_all_met or runs.all((run, _) => timeline.span(task, run) is not none)
    if overlapping.has(task) or not has_met_all { continue }
    prove every other in tasks { other == task or ran_in_turn(timeline, task, other) } by {
      its_first = timeline.lifetime(other).key_at(0)
      prove timeline.span(other, its_first) is not none and runs.has(its_first)
      prove any run: RunId {
        timeline.span(task, run) is not none and timeline.span(other, run) is not none
      }

      prove every run: RunId {
        if other != task
            and timeline.span(task, run) is some(ours)
            and timeline.span(other, run) is some(theirs) {
          has_turn(runs, run, Turn { task, span: ours })
            and has_turn(runs, run, Turn { task: other, span: theirs })
            and not ours.overlaps(theirs)
        }
      }
    }

    loners.add(task)
  }

  loners
}

fn turns_by_run(tasks: [TaskId], timeline: Timeline) -> Map<RunId, List<Turn>> {
  proved require every task in tasks { timeline.knows(task) }
  claim has_turns(result, tasks, timeline)

  var runs = Map<RunId, List<Turn>>()
  for at, task in tasks {
    invariant has_turns(runs, tasks[..at], timeline)

    lifetime = timeline.lifetime(task)
    for run, span in lifetime {
      invariant has_turns(runs, tasks[..at], timeline)
      invariant every done, its_span in lifetime {
        _rest.has(done) or has_turn(runs, done, Turn { task, span: its_span })
      }

      runs.get_or_insert(run, []).push(Turn { task, span })
    }
  }

  runs
}

// Adds each task whose turn overlaps another's.
fn add_overlapping(edit tasks: Set<TaskId>, turns: [Turn]) {
  claim tasks.has_all(old tasks) and has_overlapping(tasks, turns)

  in_order = turns.sorted_by(turn => turn.span.begin)
  var latest_end = Int.min_value()
  for at, turn in in_order {
    invariant every done in in_order[..at] { done.span.end <= latest_end }
    invariant every i in 0..at {
      every j in 0..in_order.size {
        i == j or not in_order[i].span.overlaps(in_order[j].span) or tasks.has(in_order[i].task)
      }
    }

    meets_next = in_order.get(at + 1) is some(next) and next.span.begin <= turn.span.end
    if meets_next or turn.span.begin <= latest_end { tasks.add(turn.task) }
    latest_end = max(latest_end, turn.span.end)
  }
}

pub spec fn are_loners(loners: Set<TaskId>, tasks: [TaskId], timeline: Timeline) -> Bool {
  every loner in loners {
    every other in tasks { other == loner or ran_in_turn(timeline, loner, other) }
  }
}

spec fn has_turns(runs: Map<RunId, List<Turn>>, tasks: [TaskId], timeline: Timeline) -> Bool {
  every task in tasks {
    every run: RunId {
      if timeline.span(task, run) is some(span) { has_turn(runs, run, Turn { task, span }) }
    }
  }
}

spec fn has_turn(runs: Map<RunId, List<Turn>>, run: RunId, turn: Turn) -> Bool {
  runs.get(run) is some(turns) and turns.has(turn)
}

spec fn has_overlapping(tasks: Set<TaskId>, turns: [Turn]) -> Bool {
  every a in turns {
    every b in turns {
      a.task == b.task or not a.span.overlaps(b.span) or tasks.has(a.task)
    }
  }
}
