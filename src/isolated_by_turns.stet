// The quick rule for begins and finishes. A request is isolated if its task ran in turn with all
// the others in its component. Such a task may close countless cycles, and the search might only
// come to it at the end of each.

import ./deadlocks { ran_in_turn }
import ./locks { Request, TaskId }
import ./timeline { RunId, Span, Timeline }

// A task's part in one run.
type Turn { task: TaskId, span: Span }

pub fn leave_out(
  take requests: List<read Request>,
  components: [u32],
  timeline: Timeline,
) -> List<read Request> {
  proved require every request in requests {
    request.wanted.lock < components.size and timeline.knows(request.task)
  }

  claim every request in result { requests.has(request) }
  claim every request in requests {
    result.has(request) or every other in requests {
      components[other.wanted.lock] != components[request.wanted.lock]
        or other.task == request.task
        or ran_in_turn(timeline, request.task, other.task)
    }
  }

  // A few tasks with many runs may make any number of components, so each team is judged once.
  var by_team = Map<List<TaskId>, Set<TaskId>>(), isolated = Map<u32, Set<TaskId>>()
  teams = tasks_by_component(requests, components)
  for component, tasks in teams {
    invariant every team, found in by_team { ran_in_turn_with_all(found, team, timeline) }
    invariant every done, done_tasks in teams {
      _rest.has(done)
        or (isolated.get(done) is some(found)
          and ran_in_turn_with_all(found, done_tasks.keys(), timeline))
    }

    team = tasks.keys().sorted()
    isolated[component] = by_team.get_or_insert_by(team, () => find_isolated_tasks(team, timeline))
  }

  requests.retain(request => not isolated[components[request.wanted.lock]].has(request.task))
  requests
}

fn tasks_by_component(requests: [read Request], components: [u32]) -> Map<u32, Set<TaskId>> {
  proved require every request in requests { request.wanted.lock < components.size }
  claim are_tasks_of(result, requests, components)
  claim every request in requests {
    result.get(components[request.wanted.lock]) is some(tasks) and tasks.has(request.task)
  }

  var tasks = Map<u32, Set<TaskId>>()
  for at, request in requests {
    invariant are_tasks_of(tasks, requests, components)
    invariant every done in requests[..at] {
      tasks.get(components[done.wanted.lock]) is some(its_tasks) and its_tasks.has(done.task)
    }

    tasks.get_or_insert(components[request.wanted.lock], Set()).add(request.task)
  }

  tasks
}

// The tasks that ran in turn with all the others. It only finds those that were in every run,
// unless there's a run that had all of the tasks.
fn find_isolated_tasks(tasks: [TaskId], timeline: Timeline) -> Set<TaskId> {
  proved require every task in tasks { timeline.knows(task) }
  claim ran_in_turn_with_all(result, tasks, timeline)

  runs = turns_by_run(tasks, timeline)
  var overlapping = Set<TaskId>()
  for _, turns in runs {
    invariant every run, done in runs { _rest.has(run) or has_overlapping(overlapping, done) }

    add_overlapping(edit overlapping, turns)
  }

  have_all_met = runs.any((run, _) => tasks.all(task => timeline.span(task, run) is not none))
  var isolated = Set<TaskId>()
  for task in tasks {
    invariant ran_in_turn_with_all(isolated, tasks, timeline)

    has_met_all = have_all_met or runs.all((run, _) => timeline.span(task, run) is not none)
    if overlapping.has(task) or not has_met_all { continue }
    prove every other in tasks { other == task or ran_in_turn(timeline, task, other) } by {
      its_first = timeline.lifetime(other).key_at(0)
      prove timeline.span(other, its_first) is not none and runs.has(its_first)
      prove any run: RunId {
        timeline.span(task, run) is not none and timeline.span(other, run) is not none
      }

      prove every run: RunId {
        if other != task
            and timeline.span(task, run) is some(ours)
            and timeline.span(other, run) is some(theirs) {
          has_turn(runs, run, Turn { task, span: ours })
            and has_turn(runs, run, Turn { task: other, span: theirs })
            and not ours.overlaps(theirs)
        }
      }
    }

    isolated.add(task)
  }

  isolated
}

fn turns_by_run(tasks: [TaskId], timeline: Timeline) -> Map<RunId, List<Turn>> {
  proved require every task in tasks { timeline.knows(task) }
  claim has_turns(result, tasks, timeline)

  var runs = Map<RunId, List<Turn>>()
  for at, task in tasks {
    invariant has_turns(runs, tasks[..at], timeline)

    lifetime = timeline.lifetime(task)
    for run, span in lifetime {
      invariant has_turns(runs, tasks[..at], timeline)
      invariant every done, its_span in lifetime {
        _rest.has(done) or has_turn(runs, done, Turn { task, span: its_span })
      }

      runs.get_or_insert(run, []).push(Turn { task, span })
    }
  }

  runs
}

// Adds each task whose turn overlaps another's.
fn add_overlapping(edit tasks: Set<TaskId>, turns: [Turn]) {
  claim tasks.has_all(old tasks) and has_overlapping(tasks, turns)

  in_order = turns.sorted_by(turn => turn.span.begin)
  var latest_end = Int.min_value()
  for at, turn in in_order {
    invariant every done in in_order[..at] { done.span.end <= latest_end }
    invariant every i in 0..at {
      every j in 0..in_order.size {
        i == j or not in_order[i].span.overlaps(in_order[j].span) or tasks.has(in_order[i].task)
      }
    }

    meets_next = in_order.get(at + 1) is some(next) and next.span.begin <= turn.span.end
    if meets_next or turn.span.begin <= latest_end { tasks.add(turn.task) }
    latest_end = max(latest_end, turn.span.end)
  }
}

// Whether each of these components and tasks is that of a request.
spec fn are_tasks_of(
  tasks: Map<u32, Set<TaskId>>,
  requests: [read Request],
  components: [u32],
) -> Bool {
  every component, its_tasks in tasks {
    components.has(component) and every task in its_tasks {
      any request in requests { request.task == task }
    }
  }
}

spec fn ran_in_turn_with_all(isolated: Set<TaskId>, tasks: [TaskId], timeline: Timeline) -> Bool {
  every task in isolated {
    every other in tasks { other == task or ran_in_turn(timeline, task, other) }
  }
}

spec fn has_turns(runs: Map<RunId, List<Turn>>, tasks: [TaskId], timeline: Timeline) -> Bool {
  every task in tasks {
    every run: RunId {
      if timeline.span(task, run) is some(span) { has_turn(runs, run, Turn { task, span }) }
    }
  }
}

spec fn has_turn(runs: Map<RunId, List<Turn>>, run: RunId, turn: Turn) -> Bool {
  runs.get(run) is some(turns) and turns.has(turn)
}

spec fn has_overlapping(tasks: Set<TaskId>, turns: [Turn]) -> Bool {
  every a in turns {
    every b in turns {
      a.task == b.task or not a.span.overlaps(b.span) or tasks.has(a.task)
    }
  }
}
