// What starts and joins can't do to the suspects.

part of nearmiss

// Take a cycle that nothing else dismisses. If one run made each of its requests at a moment that's
// neither before nor after the others, it's reported, however safely they were made at other times.
internal proof fn one_unordered_run_is_enough(
  recorder: Recorder,
  cycle: [Step],
  makings: [Making],
  max_length: CycleLength,
) {
  spec timeline = recorder.timeline

  require deadlocks.closes(cycle) and is_simple(cycle) and makings.size == cycle.size <= max_length
  require every at, step in cycle {
    deadlocks.is_recorded(step, recorder.requests())
      and timeline.makings.has(step.request, makings[at])
      and makings[at].run == makings[0].run
  }

  require every i, ours in cycle {
    every j, theirs in cycle {
      i == j
        or (ours.task != theirs.task
          and not deadlocks.share_a_guard(ours.request.held, theirs.request.held)
          and not deadlocks.ran_in_turn(timeline, ours.task, theirs.task)
          and not deadlocks.precedes(
            timeline.handoffs.of(makings[0].run),
            Point { task: ours.task, time: makings[i].time },
            Point { task: theirs.task, time: makings[j].time },
          ))
    }
  }

  claim if recorder.analyze(max_length) returns verdict {
    verdict is :suspects(cycles) and recorder.reports(cycles, cycle)
  }

  prove every at, step in cycle { was_made(timeline, step.request, makings[at]) } by {
    prove deadlocks.are_the_same(step.request, step.request)
  }

  prove every i, ours in cycle {
    every j, theirs in cycle {
      i == j or not deadlocks.are_kept_apart(timeline, ours.request, theirs.request)
    }
  }

  prove recorder.could_deadlock(cycle)
}
