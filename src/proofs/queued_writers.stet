// What preferring writers can and can't do to the suspects.

part of nearmiss

// A suspect has a queued writer only if the locks prefer writers, and then between two readers.
pub proof fn writers_queue_between_readers(recorder: Recorder, max_length: CycleLength) {
  claim if recorder.analyze(max_length) returns verdict and verdict is :suspects(cycles) {
    every cycle in cycles {
      every at, one in cycle.participants {
        if one.is_queued() {
          recorder.prefers_writers and is_between_readers(cycle.participants, at)
        }
      }
    }
  }

  prove every cycle: Cycle, steps: List<Step> {
    if recorder.shows(cycle, steps) and recorder.could_deadlock(steps) {
      every at, one in cycle.participants {
        if one.is_queued() {
          recorder.prefers_writers and is_between_readers(cycle.participants, at)
        }
      }
    }
  } by {
    prove every at, one in cycle.participants {
      if one.is_queued() {
        recorder.prefers_writers and is_between_readers(cycle.participants, at)
      }
    } by {
      behind = deadlocks.before(steps, at)
      ahead = deadlocks.after(steps, at)
      prove deadlocks.is_held_up_by(steps[behind].link, steps[at].link)
      prove deadlocks.is_held_up_by(steps[at].link, steps[ahead].link)
      prove cycle.participants[behind].wants.lock == one.wants.lock
      prove cycle.participants[ahead].holds.lock == one.wants.lock
    }
  }
}

// Given the same events, a recorder whose locks prefer writers differs only in having more
// requests. Those that both have were made at the same times.
pub proof fn more_requests_lose_no_suspect(
  fewer: Recorder,
  more: Recorder,
  max_length: CycleLength,
) {
  require more.requests().has_all(fewer.requests())
  require identical(more, Recorder {
    ..fewer,
    prefers_writers: more.prefers_writers,
    timeline: more.timeline,
  })

  require more.timeline.agrees_apart_from_makings(fewer.timeline)
  require every request in fewer.requests() {
    every making: Making {
      was_made(more.timeline, request, making) == was_made(fewer.timeline, request, making)
    }
  }

  claim if fewer.analyze(max_length) returns before and more.analyze(max_length) returns after {
    if before is :suspects(cycles) {
      after is :suspects(kept) and every cycle in cycles {
        any steps: List<Step> { more.shows(cycle, steps) and more.reports(kept, steps) }
      }
    }
  }

  prove every cycle: Cycle, steps: List<Step> {
    fewer.shows(cycle, steps) == more.shows(cycle, steps)
  }

  prove every steps: List<Step> {
    if fewer.could_deadlock(steps) { more.could_deadlock(steps) }
  } by {
    prove every i, ours in steps {
      every j, theirs in steps {
        i == j or deadlocks.can_wait_together(more.timeline, ours.request, theirs.request)
      }
    } by {
      if i != j {
        deadlocks.other_requests_make_no_difference(
          fewer.timeline, more.timeline, ours.request, theirs.request,
        )
      }
    }
  }

  // With no known bugs, every suspect is new, and so `analyze` lists it.
  no_bugs = more.number_sites([])
  prove every steps: List<Step> {
    if fewer.could_deadlock(steps) and is_simple(steps) { more.is_new(steps, no_bugs) }
  }

  prove every cycles: List<Cycle> {
    if fewer.are_suspects(cycles, max_length) {
      any steps: List<Step> {
        more.shows(cycles[0], steps)
          and more.could_deadlock(steps)
          and is_simple(steps)
          and steps.size <= max_length
      }
    }
  }
}
