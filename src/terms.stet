// The terms that a Recorder's claims are stated in.

part of nearmiss

// The task's acquisitions of the lock in this run that it hasn't released, oldest first.
spec fn Recorder.unreleased(self, task: Str, lock: Str) -> [Hold] {
  @holdings.unreleased(@tasks.peek(task), @locks.peek(lock))
}

// The same of all the locks, leaving out reentries.
spec fn Recorder.held_by(self, task: Str) -> [Hold] { @holdings.held_by(@tasks.peek(task)) }

// Whether a blocking call could wait. It can't if the task has the lock exclusively, nor if it's
// reading again and no writer can get ahead of it.
spec fn Recorder.may_wait(self, task: Str, lock: Str, mode: Mode) -> Bool {
  every hold in @unreleased(task, lock) {
    hold.mode is :shared and (mode is :exclusive or @prefers_writers)
  }
}

// Whether another task holds the lock, other than as one reader beside another.
spec fn Recorder.keeps_out(self, task: Str, lock: Str, mode: Mode) -> Bool {
  any other: TaskId {
    other != @tasks.peek(task) and any hold in @holdings.unreleased(other, @locks.peek(lock)) {
      hold.mode is :exclusive or mode is :exclusive
    }
  }
}

spec fn Recorder.has_appeared(self, task: Str) -> Bool { @timeline.has_appeared(@tasks.peek(task)) }

spec fn Recorder.has_begun(self, task: Str) -> Bool { @timeline.has_begun(@tasks.peek(task)) }

spec fn Recorder.has_finished(self, task: Str) -> Bool { @timeline.has_finished(@tasks.peek(task)) }

spec fn Recorder.was_joined(self, task: Str) -> Bool { @timeline.was_joined(@tasks.peek(task)) }

spec fn Recorder.is_over(self, task: Str) -> Bool { @has_finished(task) or @was_joined(task) }

spec fn Recorder.is_running(self, task: Str) -> Bool { @has_begun(task) and not @is_over(task) }

// Whether the error names this task and problem, or says why the task is over, if it is.
spec fn Recorder.blames(self, error: TraceError, task: Str, problem: Problem) -> Bool {
  if error.task != task { return false }
  if @was_joined(task) { return error.problem is :already_joined }
  if @has_finished(task) { error.problem is :already_finished } else { error.problem == problem }
}

spec fn Recorder.is_at_start_of_run(self) -> Bool {
  @timeline.is_at_start_of_run()
    and every task: Text, lock: Text { @unreleased(task, lock).is_empty() }
}

spec fn Recorder.hold(self, lock: Str, site: Str, mode: Mode) -> Hold {
  Hold { lock: @locks.peek(lock), mode, site: @sites.peek(site) }
}

spec fn Recorder.can_name(self, hold: Hold) -> Bool {
  hold.lock < @locks.count() and hold.site < @sites.count()
}

// Whether `wanted` is on record as requested while `held` was held.
spec fn Recorder.nests(self, held: Str, wanted: Str) -> Bool {
  @has_nesting(@locks.peek(held), @locks.peek(wanted))
}

spec fn Recorder.has_nesting(self, held: LockId, wanted: LockId) -> Bool {
  any request in @requests() {
    not request.is_queued
      and request.wanted.lock == wanted
      and any hold in request.held { hold.lock == held }
  }
}

// Whether a call that may wait counts as this kind of request: as a queued writer's if it's
// exclusive and the locks prefer writers, and as a nested acquisition if the task holds any lock.
spec fn Recorder.counts(self, request: Request) -> Bool {
  if request.is_queued {
    @prefers_writers and request.wanted.mode is :exclusive
  } else {
    not request.held.is_empty()
  }
}

// Whether the request is on record just as it was, with a making at this moment too if `is_made`.
spec fn Recorder.records(self, request: Request, is_made: Bool, earlier: Recorder) -> Bool {
  @requests().has(request) == (is_made or earlier.requests().has(request))
    and every making: Making {
      @timeline.makings.has(request, making)
        == ((is_made and making == earlier.timeline.now(request.task))
          or earlier.timeline.makings.has(request, making))
    }
}

// Whether it has the same requests, made at the same times.
spec fn Recorder.has_makings_of(self, other: Recorder) -> Bool {
  identical(@timeline.makings, other.timeline.makings)
}

// Whether every earlier request is still here, and is still about the same names.
spec fn Recorder.remembers(self, earlier: Recorder) -> Bool {
  @requests().has_all(earlier.requests())
    and @tasks.extends(earlier.tasks)
    and @locks.extends(earlier.locks)
    and @sites.extends(earlier.sites)
}

// Whether nothing has changed but when this task ran.
spec fn Recorder.only_timed(self, task: Str, earlier: Recorder) -> Bool {
  @has_makings_of(earlier)
    and identical(@holdings, earlier.holdings)
    and identical(@locks, earlier.locks)
    and @timeline.agrees_apart_from(@tasks.peek(task), earlier.timeline)
}

// Whether the task has now done something, and `other` takes part in this run, and no lock,
// request, begin or finish is affected.
spec fn Recorder.only_paired(self, task: Str, other: Str, earlier: Recorder) -> Bool {
  identical(self, Recorder { ..earlier, tasks: @tasks, timeline: @timeline })
    and @tasks.has(task)
    and @tasks.has(other)
    and @timeline.agrees_apart_from_pair(@tasks.peek(task), @tasks.peek(other), earlier.timeline)
}

// Whether the handoffs are those of `earlier`, and then this one.
spec fn Recorder.handed_off(self, from: Str, to: Str, earlier: Recorder) -> Bool {
  handoff = Handoff { from: @tasks.peek(from), to: @tasks.peek(to) }
  @timeline.handoffs.has_one_more(@timeline.run, handoff, earlier.timeline.handoffs)
}

// Whether the task now counts as running and the lock as seen, and no other task or lock is
// affected.
spec fn Recorder.saw(self, task: Str, lock: Str, earlier: Recorder) -> Bool {
  @is_running(task)
    and @timeline.agrees_apart_from(@tasks.peek(task), earlier.timeline)
    and @timeline.has_orderings_of(earlier.timeline)
    and every name: Text {
      @locks.has(name) == (name == lock or earlier.locks.has(name))
    }
}

// Whether the task has this one acquisition more, and all other holds are as they were.
spec fn Recorder.took(
  self,
  task: Str,
  lock: Str,
  site: Str,
  mode: Mode,
  earlier: Recorder,
) -> Bool {
  @sites.has(site)
    and @unreleased(task, lock) == earlier.unreleased(task, lock) + [@hold(lock, site, mode)]
    and @holds_agree_apart_from(task, lock, earlier)
}

spec fn Recorder.holds_agree_apart_from(self, task: Str, lock: Str, earlier: Recorder) -> Bool {
  every any_task: Text, any_lock: Text {
    (any_task == task and any_lock == lock)
      or @unreleased(any_task, any_lock) == earlier.unreleased(any_task, any_lock)
  }
}

// Names are distinct, so there's no room for a repeat.
spec fn Recorder.lists_each_lock_once(self, order: [Text]) -> Bool {
  order.size == @locks.count() and every lock: Text { order.has(lock) == @locks.has(lock) }
}

// Whether there are some, shortest first, and each shows a deadlock that's within the length.
spec fn Recorder.are_suspects(self, cycles: [Cycle], max_length: Int) -> Bool {
  is_shortest_first = every at in 1..cycles.size {
    cycles[at - 1].participants.size <= cycles[at].participants.size
  }

  cycles.size > 0 and is_shortest_first and every cycle in cycles {
    any steps: List<Step> {
      @shows(cycle, steps)
        and @could_deadlock(steps)
        and is_simple(steps)
        and steps.size <= max_length
    }
  }
}

spec fn Recorder.could_deadlock(self, steps: [Step]) -> Bool {
  is_deadlock(steps, @requests(), @timeline)
}

// Whether it's a suspect of any length, and no one bug has all of its sites.
spec fn Recorder.is_new(self, steps: [Step], bugs: [List<SiteId>]) -> Bool {
  @could_deadlock(steps) and is_simple(steps) and not is_known(steps, bugs)
}

// Whether the cycle is these steps, in the user's own names.
spec fn Recorder.shows(self, cycle: Cycle, steps: [Step]) -> Bool {
  cycle.participants.size == steps.size and every at, one in cycle.participants {
    @tasks.stands_for(steps[at].task, one.task)
      and one.is_queued() == steps[at].link.is_queued()
      and @shows_hold(one.holds, steps[at].link.held)
      and @shows_hold(one.wants, steps[at].link.wanted)
  }
}

spec fn Recorder.shows_each(self, cycles: [Cycle], found: [List<Step>]) -> Bool {
  cycles.size == found.size and every at, cycle in cycles { @shows(cycle, found[at]) }
}

spec fn Recorder.shows_hold(self, shown: Acquisition, hold: Hold) -> Bool {
  @locks.stands_for(hold.lock, shown.lock)
    and shown.mode == hold.mode
    and @sites.stands_for(hold.site, shown.site)
}

// Whether one of the cycles has the same locks, modes and sites as these steps.
spec fn Recorder.reports(self, cycles: [Cycle], steps: [Step]) -> Bool {
  any cycle in cycles {
    any shown: List<Step> {
      @shows(cycle, shown) and deadlocks.have_same_links(steps, shown)
    }
  }
}

spec fn Recorder.shows_a_conflict(self, cycle: Cycle) -> Bool {
  any steps: List<Step> {
    @shows(cycle, steps) and deadlocks.rules_out_an_order(steps, @requests())
  }
}

// Whether the one before this participant wants its lock shared, and the next one holds it shared.
spec fn is_between_readers(participants: [Participant], at: Int) -> Bool {
  require 0 <= at < participants.size

  lock = participants[at].wants.lock
  behind = participants[if at > 0 { at - 1 } else { participants.size - 1 }].wants
  ahead = participants[if at + 1 < participants.size { at + 1 } else { 0 }].holds
  behind.lock == lock and behind.mode is :shared and ahead.lock == lock and ahead.mode is :shared
}
