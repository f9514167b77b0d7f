// Chooses the requests that are worth searching: those on a cycle of locks that aren't isolated,
// and the queued writers between them.

import ./deadlocks { can_wait_together, is_deadlock, never_descends, stays_in_one_component }
import ./isolation { without_isolated }
import ./locks { Hold, LockId, Request, Step }
import ./schedule { Schedule, suits }
import ./timeline { Timeline }

// The requests that may be part of a deadlock.
pub fn find_candidates(
  requests: Set<Request>,
  components: [u32],
  timeline: Timeline,
  schedule: Schedule?,
) -> List<read Request> {
  // Borrowing from the schedule too would make `Links.of` copy it.
  from requests, components, timeline
  proved require every request in requests {
    timeline.knows(request.task) and timeline.makings.requests.has(request)
  }

  proved require never_descends(requests, components) and suits(schedule, timeline)
  claim every request in result { requests.has(request) }
  claim every cycle: List<Step> {
    if is_deadlock(cycle, requests, timeline) { are_candidates(cycle, result, components) }
  }

  // A deadlock has two holders, unless it's just a repeated read and a queued writer. So holders
  // are first judged among themselves, or one writer that ran beside them all would keep them all
  // in.
  cyclic = on_cycles(requests, components)
  spec nested = cyclic
  rereads = cyclic.filter(request => request.is_reread())
  holders = without_isolated(cyclic, components, timeline, schedule)
  waiters = holders.filter(request => not request.is_reread()) + rereads
  writers = queued_between(waiters, requests)
  spec kept_holders = holders
  spec kept_waiters = waiters
  spec kept_writers = writers
  candidates = if writers.is_empty() {
    holders
  } else {
    without_isolated(waiters + writers, components, timeline, schedule)
  }

  prove every cycle: List<Step> {
    if is_deadlock(cycle, requests, timeline) { are_candidates(cycle, candidates, components) }
  } by {
    deadlocks.deadlock_stays_level(cycle, requests, timeline, components)
    prove every step in cycle { step.link.is_queued() or nested.has(step.request) }
    prove every at, step in cycle {
      step.link.is_queued()
        or deadlocks.holder_after(cycle, at) == at
        or kept_holders.has(step.request)
    } by {
      deadlocks.leads_to_a_holder(cycle, at)
    }

    prove every at, step in cycle { step.link.is_queued() or kept_waiters.has(step.request) } by {
      // A holder that only waits for itself, by way of a writer, is reading again.
      prove deadlocks.holder_after(cycle, at) != at
        or step.link.is_queued()
        or step.request.is_reread()
    }

    prove every at, step in cycle {
      not step.link.is_queued() or kept_writers.has(step.request)
    } by {
      reader = cycle[deadlocks.before(cycle, at)]
      holder = cycle[deadlocks.after(cycle, at)]
      prove deadlocks.is_held_up_by(reader.link, step.link)
        and deadlocks.is_held_up_by(step.link, holder.link)
    }

    prove every at, step in cycle { candidates.has(step.request) } by {
      // It can wait beside the next step, so it isn't isolated.
      other = cycle[deadlocks.after(cycle, at)]
      prove can_wait_together(timeline, step.request, other.request)
    }
  }

  candidates
}

// The nested acquisitions that lie on a cycle of locks.
fn on_cycles(requests: Set<Request>, components: [u32]) -> List<read Request> {
  proved require every request in requests { request.is_valid(components.size) }
  claim every request in result { requests.has(request) }
  claim every request in requests {
    if not request.is_queued
        and any held in request.held { components[held.lock] == components[request.wanted.lock] } {
      result.has(request)
    }
  }

  var kept = List<read Request>()
  for request in requests {
    if request.is_queued { continue }
    component = components[request.wanted.lock]
    if request.held.any(held => components[held.lock] == component) { kept.push(request) }
  }

  kept
}

// The writers that are queued for a lock which one of `nested` wants shared, and one holds shared.
fn queued_between(nested: [read Request], requests: Set<Request>) -> List<read Request> {
  claim every request in result { requests.has(request) }
  claim every request in requests {
    lock = request.wanted.lock
    if request.is_queued
        and (any reader in nested { reader.wanted.lock == lock and reader.wanted.mode is :shared })
        and any holder in nested {
          any hold in holder.held { hold.lock == lock and hold.mode is :shared }
        } {
      result.has(request)
    }
  }

  var wanted = Set<LockId>(), held = Set<LockId>()
  for at, request in nested {
    invariant every done in nested[..at] {
      (done.wanted.mode is :exclusive or wanted.has(done.wanted.lock))
        and has_reads(held, done.held)
    }

    if request.wanted.mode is :shared { wanted.add(request.wanted.lock) }
    for held_at, hold in request.held {
      invariant every done in nested[..at] { has_reads(held, done.held) }
      invariant has_reads(held, request.held[..held_at])

      if hold.mode is :shared { held.add(hold.lock) }
    }
  }

  var writers = List<read Request>()
  for request in requests {
    invariant every done in requests {
      _rest.has(done)
        or writers.has(done)
        or not (done.is_queued and wanted.has(done.wanted.lock) and held.has(done.wanted.lock))
    }

    lock = request.wanted.lock
    if request.is_queued and wanted.has(lock) and held.has(lock) { writers.push(request) }
  }

  writers
}

// Whether the steps are made by these requests, within one component, and each by another task.
pub spec fn are_candidates(cycle: [Step], requests: [read Request], components: [u32]) -> Bool {
  cycle.size > 0
    and stays_in_one_component(cycle, components)
    and cycle.all_distinct(step => step.request.task)
    and every step in cycle { requests.has(step.request) and step.request.makes(step.link) }
}

spec fn has_reads(locks: Set<LockId>, holds: [Hold]) -> Bool {
  every hold in holds { hold.mode is :exclusive or locks.has(hold.lock) }
}
