// What a possible deadlock is, in the words of SPEC.md and NOTES.md. The claims judge the analysis
// by these terms, so they must call none of its code.

part proofs/chains, proofs/deadlocks

import ./handoffs { Handoff, Point, is_time_of }
import ./locks { Hold, Link, LockId, Request, SiteId, Step, TaskId }
import ./makings { Making }
import ./timeline { RunId, Timeline }

// Whether two tasks couldn't both have these, or one would wait for the other's.
pub spec fn clash(a: Hold, b: Hold) -> Bool {
  a.lock == b.lock and not (a.mode is :shared and b.mode is :shared)
}

pub spec fn share_a_guard(a: [Hold], b: [Hold]) -> Bool {
  any ours in a {
    any theirs in b { clash(ours, theirs) }
  }
}

// They shared a run, and in each run that they shared, one finished before the other began.
pub spec fn ran_in_turn(timeline: Timeline, a: TaskId, b: TaskId) -> Bool {
  have_met = any run: RunId {
    timeline.span(a, run) is not none and timeline.span(b, run) is not none
  }

  have_met and every run: RunId {
    if timeline.span(a, run) is not none and timeline.span(b, run) is not none {
      timeline.finished_before(a, b, run) or timeline.finished_before(b, a, run)
    }
  }
}

// Whether a chain of starts and joins leads from that point to the task, before that time.
pub spec fn leads_to(log: [Handoff], from: Point, task: TaskId, time: Int) -> Bool {
  decreases time
  claim if result { from.time < time }

  if time <= from.time { return false }
  if leads_to(log, from, task, time - 1) { return true }
  last = log.get(time - 1) else return false
  last.to == task and (last.from == from.task or leads_to(log, from, last.from, time - 1))
}

// Whether `a` comes before `b` in a run with these starts and joins, or is the same point.
pub spec fn precedes(log: [Handoff], a: Point, b: Point) -> Bool {
  opaque

  claim if a.task == b.task { result == (a.time <= b.time) }

  (a.task == b.task and a.time <= b.time) or leads_to(log, a, b.task, b.time)
}

// The order in which the held locks were taken makes no difference.
pub spec fn are_the_same(a: Request, b: Request) -> Bool {
  opaque
  a.task == b.task
    and a.wanted == b.wanted
    and every hold: Hold { a.held.has(hold) == b.held.has(hold) }
}

pub spec fn was_made(timeline: Timeline, request: Request, making: Making) -> Bool {
  opaque
  any same: Request {
    are_the_same(same, request) and timeline.makings.has(same, making)
  }
}

// Some run had both, and in each that did, each making of one came before or after each of the
// other.
pub spec fn are_kept_apart(timeline: Timeline, a: Request, b: Request) -> Bool {
  opaque
  have_met = any ours: Making, theirs: Making {
    was_made(timeline, a, ours) and was_made(timeline, b, theirs) and ours.run == theirs.run
  }

  have_met and every ours: Making, theirs: Making {
    if was_made(timeline, a, ours) and was_made(timeline, b, theirs) and ours.run == theirs.run {
      are_in_order(
        timeline.handoffs.of(ours.run),
        Point { task: a.task, time: ours.time },
        Point { task: b.task, time: theirs.time },
      )
    }
  }
}

pub spec fn are_in_order(log: [Handoff], a: Point, b: Point) -> Bool {
  precedes(log, a, b) or precedes(log, b, a)
}

pub spec fn can_wait_together(timeline: Timeline, a: Request, b: Request) -> Bool {
  opaque
  a.task != b.task
    and not share_a_guard(a.held, b.held)
    and not ran_in_turn(timeline, a.task, b.task)
    and not are_kept_apart(timeline, a, b)
}

pub spec fn can_all_wait(timeline: Timeline, requests: [Request]) -> Bool {
  every i in 0..requests.size {
    every j in 0..requests.size {
      i == j or can_wait_together(timeline, requests[i], requests[j])
    }
  }
}

// Whether one of these requests had just this task, and these locks, modes and sites.
pub spec fn is_recorded(step: Step, requests: Set<Request>) -> Bool {
  requests.has(step.request) and step.task == step.request.task and step.request.makes(step.link)
}

pub spec fn can_all_be_reached(timeline: Timeline, steps: [Step]) -> Bool {
  every i in 0..steps.size {
    every j in 0..steps.size {
      i == j or can_wait_together(timeline, steps[i].request, steps[j].request)
    }
  }
}

// Only a reader waits behind a queued writer, and that writer only counts as waiting for a reader.
pub spec fn is_held_up_by(waiter: Link, next: Link) -> Bool {
  clash(waiter.wanted, next.held)
    and (not next.is_queued() or waiter.wanted.mode is :shared)
    and (not waiter.is_queued() or next.held.mode is :shared)
}

// Each waits for the next, and the last for the first.
pub spec fn closes(cycle: [Step]) -> Bool {
  cycle.size >= 2
    and is_held_up_by(cycle[cycle.size - 1].link, cycle[0].link)
    and every at in 1..cycle.size { is_held_up_by(cycle[at - 1].link, cycle[at].link) }
}

// A cycle of recorded requests that different tasks could enter together.
pub spec fn is_deadlock(cycle: [Step], requests: Set<Request>, timeline: Timeline) -> Bool {
  closes(cycle)
    and can_all_be_reached(timeline, cycle)
    and every step in cycle { is_recorded(step, requests) }
}

// A cycle of nested acquisitions, whoever made them and in whatever modes. No order agrees with it.
pub spec fn rules_out_an_order(cycle: [Step], requests: Set<Request>) -> Bool {
  cycle.size > 0
    and cycle[cycle.size - 1].link.wanted.lock == cycle[0].link.held.lock
    and (every at in 1..cycle.size { cycle[at - 1].link.wanted.lock == cycle[at].link.held.lock })
    and every step in cycle { is_recorded(step, requests) and not step.link.is_queued() }
}

// Whether it passes through each lock once, or else has just two steps. A queued writer is part of
// the same pass as the reader behind it.
pub spec fn is_simple(cycle: [Step]) -> Bool {
  cycle.size == 2 or cycle.all_distinct(step => (step.link.wanted.lock, step.link.is_queued()))
}

// A deadlock that leads from lock to lock, and passes through each once. Any other that's simple
// has just two steps, at one lock.
pub spec fn is_ring(cycle: [Step], timeline: Timeline) -> Bool {
  opaque
  closes(cycle)
    and can_all_be_reached(timeline, cycle)
    and (every step in cycle { step.request.makes(step.link) })
    and cycle.all_distinct(step => step.link.stop())
    and every step in cycle {
      step.link.is_queued() or step.link.held.lock != step.link.wanted.lock
    }
}

// A simple cycle is settled by its links, wherever it starts and whichever tasks make them.
pub spec fn have_same_links(a: [Step], b: [Step]) -> Bool {
  a.size == b.size and has_links_of(a, b) and has_links_of(b, a)
}

spec fn has_links_of(a: [Step], b: [Step]) -> Bool {
  every theirs in b {
    any ours in a { ours.link == theirs.link }
  }
}

// Whether the bug has every site that the cycle shows.
pub spec fn is_covered_by(cycle: [Step], bug: [SiteId]) -> Bool {
  every step in cycle {
    bug.has(step.link.held.site) and bug.has(step.link.wanted.site)
  }
}

pub spec fn is_known(cycle: [Step], bugs: [List<SiteId>]) -> Bool {
  any bug in bugs { is_covered_by(cycle, bug) }
}
