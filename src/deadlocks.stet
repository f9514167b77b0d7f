// What a possible deadlock is, in the words of SPEC.md and NOTES.md. The claims judge the analysis
// by these terms, so they must call none of its code.

import ./locks { Hold, Request, Step, TaskId }
import ./timeline { RunId, Timeline }

// Whether two tasks couldn't both have these, or one would wait for the other's.
pub spec fn clash(a: Hold, b: Hold) -> Bool {
  a.lock == b.lock and not (a.mode is :shared and b.mode is :shared)
}

pub spec fn share_a_guard(a: [Hold], b: [Hold]) -> Bool {
  any ours in a {
    any theirs in b { clash(ours, theirs) }
  }
}

// They shared a run, and in each run that they shared, one finished before the other began.
pub spec fn ran_in_turn(timeline: Timeline, a: TaskId, b: TaskId) -> Bool {
  have_met = any run: RunId {
    timeline.span(a, run) is not none and timeline.span(b, run) is not none
  }

  have_met and every run: RunId {
    if timeline.span(a, run) is not none and timeline.span(b, run) is not none {
      timeline.finished_before(a, b, run) or timeline.finished_before(b, a, run)
    }
  }
}

pub spec fn can_wait_together(timeline: Timeline, a: Request, b: Request) -> Bool {
  opaque
  a.task != b.task
    and not share_a_guard(a.held, b.held)
    and not ran_in_turn(timeline, a.task, b.task)
}

pub proof fn waiting_together_is_mutual(timeline: Timeline, a: Request, b: Request) {
  claim can_wait_together(timeline, a, b) == can_wait_together(timeline, b, a)
}

pub spec fn can_all_wait(timeline: Timeline, requests: [Request]) -> Bool {
  every i in 0..requests.size {
    every j in 0..requests.size {
      i == j or can_wait_together(timeline, requests[i], requests[j])
    }
  }
}

// Whether one of these requests had just this task, and these locks, modes and sites.
pub spec fn is_recorded(step: Step, requests: Set<Request>) -> Bool {
  requests.has(step.request) and step.task == step.request.task and step.request.makes(step.link)
}

pub spec fn can_all_be_reached(timeline: Timeline, steps: [Step]) -> Bool {
  every i in 0..steps.size {
    every j in 0..steps.size {
      i == j or can_wait_together(timeline, steps[i].request, steps[j].request)
    }
  }
}

// Each waits for the next, and the last for the first.
pub spec fn closes(cycle: [Step]) -> Bool {
  cycle.size >= 2
    and clash(cycle[cycle.size - 1].link.wanted, cycle[0].link.held)
    and every at in 1..cycle.size { clash(cycle[at - 1].link.wanted, cycle[at].link.held) }
}

// A cycle of recorded requests that different tasks could enter together.
pub spec fn is_deadlock(cycle: [Step], requests: Set<Request>, timeline: Timeline) -> Bool {
  closes(cycle)
    and can_all_be_reached(timeline, cycle)
    and every step in cycle { is_recorded(step, requests) }
}

// A cycle of recorded requests, whoever made them and in whatever modes. No order agrees with it.
pub spec fn rules_out_an_order(cycle: [Step], requests: Set<Request>) -> Bool {
  cycle.size > 0
    and cycle[cycle.size - 1].link.wanted.lock == cycle[0].link.held.lock
    and (every at in 1..cycle.size { cycle[at - 1].link.wanted.lock == cycle[at].link.held.lock })
    and every step in cycle { is_recorded(step, requests) }
}

// Whether it passes through each lock once, or else has just two steps.
pub spec fn is_simple(cycle: [Step]) -> Bool {
  cycle.size == 2 or cycle.all_distinct(step => step.link.wanted.lock)
}

pub proof fn may_start_anywhere(
  cycle: [Step],
  first: Int,
  requests: Set<Request>,
  timeline: Timeline,
) {
  require 0 <= first < cycle.size

  spec turned = cycle[first..] + cycle[..first]
  claim if is_deadlock(cycle, requests, timeline) { is_deadlock(turned, requests, timeline) }
  claim if is_simple(cycle) { is_simple(turned) }
  claim (every step in cycle { turned.has(step) }) and every step in turned { cycle.has(step) }
}

// Whether no lock is wanted under one with a higher number in `components`.
pub spec fn never_descends(requests: Set<Request>, components: [u32]) -> Bool {
  every request in requests {
    request.is_valid(components.size)
      and every held in request.held { components[held.lock] <= components[request.wanted.lock] }
  }
}

pub spec fn stays_in_one_component(cycle: [Step], components: [u32]) -> Bool {
  every step in cycle {
    max(step.link.held.lock, step.link.wanted.lock) < components.size
      and cycle[0].link.held.lock < components.size
      and components[step.link.held.lock] == components[cycle[0].link.held.lock]
      and components[step.link.wanted.lock] == components[cycle[0].link.held.lock]
  }
}

// Numbers that never descend can only come back to where they started by staying level.
pub proof fn deadlock_stays_level(
  cycle: [Step],
  requests: Set<Request>,
  timeline: Timeline,
  components: [u32],
) {
  require is_deadlock(cycle, requests, timeline) and never_descends(requests, components)
  claim stays_in_one_component(cycle, components)

  levels = cycle.map(step => Int(components[step.link.held.lock]))
  prove every at in 1..levels.size { levels[at - 1] <= levels[at] }
  rises_throughout(levels)
}

pub proof fn rises_throughout(levels: [Int]) {
  require every at in 1..levels.size { levels[at - 1] <= levels[at] }
  claim every level in levels { levels[0] <= level <= levels[levels.size - 1] }
}

// A simple cycle is settled by its links, wherever it starts and whichever tasks make them.
pub spec fn have_same_links(a: [Step], b: [Step]) -> Bool {
  a.size == b.size and every ours in a {
    any theirs in b { ours.link == theirs.link }
  }
}

// A cycle that passes through a lock twice has a shorter one inside it.
pub proof fn has_a_simple_one(cycle: [Step], requests: Set<Request>, timeline: Timeline) {
  require is_deadlock(cycle, requests, timeline) and cycle.size <= Size.max_items()
  decreases cycle.size
  claim any simple: List<Step> {
    is_deadlock(simple, requests, timeline) and is_simple(simple) and simple.size <= cycle.size
  }

  prove every j in 0..cycle.size {
    every i in 0..j {
      if cycle.size > 2 and cycle[i].link.wanted.lock == cycle[j].link.wanted.lock {
        any simple: List<Step> {
          is_deadlock(simple, requests, timeline)
            and is_simple(simple)
            and simple.size <= cycle.size
        }
      }
    }
  } by {
    takes_a_shortcut(cycle, i, j, requests, timeline)
    has_a_simple_one(shortcut(cycle, i, j), requests, timeline)
  }
}

spec fn shortcut(cycle: [Step], i: Int, j: Int) -> [Step] {
  require 0 <= i < j < cycle.size
  claim result.size < cycle.size

  if j > i + 1 { cycle[i + 1..j + 1] } else { cycle[..j] + cycle[j + 1..] }
}

// Two tasks hold the lock, so both are readers, and each of the two that want it waits for both.
proof fn takes_a_shortcut(
  cycle: [Step],
  i: Int,
  j: Int,
  requests: Set<Request>,
  timeline: Timeline,
) {
  require is_deadlock(cycle, requests, timeline) and cycle.size > 2
  require 0 <= i < j < cycle.size and cycle[i].link.wanted.lock == cycle[j].link.wanted.lock
  claim is_deadlock(shortcut(cycle, i, j), requests, timeline)

  first = cycle[i + 1]
  second = cycle[if j + 1 < cycle.size { j + 1 } else { 0 }]
  prove not clash(first.link.held, second.link.held)
}
