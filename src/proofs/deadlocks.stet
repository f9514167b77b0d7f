// Facts about deadlocks that the analysis relies on.

part of deadlocks

pub proof fn waiting_together_is_mutual(timeline: Timeline, a: Request, b: Request) {
  claim can_wait_together(timeline, a, b) == can_wait_together(timeline, b, a)
}

pub proof fn may_start_anywhere(
  cycle: [Step],
  first: Int,
  requests: Set<Request>,
  timeline: Timeline,
) {
  require 0 <= first < cycle.size

  spec turned = cycle[first..] + cycle[..first]
  claim if is_deadlock(cycle, requests, timeline) { is_deadlock(turned, requests, timeline) }
  claim if is_simple(cycle) { is_simple(turned) }
  claim (every step in cycle { turned.has(step) }) and every step in turned { cycle.has(step) }
}

// Whether no lock is wanted under one with a higher number in `components`.
pub spec fn never_descends(requests: Set<Request>, components: [u32]) -> Bool {
  every request in requests {
    request.is_valid(components.size) and every held in request.held {
      request.is_queued or components[held.lock] <= components[request.wanted.lock]
    }
  }
}

pub spec fn stays_in_one_component(cycle: [Step], components: [u32]) -> Bool {
  every step in cycle {
    max(step.link.held.lock, step.link.wanted.lock) < components.size
      and cycle[0].link.held.lock < components.size
      and components[step.link.held.lock] == components[cycle[0].link.held.lock]
      and components[step.link.wanted.lock] == components[cycle[0].link.held.lock]
  }
}

// Numbers that never descend can only come back to where they started by staying level.
pub proof fn deadlock_stays_level(
  cycle: [Step],
  requests: Set<Request>,
  timeline: Timeline,
  components: [u32],
) {
  require is_deadlock(cycle, requests, timeline) and never_descends(requests, components)
  claim stays_in_one_component(cycle, components)

  levels = cycle.map(step => Int(components[step.link.held.lock]))
  prove every at in 1..levels.size { levels[at - 1] <= levels[at] }
  rises_throughout(levels)
}

pub proof fn rises_throughout(levels: [Int]) {
  require every at in 1..levels.size { levels[at - 1] <= levels[at] }
  claim every level in levels { levels[0] <= level <= levels[levels.size - 1] }
}

// A cycle that passes through a lock twice has a shorter one inside it.
pub proof fn has_a_simple_one(cycle: [Step], requests: Set<Request>, timeline: Timeline) {
  require is_deadlock(cycle, requests, timeline) and cycle.size <= Size.max_items()
  decreases cycle.size
  claim any simple: List<Step> {
    is_deadlock(simple, requests, timeline) and is_simple(simple) and simple.size <= cycle.size
  }

  prove every j in 0..cycle.size {
    every i in 0..j {
      if cycle.size > 2 and cycle[i].link.wanted.lock == cycle[j].link.wanted.lock {
        any simple: List<Step> {
          is_deadlock(simple, requests, timeline)
            and is_simple(simple)
            and simple.size <= cycle.size
        }
      }
    }
  } by {
    takes_a_shortcut(cycle, i, j, requests, timeline)
    has_a_simple_one(shortcut(cycle, i, j), requests, timeline)
  }
}

spec fn shortcut(cycle: [Step], i: Int, j: Int) -> [Step] {
  require 0 <= i < j < cycle.size
  claim result.size < cycle.size

  if j > i + 1 { cycle[i + 1..j + 1] } else { cycle[..j] + cycle[j + 1..] }
}

// Two tasks hold the lock, so both are readers, and each of the two that want it waits for both.
proof fn takes_a_shortcut(
  cycle: [Step],
  i: Int,
  j: Int,
  requests: Set<Request>,
  timeline: Timeline,
) {
  require is_deadlock(cycle, requests, timeline) and cycle.size > 2
  require 0 <= i < j < cycle.size and cycle[i].link.wanted.lock == cycle[j].link.wanted.lock
  claim is_deadlock(shortcut(cycle, i, j), requests, timeline)

  first = cycle[i + 1]
  second = cycle[if j + 1 < cycle.size { j + 1 } else { 0 }]
  prove not clash(first.link.held, second.link.held)
}
