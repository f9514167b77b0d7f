// Facts about deadlocks that the analysis relies on.

part of deadlocks

pub proof fn waiting_together_is_mutual(timeline: Timeline, a: Request, b: Request) {
  claim can_wait_together(timeline, a, b) == can_wait_together(timeline, b, a)
}

pub proof fn may_start_anywhere(
  cycle: [Step],
  first: Int,
  requests: Set<Request>,
  timeline: Timeline,
) {
  require 0 <= first < cycle.size

  spec turned = cycle[first..] + cycle[..first]
  claim if is_deadlock(cycle, requests, timeline) { is_deadlock(turned, requests, timeline) }
  claim if is_simple(cycle) { is_simple(turned) }
  claim (every step in cycle { turned.has(step) }) and every step in turned { cycle.has(step) }
}

// Whether no lock is wanted under one with a higher number in `components`.
pub spec fn never_descends(requests: Set<Request>, components: [u32]) -> Bool {
  every request in requests {
    request.is_valid(components.size) and every held in request.held {
      request.is_queued or components[held.lock] <= components[request.wanted.lock]
    }
  }
}

pub spec fn stays_in_one_component(cycle: [Step], components: [u32]) -> Bool {
  every step in cycle {
    max(step.link.held.lock, step.link.wanted.lock) < components.size
      and cycle[0].link.held.lock < components.size
      and components[step.link.held.lock] == components[cycle[0].link.held.lock]
      and components[step.link.wanted.lock] == components[cycle[0].link.held.lock]
  }
}

// Numbers that never descend can only come back to where they started by staying level.
pub proof fn deadlock_stays_level(
  cycle: [Step],
  requests: Set<Request>,
  timeline: Timeline,
  components: [u32],
) {
  require is_deadlock(cycle, requests, timeline) and never_descends(requests, components)
  claim stays_in_one_component(cycle, components)

  levels = cycle.map(step => Int(components[step.link.held.lock]))
  prove every at in 1..levels.size { levels[at - 1] <= levels[at] }
  rises_throughout(levels)
}

pub proof fn rises_throughout(levels: [Int]) {
  require every at in 1..levels.size { levels[at - 1] <= levels[at] }
  claim every level in levels { levels[0] <= level <= levels[levels.size - 1] }
}

// The position of the holder that a step waits for, by way of any queued writer.
pub spec fn holder_after(cycle: [Step], at: Int) -> Int {
  require 0 <= at < cycle.size
  claim 0 <= result < cycle.size

  next = after(cycle, at)
  if cycle[next].link.is_queued() { after(cycle, next) } else { next }
}

pub spec fn after<T: Exact>(cycle: [T], at: Int) -> Int {
  if at + 1 < cycle.size { at + 1 } else { 0 }
}

pub spec fn before(cycle: [Step], at: Int) -> Int {
  if at > 0 { at - 1 } else { cycle.size - 1 }
}

// Queued writers are never neighbors.
pub proof fn leads_to_a_holder(cycle: [Step], at: Int) {
  require closes(cycle) and 0 <= at < cycle.size

  spec holder = cycle[holder_after(cycle, at)].link
  claim not holder.is_queued() and holder.held.lock == cycle[at].link.wanted.lock
}

// A cycle that passes through a lock twice has a shorter one inside it.
pub proof fn has_a_simple_one(cycle: [Step], requests: Set<Request>, timeline: Timeline) {
  require is_deadlock(cycle, requests, timeline) and cycle.size <= Size.max_items()
  decreases cycle.size
  claim any simple: List<Step> {
    is_deadlock(simple, requests, timeline) and is_simple(simple) and simple.size <= cycle.size
  }

  prove every j in 0..cycle.size {
    every i in 0..j {
      if cycle.size > 2 and cycle[i].link.stop() == cycle[j].link.stop() {
        any simple: List<Step> {
          is_deadlock(simple, requests, timeline)
            and is_simple(simple)
            and simple.size <= cycle.size
        }
      }
    }
  } by {
    leads_to_a_holder(cycle, i)

    // So the two steps lead to two holders of one lock.
    leads_to_a_holder(cycle, j)
    first = min(holder_after(cycle, i), holder_after(cycle, j))
    second = max(holder_after(cycle, i), holder_after(cycle, j))
    takes_a_shortcut(cycle, first, second, requests, timeline)
    has_a_simple_one(shortcut(cycle, first, second), requests, timeline)
  }
}

spec fn shortcut(cycle: [Step], i: Int, j: Int) -> [Step] {
  require 0 <= i < j < cycle.size
  claim result.size < cycle.size

  if j > i + 1 { cycle[i..j] } else { cycle[..i] + cycle[j..] }
}

// Two tasks hold the lock, so both are readers, and whatever waits for one of them waits for both.
proof fn takes_a_shortcut(
  cycle: [Step],
  i: Int,
  j: Int,
  requests: Set<Request>,
  timeline: Timeline,
) {
  require is_deadlock(cycle, requests, timeline) and cycle.size > 2
  require 0 <= i < j < cycle.size and cycle[i].link.held.lock == cycle[j].link.held.lock
  require not cycle[i].link.is_queued() and not cycle[j].link.is_queued()
  claim is_deadlock(shortcut(cycle, i, j), requests, timeline)

  prove not clash(cycle[i].link.held, cycle[j].link.held)
  prove is_held_up_by(cycle[j - 1].link, cycle[i].link)

  // If the two are neighbors, the shortcut skips the first instead.
  prove is_held_up_by(cycle[before(cycle, i)].link, cycle[j].link)
}

pub proof fn same_links_have_same_sites(a: [Step], b: [Step]) {
  claim if have_same_links(a, b) {
    every bug: List<SiteId> { is_covered_by(a, bug) == is_covered_by(b, bug) }
  }
}

pub proof fn is_ring_or_at_one_lock(cycle: [Step], requests: Set<Request>, timeline: Timeline) {
  require is_deadlock(cycle, requests, timeline) and is_simple(cycle)
  claim is_ring(cycle, timeline)
    or (cycle.size == 2 and every step in cycle { step.link.held.lock == step.link.wanted.lock })

  if cycle.size > 2 {
    // A holder that wants its own lock would make the same stop as the holder that waits for it.
    prove every at, step in cycle {
      step.link.is_queued() or step.link.held.lock != step.link.wanted.lock
    } by {
      waiter = before(cycle, at)
      prove is_held_up_by(cycle[waiter].link, step.link)
    }
  }
}

pub proof fn needs_a_task_for_each_step(cycle: [Step], timeline: Timeline, tasks: Set<TaskId>) {
  require is_ring(cycle, timeline)
  claim cycle.size <= tasks.size or any step in cycle { not tasks.has(step.request.task) }

  prove every i, ours in cycle {
    every j, theirs in cycle { i == j or ours.request.task != theirs.request.task }
  } by {
    prove i == j or can_wait_together(timeline, ours.request, theirs.request)
  }

  if every step in cycle { tasks.has(step.request.task) } {
    pigeonhole(cycle, step => step.request.task, tasks.keys())
  }
}

pub proof fn needs_a_stop_for_each_step(
  cycle: [Step],
  timeline: Timeline,
  stops: Set<(LockId, Bool)>,
) {
  require is_ring(cycle, timeline) and every step in cycle { stops.has(step.link.stop()) }
  claim cycle.size <= stops.size

  pigeonhole(cycle, step => step.link.stop(), stops.keys())
}
