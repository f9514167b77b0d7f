// Which locks were held while which others were requested, whoever did it and in whatever mode.

import graph { Graph }
import ./deadlocks { is_deadlock, is_recorded, rules_out_an_order }
import ./locks { Link, LockId, Request, Step }
import ./timeline { Timeline }

pub type LockGraph {
  // The first sighting of each pair of locks, by the lock that was wanted and the one held.
  examples: Map<(Int, Int), Step>,

  // Each lock leads to those that have to come before it.
  earlier: Graph,

  pub readonly requests: ProofOnly<Set<Request>>,
}
  claim are_examples_from(@examples, @requests)
  claim every (wanted, held), _ in @examples {
    0 <= wanted < @earlier.node_count
      and 0 <= held < @earlier.node_count
      and any lock in @earlier.successors(wanted) { lock == held }
  }

// An order of all the locks, or a cycle that rules one out.
pub type Ordering = sorted(List<LockId>) | conflict(List<Step>)

pub fn LockGraph.of(lock_count: Size, requests: Set<Request>) -> LockGraph {
  proved require every request in requests { request.is_valid(lock_count) }
  claim result.lock_count() == lock_count and identical(result.requests, requests)
  claim every request in requests {
    every held in request.held {
      request.is_queued or result.nests(held.lock, request.wanted.lock)
    }
  }

  var examples = Map<(Int, Int), Step>()
  for request in requests {
    invariant every done in requests { _rest.has(done) or has_pairs(examples, done) }

    invariant are_examples_from(examples, requests)

    if request.is_queued { continue }
    spec before = examples
    for at, held in request.held {
      invariant every pair, _ in before { examples.has(pair) }
      invariant every done in request.held[..at] { examples.has((request.wanted.lock, done.lock)) }

      step = Step {
        task: request.task,
        link: Link { held, wanted: request.wanted },
        request: proof_only(request),
      }

      _ = examples.get_or_insert((request.wanted.lock, held.lock), step)
    }
  }

  earlier = graph_of(lock_count, examples.keys())
  LockGraph { examples, earlier, requests: proof_only(requests) }
}

pub fn graph_of(lock_count: Size, edges: [(Int, Int)]) -> Graph {
  claim result.node_count == lock_count
  claim every (from, to) in edges {
    0 <= from < lock_count
      and 0 <= to < lock_count
      and any lock in result.successors(from) { lock == to }
  }

  Graph.from_edges(lock_count, edges)
    else panic("a graph has room for 2^30 locks, and as many pairs of them")
}

spec fn are_examples_from(examples: Map<(Int, Int), Step>, requests: Set<Request>) -> Bool {
  every (wanted, held), step in examples {
    is_recorded(step, requests)
      and not step.link.is_queued()
      and step.link.wanted.lock == wanted
      and step.link.held.lock == held
  }
}

spec fn has_pairs(examples: Map<(Int, Int), Step>, request: Request) -> Bool {
  request.is_queued or every held in request.held { examples.has((request.wanted.lock, held.lock)) }
}

pub spec fn LockGraph.lock_count(self) -> Int { @earlier.node_count }

// Whether `wanted` was requested while `held` was held.
pub spec fn LockGraph.nests(self, held: Int, wanted: Int) -> Bool { @examples.has((wanted, held)) }

pub fn LockGraph.order(self) -> Ordering {
  claim if result is :sorted(order) {
    order.size == @lock_count() and every lock: LockId { order.has(lock) == (lock < @lock_count()) }
  }

  claim if result is :sorted(order) {
    every held: LockId, wanted: LockId {
      if @nests(held, wanted) { comes_before(order, held, wanted) }
    }
  }

  claim if result is :conflict(cycle) { rules_out_an_order(cycle, @requests) }

  locks = @earlier.reverse_toposort() catch cycle {
    return :conflict(@shortest_cycle_through(cycle.nodes[0]))
  }

  :sorted(locks.map(lock => Size(lock)))
}

// A number for each lock, which it shares with the locks that are on a cycle with it. The library
// only tests that, and a wrong number would hide a deadlock, so what matters is checked here.
pub fn LockGraph.components(self) -> List<u32> {
  claim result.size == @lock_count() and every component in result { component < result.size }
  claim every held in 0..result.size {
    every wanted in 0..result.size {
      if @nests(held, wanted) { result[held] <= result[wanted] }
    }
  }

  labels = @earlier.strongly_connected_components().labels
  for (wanted, held), _ in @examples {
    if labels[held] > labels[wanted] {
      panic("a component's number is above that of any other that it reaches")
    }
  }

  labels
}

// The library only tests the cycles and paths that it finds, so they're checked here.
fn LockGraph.shortest_cycle_through(self, lock: LockId) -> List<Step> {
  claim rules_out_an_order(result, @requests)

  if lock >= @earlier.node_count { panic("a cycle is made of the graph's locks") }
  path = @earlier.shortest_path(lock, other => other == lock) else panic("the lock is on a cycle")
  if path.size < 2 or path[0] != path[path.size - 1] { panic("the path leads back to its start") }
  List.filled_by(path.size - 1, at => @example(path[at], path[at + 1])).reversed()
}

fn LockGraph.example(self, wanted: Int, held: Int) -> Step {
  claim is_recorded(result, @requests)
    and not result.link.is_queued()
    and result.link.wanted.lock == wanted
    and result.link.held.lock == held

  @examples.get((wanted, held)) else panic("a path follows the graph's edges")
}

pub spec fn comes_before<T: Exact>(order: [T], first: T, second: T) -> Bool {
  order.has(second) and every at, item in order {
    if item == second { order[..at].has(first) }
  }
}

// Each lock of a deadlock would have to come before the next, all the way round.
pub proof fn order_rules_out(
  cycle: [Step],
  order: [LockId],
  requests: Set<Request>,
  timeline: Timeline,
) {
  require every request in requests {
    every held in request.held {
      request.is_queued or comes_before(order, held.lock, request.wanted.lock)
    }
  }

  claim not is_deadlock(cycle, requests, timeline)

  if is_deadlock(cycle, requests, timeline) {
    levels = cycle.map(step => order.find(step.link.held.lock) else 0)
    prove every at, step in cycle {
      levels[at] + Int(not step.link.is_queued()) <= (order.find(step.link.wanted.lock) else 0)
    } by {
      prove step.link.is_queued() or comes_before(order, step.link.held.lock, step.link.wanted.lock)
    }

    deadlocks.rises_throughout(levels)

    // A queued writer stays level, but there's always a holder too.
    prove not cycle[0].link.is_queued() or not cycle[1].link.is_queued()
  }
}
