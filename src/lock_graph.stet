// Which locks were held while which others were requested, whoever did it and in whatever mode.

import graph { Graph }
import ./deadlocks { is_deadlock, is_recorded, rules_out_an_order }
import ./locks { Link, LockId, Nesting, Request, Step }
import ./timeline { Timeline }

pub type LockGraph {
  // The first sighting of each nesting.
  examples: Map<Nesting, Step>,

  // Each lock leads to those that have to come before it.
  earlier: Graph,

  pub readonly requests: ProofOnly<Set<Request>>,
}
  claim are_examples_from(@examples, @requests)
  claim every nesting, _ in @examples {
    max(nesting.held, nesting.wanted) < @earlier.node_count
      and any lock in @earlier.successors(nesting.wanted) { lock == nesting.held }
  }

// An order of all the locks, or a cycle that rules one out.
pub type Ordering = sorted(List<LockId>) | conflict(List<Step>)

pub fn LockGraph.of(lock_count: Size, requests: Set<Request>) -> LockGraph {
  proved require every request in requests { request.is_valid(lock_count) }
  claim result.lock_count() == lock_count and identical(result.requests, requests)
  claim every request in requests {
    every held in request.held {
      request.is_queued or result.nests(held.lock, request.wanted.lock)
    }
  }

  var examples = Map<Nesting, Step>()
  for request in requests {
    invariant every done in requests { _rest.has(done) or has_nestings(examples, done) }

    invariant are_examples_from(examples, requests)

    if request.is_queued { continue }
    spec before = examples
    for at, held in request.held {
      invariant every nesting, _ in before { examples.has(nesting) }
      invariant every done in request.held[..at] {
        examples.has(Nesting { held: done.lock, wanted: request.wanted.lock })
      }

      step = Step {
        task: request.task,
        link: Link { held, wanted: request.wanted },
        request: proof_only(request),
      }

      _ = examples.get_or_insert(step.link.nesting(), step)
    }
  }

  earlier =
    graph_of(lock_count, examples.map((nesting, _) => (Int(nesting.wanted), Int(nesting.held))))
  LockGraph { examples, earlier, requests: proof_only(requests) }
}

pub fn graph_of(lock_count: Size, edges: [(Int, Int)]) -> Graph {
  claim result.node_count == lock_count
  claim every (from, to) in edges {
    0 <= from < lock_count
      and 0 <= to < lock_count
      and any lock in result.successors(from) { lock == to }
  }

  Graph.from_edges(lock_count, edges)
    else panic("a graph has room for 2^30 locks, and as many pairs of them")
}

spec fn are_examples_from(examples: Map<Nesting, Step>, requests: Set<Request>) -> Bool {
  every nesting, step in examples {
    is_recorded(step, requests) and not step.link.is_queued() and step.link.nesting() == nesting
  }
}

spec fn has_nestings(examples: Map<Nesting, Step>, request: Request) -> Bool {
  request.is_queued or every held in request.held {
    examples.has(Nesting { held: held.lock, wanted: request.wanted.lock })
  }
}

pub spec fn LockGraph.lock_count(self) -> Int { @earlier.node_count }

// Whether `wanted` was requested while `held` was held.
pub spec fn LockGraph.nests(self, held: LockId, wanted: LockId) -> Bool {
  @examples.has(Nesting { held, wanted })
}

pub fn LockGraph.order(self) -> Ordering {
  claim if result is :sorted(order) {
    order.size == @lock_count() and every lock: LockId { order.has(lock) == (lock < @lock_count()) }
  }

  claim if result is :sorted(order) {
    every held: LockId, wanted: LockId {
      if @nests(held, wanted) { comes_before(order, held, wanted) }
    }
  }

  claim if result is :conflict(cycle) { rules_out_an_order(cycle, @requests) }

  locks = @earlier.reverse_toposort() catch cycle {
    return :conflict(@shortest_cycle_through(cycle.nodes[0]))
  }

  :sorted(locks.map(lock => Size(lock)))
}

// A number for each lock, which it shares with the locks that are on a cycle with it. The library
// only tests that, and a wrong number would hide a deadlock, so what matters is checked here.
pub fn LockGraph.components(self) -> List<u32> {
  claim result.size == @lock_count() and every component in result { component < result.size }
  claim every held in 0..result.size {
    every wanted in 0..result.size {
      if @nests(held, wanted) { result[held] <= result[wanted] }
    }
  }

  labels = @earlier.strongly_connected_components().labels
  for nesting, _ in @examples {
    if labels[nesting.held] > labels[nesting.wanted] {
      panic("a component's number is above that of any other that it reaches")
    }
  }

  labels
}

fn LockGraph.shortest_cycle_through(self, lock: LockId) -> List<Step> {
  claim rules_out_an_order(result, @requests)

  if lock >= @earlier.node_count { panic("a cycle is made of the graph's locks") }
  path = @earlier.shortest_path(lock, other => other == lock) else panic("the lock is on a cycle")

  // That path leads from each lock that was wanted to one that was held.
  examples_around(path.reversed(), @examples)
}

// The example of each nesting on a path that leads from lock to lock, and back to its start. The
// library only tests the paths that it finds, so they're checked here.
pub fn examples_around<T: Copy + Owned>(path: [Int], examples: Map<Nesting, T>) -> List<T> {
  claim result.size == path.size - 1 and result.size > 0 and path[0] == path[result.size]
  claim every at, found in result {
    any nesting, example in examples {
      nesting.held == path[at] and nesting.wanted == path[at + 1] and identical(example, found)
    }
  }

  if path.size < 2 or path[0] != path[path.size - 1] { panic("the path leads back to its start") }
  locks = path.map(node => LockId.of(node) else panic("a path is made of locks"))
  List.filled_by(path.size - 1, at => {
    examples.get(Nesting { held: locks[at], wanted: locks[at + 1] })
      else panic("a path follows the graph's edges")
  })
}

pub spec fn comes_before<T: Exact>(order: [T], first: T, second: T) -> Bool {
  order.has(second) and every at, item in order {
    if item == second { order[..at].has(first) }
  }
}

// Each lock of a deadlock would have to come before the next, all the way round.
pub proof fn order_rules_out(
  cycle: [Step],
  order: [LockId],
  requests: Set<Request>,
  timeline: Timeline,
) {
  require every request in requests {
    every held in request.held {
      request.is_queued or comes_before(order, held.lock, request.wanted.lock)
    }
  }

  claim not is_deadlock(cycle, requests, timeline)

  if is_deadlock(cycle, requests, timeline) {
    levels = cycle.map(step => order.find(step.link.held.lock) else 0)
    prove every at, step in cycle {
      levels[at] + Int(not step.link.is_queued()) <= (order.find(step.link.wanted.lock) else 0)
    } by {
      prove step.link.is_queued() or comes_before(order, step.link.held.lock, step.link.wanted.lock)
    }

    deadlocks.rises_throughout(levels)

    // A queued writer stays level, but there's always a holder too.
    prove not cycle[0].link.is_queued() or not cycle[1].link.is_queued()
  }
}
