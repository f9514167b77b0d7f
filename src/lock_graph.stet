// Which locks were held while which others were requested, whoever did it and in whatever mode.

import graph { Graph }
import ./locks { Link, LockId, Request, Step }

pub type LockGraph {
  // The first sighting of each pair of locks, by the lock that was wanted and the one held.
  examples: Map<(Int, Int), Step>,

  // Each lock leads to those that have to come before it.
  earlier: Graph,
}

// An order of all the locks, or a cycle that rules one out.
pub type Ordering = sorted(List<LockId>) | conflict(List<Step>)

pub fn LockGraph.of(lock_count: Size, requests: Set<Request>) -> LockGraph {
  var examples = Map<(Int, Int), Step>()
  for request in requests {
    for held in request.held {
      step = Step { task: request.task, link: Link { held, wanted: request.wanted } }
      _ = examples.get_or_insert((request.wanted.lock, held.lock), step)
    }
  }

  earlier = Graph.from_edges(lock_count, examples.keys())
    else panic("a graph has room for 2^30 locks, and as many pairs of them")
  LockGraph { examples, earlier }
}

pub fn LockGraph.order(self) -> Ordering {
  locks = @earlier.reverse_toposort() catch cycle {
    return :conflict(@shortest_cycle_through(cycle.nodes[0]))
  }

  :sorted(locks.map(lock => Size(lock)))
}

// A number for each lock, which it shares with the locks that are on a cycle with it.
pub fn LockGraph.components(self) -> List<u32> { @earlier.strongly_connected_components().labels }

fn LockGraph.shortest_cycle_through(self, lock: LockId) -> List<Step> {
  path = @earlier.shortest_path(lock, other => other == lock) else panic("the lock is on a cycle")
  List.filled_by(path.size - 1, at => @examples[(path[at], path[at + 1])]).reversed()
}
