// Which nestings lie on cycles together.

import graph { Graph }
import ./deadlocks { is_ring }
import ./locks { LockId, Step }

// The lock that was held, and the one that was wanted.
pub type Nesting = (LockId, LockId)

// Locks that lie on a cycle together are in the same component.
data Place { component: u32 }

pub type Layout { places: Map<LockId, Place> }

// The places aren't proved, and a wrong one would hide a deadlock, so what matters is checked here.
pub fn Layout.of(nestings: [Nesting]) -> Layout {
  claim every nesting in nestings { result.fits(nesting) }

  layout = Layout { places: find_places(nestings) }
  if not nestings.all(nesting => layout.fits(nesting)) { panic("each nesting fits the layout") }
  layout
}

pub fn Layout.fits(self, nesting: Nesting) -> Bool {
  held = @places.get(nesting.0) else return false
  wanted = @places.get(nesting.1) else return false
  held.component >= wanted.component
}

// A number that all the nestings of a ring share, or none if this one is in no ring.
pub fn Layout.block(self, nesting: Nesting) -> Int? {
  held = try @places.get(nesting.0)
  wanted = try @places.get(nesting.1)
  if nesting.0 == nesting.1 or held.component != wanted.component { return none }
  held.component
}

fn find_places(nestings: [Nesting]) -> Map<LockId, Place> {
  var nodes = Map<LockId, Int>(), edges = List<(Int, Int)>()
  for (held, wanted) in nestings {
    from = copy nodes.get_or_insert(held, nodes.size)
    edges.push((from, nodes.get_or_insert(wanted, nodes.size)))
  }

  components = graph_of(nodes.size, edges).strongly_connected_components().labels
  var places = Map<LockId, Place>()
  for node, component in components { places[nodes.key_at(node)] = Place { component } }
  places
}

pub fn graph_of(lock_count: Size, edges: [(Int, Int)]) -> Graph {
  claim result.node_count == lock_count

  Graph.from_edges(lock_count, edges)
    else panic("a graph has room for 2^30 locks, and as many pairs of them")
}
