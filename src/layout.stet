// Which nestings could lie on a ring together.
//
// Locks that lie on a cycle together make a component. That falls into blocks, which meet at single
// locks and form a tree. A ring passes through each lock once, so it can't leave a block and
// return.

part proofs/layout

import graph { Graph }
import ./deadlocks { after, before, is_ring }
import ./lock_graph { graph_of }
import ./locks { LockId, Nesting, Step }
import ./timeline { Timeline }

// A lock belongs to the one of its blocks that's nearest the root, which has the highest number.
data Place { component: u32, block: Int }

// `joints` has the lock that each block hangs from.
pub type Layout { places: Map<LockId, Place>, joints: List<LockId> }

// Laying out isn't proved, and a mistake would hide a deadlock, so what matters is checked here.
pub fn Layout.of(nestings: [Nesting]) -> Layout {
  claim every nesting in nestings { result.fits(nesting) }

  layout = lay_out(nestings)
  if not nestings.all(nesting => layout.fits(nesting)) { panic("each nesting fits the layout") }
  layout
}

pub fn Layout.fits(self, nesting: Nesting) -> Bool {
  held = @places.get(nesting.held) else return false
  wanted = @places.get(nesting.wanted) else return false
  if held.component != wanted.component { return held.component > wanted.component }
  if held.block == wanted.block { return true }
  if held.block < wanted.block {
    @joints.get(held.block) == nesting.wanted
  } else {
    @joints.get(wanted.block) == nesting.held
  }
}

// A number that all the nestings of a ring share, or none if this one is in no ring.
pub fn Layout.block(self, nesting: Nesting) -> Int? {
  held = try @places.get(nesting.held)
  wanted = try @places.get(nesting.wanted)
  if nesting.held == nesting.wanted or held.component != wanted.component { return none }
  min(held.block, wanted.block)
}

fn lay_out(nestings: [Nesting]) -> Layout {
  var nodes = Map<LockId, Int>(), edges = List<(Int, Int)>()
  for nesting in nestings {
    from = copy nodes.get_or_insert(nesting.held, nodes.size)
    edges.push((from, nodes.get_or_insert(nesting.wanted, nodes.size)))
  }

  components = graph_of(nodes.size, edges).strongly_connected_components().labels
  edges.retain(((from, to)) => components.get(from) == components.get(to))
  edges.append(edges.map(((from, to)) => (to, from)))

  // A node starts a block unless something below it has an edge that goes around its parent.
  visits = walk(graph_of(nodes.size, edges))
  joints = visits.map(visit => nodes.key_at(visits[visit.parent].node))
  var places = Map<LockId, Place>()
  for at, visit in reverse visits {
    places[nodes.key_at(visit.node)] = if visit.reach > visit.parent {
      places.get(joints[at]) else panic("a parent is placed before its children")
    } else {
      Place { component: components[visit.node], block: at }
    }
  }

  Layout { places, joints }
}

// A node of a depth-first tree, with the position of its parent, and the highest that an edge leads
// to from it or below it. A root is its own parent.
data Visit { node: Size, parent: Size, reach: Size }

// Lists the nodes of an undirected graph, each after those below it. In that order, a node's later
// neighbors are its ancestors.
fn walk(neighbors: Graph) -> List<Visit> {
  claim every visit in result {
    visit.node < neighbors.node_count and visit.parent < result.size
  }

  order = neighbors.postorder(List.filled_by(neighbors.node_count, node => node))
  var positions = List.filled(neighbors.node_count, Size(0))
  for at, node in order {
    invariant every position in positions { position <= max(at - 1, 0) }

    positions[node] = at
  }

  var visits = List<Visit>()
  for at, node in order {
    invariant visits.size == at and every done in visits {
      done.node < neighbors.node_count and done.parent < order.size
    }

    var visit = Visit { node, parent: at, reach: at }
    for neighbor in neighbors.successors(node) {
      position = positions.get(neighbor) else panic("an edge leads to a node")
      visit.reach = max(visit.reach, if position < at { visits[position].reach } else { position })
      if position > at and (visit.parent == at or position < visit.parent) {
        visit.parent = position
      }
    }

    visits.push(visit)
  }

  visits
}
