// A limit on work that only saves time later, and so mustn't take long itself.

import ./links { Links }
import ./locks { Nesting }

// A hasty refining gets this many steps for each that a short search might take.
const steps_per_search_step = 16

// It has no limit if `steps_left` is none.
pub type Budget { steps_left: Int? }

// Refining may take time in the square of the requests. So until the verdict hangs on it, it's kept
// in proportion to a search of three links, which goes on from each link by its less busy lock.
pub fn Budget.for_hasty_refining(links: Links) -> Budget {
  var steps = Int(links.groups.count())
  for id in 0..links.count() {
    Nesting { held, wanted } = links.link(id).nesting()
    steps = steps.saturating_add(min(links.incoming[held].size, links.outgoing[wanted].size))
  }

  Budget { steps_left: steps.saturating_mul(steps_per_search_step) }
}

pub fn Budget.unlimited() -> Budget { Budget { steps_left: none } }

pub fn Budget.is_used_up(self) -> Bool { @steps_left is some(left) and left <= 0 }

pub fn Budget.take_step(edit self) {
  if @steps_left is some(left) and left > 0 { @steps_left = left - 1 }
}
