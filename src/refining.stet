// Makes blocks as small as they can be, by splitting them and sifting the parts in turn. A split
// can leave dead ends, and taking those out can allow another split.

import ./blocks { Block, has_room }
import ./budget { Budget }
import ./links { Links }
import ./locks { Step }
import ./search { shortest_search }
import ./sieve { without_dead_ends }

// A block that may yet get smaller. It `is_sifted` if it has just come from the sieve, which would
// find nothing more in it unless a split takes some links away.
data Pending { block: Block, is_sifted: Bool }

// If the budget is used up, some blocks are left larger than they need be.
pub fn refine(take blocks: List<Block>, edit links: Links, edit budget: Budget) -> List<Block> {
  proved require every block in blocks { block.is_in(links) }
  claim links.extends(old links) and every block in result { block.is_in(links) }
  claim every cycle: List<Step> {
    if (old links).is_ring(cycle) and has_room(old blocks, cycle, old links) {
      has_room(result, cycle, old links)
    }
  }

  var pending = blocks.map(block => Pending { block, is_sifted: false }), done = List<Block>()

  // Each round makes every pending block smaller, so there's no need for more rounds than links.
  for _ in 0..links.count() {
    invariant links.extends(old links) and are_in(pending, done, old links)
    invariant every cycle: List<Step> {
      if (old links).is_ring(cycle) and has_room(old blocks, cycle, old links) {
        have_room(pending, done, cycle, old links)
      }
    }

    if pending.is_empty() or budget.is_used_up() { break }
    round = replace(edit pending, [])
    spec earlier = done
    for at, next in round {
      invariant links.extends(old links) and are_in(pending, done, old links)
      invariant every cycle: List<Step> {
        if (old links).is_ring(cycle) and have_room(round[..at], earlier, cycle, old links) {
          have_room(pending, done, cycle, old links)
        }
      }

      split_and_sift(next, edit pending, edit done, edit links, edit budget)
    }
  }

  done.append(pending.map(left => left.block))
  done
}

// A part of the block is done if any search covers it, or it has no dead ends and can't be split.
fn split_and_sift(
  next: Pending,
  edit pending: List<Pending>,
  edit done: List<Block>,
  edit links: Links,
  edit budget: Budget,
) {
  proved require next.block.is_in(links) and are_in(pending, done, links)
  claim links.extends(old links) and are_in(pending, done, old links)
  claim every cycle: List<Step> {
    if (old links).is_ring(cycle)
        and (next.block.has_room_for(cycle, old links)
          or have_room(old pending, old done, cycle, old links)) {
      have_room(pending, done, cycle, old links)
    }
  }

  block = next.block
  if block.length_bound <= shortest_search {
    done.push(block)
    return
  }

  parts = block.split(links)
  for at, part in parts {
    invariant links.extends(old links) and are_in(pending, done, old links)
    invariant (every one in old pending { pending.has(one) })
      and every one in old done { done.has(one) }
    invariant every cycle: List<Step> {
      if (old links).is_ring(cycle)
          and cycle.size <= block.length_bound
          and has_room(parts[..at], cycle, old links) {
        have_room(pending, done, cycle, old links)
      }
    }

    is_still_sifted = next.is_sifted and part.ids.size == block.ids.size
    if part.length_bound <= shortest_search or is_still_sifted {
      done.push(part.limited_to(length: block.length_bound))
      continue
    }

    sifted = without_dead_ends(part, edit links, edit budget)
    if sifted.ids.size == part.ids.size {
      done.push(sifted)
    } else {
      pending.push(Pending { block: sifted, is_sifted: true })
    }
  }
}

spec fn are_in(pending: [Pending], done: [Block], links: Links) -> Bool {
  (every one in pending { one.block.is_in(links) }) and every block in done { block.is_in(links) }
}

// Whether the cycle fits in a block that's pending or done.
spec fn have_room(pending: [Pending], done: [Block], cycle: [Step], links: Links) -> Bool {
  (any one in pending { one.block.has_room_for(cycle, links) }) or has_room(done, cycle, links)
}
