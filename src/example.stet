// Picks the cycle that `:inconclusive` shows, from the block that's still in doubt.

import ./blocks { Block }
import ./deadlocks { rules_out_an_order }
import ./known_bugs { KnownBugs, sites_of }
import ./links { LinkId, Links }
import ./lock_graph { examples_around, graph_of }
import ./locks { Nesting, SiteId, Step }

// How many cycles are tried, for one that isn't known. Each takes a pass over its block.
const most_examples = 8

// A cycle that's likely to be why the block isn't settled.
pub fn find_example(block: Block, links: Links, known: KnownBugs) -> List<Step> {
  proved require block.is_in(links)
  claim terminates
  claim rules_out_an_order(result, links.requests) and block.has_links_of(result, links)

  firsts = oddest_first(block, links, known)
  for first in firsts.first_items(most_examples) {
    cycle = cycle_through(block, first, links)
    if not known.cover(sites_of(cycle)) { return cycle }
  }

  cycle_through(block, firsts.first() else panic("a block has a cycle"), links)
}

// One holder's link for each pair of sites. The first are at sites that no bug has, and that the
// fewest links share.
fn oddest_first(block: Block, links: Links, known: KnownBugs) -> List<LinkId> {
  proved require block.is_in(links)
  claim every id in result { block.ids.has(id) }

  var firsts = List<(LinkId, List<SiteId>)>(), counts = Map<List<SiteId>, Int>()
  for id in block.ids {
    invariant every (first, _) in firsts { block.ids.has(first) }

    link = links.link(id)
    if link.is_queued() { continue }
    sites: List<SiteId> = [link.held.site, link.wanted.site]
    if not counts.has(sites) { firsts.push((id, sites)) }
    counts.increment(sites)
  }

  ranked = firsts.map(
    ((id, sites)) => (known.cover(sites), counts.get(sites) else panic("it was counted"), id)
  )
  ranked.sorted().map(((_, _, id)) => id)
}

// A short cycle through that holder's link, in a block that came from `Block.split`. Every search
// covers the cycles of two links, so it's one of those only if there's no other.
fn cycle_through(block: Block, first: LinkId, links: Links) -> List<Step> {
  proved require block.is_in(links) and block.ids.has(first)
  claim rules_out_an_order(result, links.requests) and block.has_links_of(result, links)

  var by_nesting = Map<Nesting, LinkId>()
  for id in [first] + block.ids {
    invariant every nesting, listed in by_nesting {
      block.ids.has(listed)
        and not links.link(listed).is_queued()
        and links.link(listed).nesting() == nesting
    }

    link = links.link(id)
    if not link.is_queued() { _ = by_nesting.get_or_insert(link.nesting(), id) }
  }

  Nesting { held: start, wanted: next } = links.link(first).nesting()
  edges = by_nesting.map((nesting, _) => (Int(nesting.held), Int(nesting.wanted)))
  others = graph_of(links.outgoing.size, edges.filter(edge => edge != (next, start)))
  path = [start] + (others.shortest_path(next, lock => lock == start) else [next, start])
  examples_around(path, by_nesting).map(id => links.first_step(id))
}
