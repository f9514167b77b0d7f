// Where suspects could lie, and how long they could be, which tells whether a search was enough.

import ./blocks { Block, by_component, has_room }
import ./budget { Budget }
import ./deadlocks { is_known, is_ring, never_descends, rules_out_an_order }
import ./known_bugs { KnownBugs, sites_of }
import ./links { LinkId, Links }
import ./locks { Request, SiteId, Step }
import ./search { is_suspect }
import ./sieve { without_dead_ends }
import ./timeline { Timeline }

// No search is shorter than this.
const shortest_search = 2

// How many cycles are tried, for one that isn't known. Each takes a pass over its block.
const most_examples = 8

// A hasty refining gets this many steps for each that a short search might take.
const steps_per_search_step = 16

pub type Survey { pub readonly links: Links, blocks: List<Block>, stage: Stage }
  claim every block in @blocks { block.is_in(@links) }

// How far the blocks have been refined: not at all, until a budget was used up, or all the way.
type Stage = coarse | hasty | fine

// A cycle among links that may have a new suspect, and how long that suspect could be.
pub data Doubt { example: List<Step>, length_bound: Size }

pub fn Survey.of(requests: Set<Request>, timeline: Timeline, components: [u32]) -> Survey {
  links = Links.of(requests, timeline, components)
  Survey { blocks: by_component(links, components), links, stage: :coarse }
}

// A search for pairs is quicker than refining, which may then not be needed at all.
pub fn Survey.suited_to(take self, max_length: Int) -> Survey {
  if max_length > shortest_search { @hastily_refined() } else { self }
}

// The same survey, with its blocks as small as they can be made, and the other links dropped.
pub fn Survey.refined(take self) -> Survey {
  hasty = @hastily_refined()
  if hasty.stage is :fine { hasty } else { hasty.refined_within(Budget.unlimited()) }
}

fn Survey.hastily_refined(take self) -> Survey {
  if @stage is not :coarse { return self }
  budget = budget_for(@links)
  @refined_within(budget)
}

// Refining may take time in the square of the requests. So until the verdict hangs on it, it's kept
// in proportion to a search of three links, which goes on from each link by its less busy lock.
fn budget_for(links: Links) -> Budget {
  var steps = Int(links.groups.count())
  for id in 0..links.count() {
    (held, wanted) = links.link(id).locks()
    steps = steps.saturating_add(min(links.incoming[held].size, links.outgoing[wanted].size))
  }

  Budget.of(steps.saturating_mul(steps_per_search_step))
}

fn Survey.refined_within(take self, limit: Budget) -> Survey {
  var pending = @blocks, links = take @links, done = List<Block>(), budget = limit

  // A split can leave dead ends, and taking those out can allow another split. Each round makes
  // every pending block smaller.
  for round in 0..links.count() {
    if pending.is_empty() or budget.is_used_up() { break }
    for block in replace(edit pending, []) {
      refine(block, is_sifted: round > 0, edit pending, edit done, edit links, edit budget)
    }
  }

  done.append(pending)
  links.keep_only(useful_links(done, links))
  Survey { links, blocks: done, stage: if budget.is_used_up() { :hasty } else { :fine } }
}

// The block is done if any search covers it, or it has no dead ends and can't be split.
fn refine(
  take block: Block,
  is_sifted: Bool,
  edit pending: List<Block>,
  edit done: List<Block>,
  edit links: Links,
  edit budget: Budget,
) {
  if block.length_bound <= shortest_search {
    done.push(block)
    return
  }

  for part in block.split(links) {
    if part.length_bound <= shortest_search or (is_sifted and part.ids.size == block.ids.size) {
      done.push(part.limited_to(block.length_bound))
      continue
    }

    sifted = without_dead_ends(part, edit links, edit budget)
    if sifted.ids.size == part.ids.size { done.push(sifted) } else { pending.push(sifted) }
  }
}

// A flag for each link, which is set if it's in a block, or could be in a suspect at one lock.
fn useful_links(blocks: [Block], links: Links) -> List<Bool> {
  var is_useful =
    List.filled_by(links.count(), id => links.link(id).held.lock == links.link(id).wanted.lock)
  for block in blocks {
    for id in block.ids { is_useful[id] = true }
  }

  is_useful
}

// No suspect is longer than this.
pub fn Survey.length_bound(self) -> Size {
  max(@blocks.map(block => block.length_bound).max() else 0, shortest_search)
}

// Every suspect with at most `max_length` links, shortest first.
pub fn Survey.find_suspects(self, max_length: Int) -> List<List<Step>> {
  proved require max_length >= shortest_search

  search.find_suspects(@links, min(max_length, @length_bound()))
}

// The longest search that's still needed after one of `max_length`, if these bugs are known.
pub fn Survey.find_doubt(take self, max_length: Int, take bugs: List<List<SiteId>>) -> Doubt? {
  known = KnownBugs.of(bugs)
  _ = try @longest_unsettled(max_length, known)
  fine = @refined()
  block = try fine.longest_unsettled(max_length, known)
  Doubt { example: find_example(block, fine.links, known), length_bound: block.length_bound }
}

// A block is settled if the search was long enough for it, or one bug has all of its sites.
fn Survey.longest_unsettled(self, max_length: Int, known: KnownBugs) -> read Block? {
  from self

  // Countless blocks may have the same sites.
  var longest: read Block? = none, covered = Set<List<SiteId>>()
  for block in @blocks {
    if block.length_bound <= (longest?.length_bound else max_length) { continue }
    sites = block.sites(@links)
    if covered.has(sites) or known.cover(sites) { covered.add(sites) } else { longest = block }
  }

  longest
}

// A cycle that's likely to be why the block isn't settled. The first links to be tried are at sites
// that no bug has, and that the fewest others share.
fn find_example(block: Block, links: Links, known: KnownBugs) -> List<Step> {
  proved require block.is_in(links)
  claim rules_out_an_order(result, links.requests)

  holders = block.ids.filter(id => not links.link(id).is_queued())
  by_sites = holders.group_by(id => [links.link(id).held.site, links.link(id).wanted.site])
  ranked = by_sites.map((sites, ids) => (known.cover(sites), ids.size, ids[0])).sorted()
  for (_, _, id) in ranked.first_items(most_examples) {
    cycle = block.cycle_through(id, links)
    if not known.cover(sites_of(cycle)) { return cycle }
  }

  (_, _, first) = ranked.first() else panic("a block has a cycle")
  block.cycle_through(first, links)
}
