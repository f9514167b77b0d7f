// Where suspects could lie, and how long they could be: the links, and the blocks that they fall
// into.

part proofs/survey

import ./blocks { Block, by_component, has_room }
import ./budget { Budget }
import ./deadlocks { have_same_links, is_covered_by, is_known, never_descends }
import ./links { LinkId, Links }
import ./locks { Request, SiteId, Step }
import ./refining { refine }
import ./search { is_suspect, shortest_search }
import ./timeline { Timeline }

pub type Survey { pub readonly links: Links, pub readonly blocks: List<Block>, stage: Stage }
  claim every block in @blocks { block.is_in(@links) }
  claim are_all_placed(@blocks, @links)

// How far the blocks have been refined: not at all, until a budget was used up, or all the way.
pub type Stage = coarse | hasty | fine

pub fn Survey.of(requests: Set<Request>, timeline: Timeline, components: [u32]) -> Survey {
  proved require every request in requests {
    timeline.knows(request.task) and timeline.makings.requests.has(request)
  }

  proved require never_descends(requests, components)
    and every component in components { component < components.size }
  claim identical(result.links.requests, requests) and identical(result.links.timeline(), timeline)

  links = Links.of(requests, timeline, components)
  prove every cycle: List<Step> {
    if is_suspect(links, cycle) { deadlocks.stays_in_one_component(cycle, components) }
  } by {
    deadlocks.deadlock_stays_level(cycle, requests, timeline, components)
  }

  Survey { blocks: by_component(links, components), links, stage: :coarse }
}

// How far to refine before a search of that length. A search for pairs is quicker than refining,
// which may then not be needed at all.
pub fn stage_for(max_length: Int) -> Stage {
  if max_length > shortest_search { :hasty } else { :coarse }
}

// The same survey, at that stage or beyond. No stage is skipped, so that the fine blocks don't
// depend on how long the search was.
pub fn Survey.refined_to(take self, goal: Stage) -> Survey {
  claim result.agrees_with(old self)

  hasty = if @stage is :coarse and goal is not :coarse { @at_next_stage() } else { self }
  if hasty.stage is :hasty and goal is :fine { hasty.at_next_stage() } else { hasty }
}

// A refining that ends within its budget goes straight from coarse to fine.
fn Survey.at_next_stage(take self) -> Survey {
  claim result.agrees_with(old self) and result.stage is not :coarse

  var budget = if @stage is :coarse {
    Budget.for_hasty_refining(@links)
  } else {
    Budget.unlimited()
  }

  var links = take @links
  blocks = refine(take @blocks, edit links, edit budget)
  Survey.of_blocks(links, blocks, if budget.is_used_up() { :hasty } else { :fine })
}

// It drops the links that the blocks leave out.
fn Survey.of_blocks(take links: Links, take blocks: List<Block>, stage: Stage) -> Survey {
  proved require are_all_placed(blocks, links) and every block in blocks { block.is_in(links) }
  claim identical(result.links.requests, old links.requests)
    and identical(result.links.timeline(), (old links).timeline())
  claim result.stage == stage

  spec all = links
  links.keep_only(useful_links(blocks, links))
  proof dropped_links_are_in_no_suspect(blocks, links, all)
  Survey { links, blocks, stage }
}

// A flag for each link, which is set if it's in a block, or could be in a suspect at one lock.
fn useful_links(blocks: [Block], links: Links) -> List<Bool> {
  proved require every block in blocks { block.is_in(links) }
  claim result.size == links.count()
  claim every block in blocks {
    every id in block.ids { result[id] }
  }

  claim every id, is_useful in result {
    is_useful or links.link(id).held.lock != links.link(id).wanted.lock
  }

  var is_useful =
    List.filled_by(links.count(), id => links.link(id).held.lock == links.link(id).wanted.lock)
  for block in blocks {
    for id in block.ids { is_useful[id] = true }
  }

  is_useful
}

// No suspect is longer than this.
pub fn Survey.length_bound(self) -> Size {
  claim result >= shortest_search and @is_settled_by(result, [])
  claim result == shortest_search or any block in @blocks { block.length_bound == result }

  max(@blocks.map(block => block.length_bound).max() else 0, shortest_search)
}

// Every suspect with at most `max_length` links, shortest first.
pub fn Survey.find_suspects(self, max_length: Int) -> List<List<Step>> {
  proved require max_length >= shortest_search
  claim every cycle in result { is_suspect(@links, cycle) and 2 <= cycle.size <= max_length }
  claim every at in 1..result.size { result[at - 1].size <= result[at].size }
  claim every cycle: List<Step> {
    if is_suspect(@links, cycle) and cycle.size <= max_length {
      any found in result { have_same_links(cycle, found) }
    }
  }

  bound = @length_bound()
  proof longer_suspects_are_known(self, bound, [])
  search.find_suspects(@links, min(max_length, bound))
}
