// Why a survey loses no suspect.

part of survey

// Whether each suspect is made of the links, and either stays at one lock or fits in a block.
spec fn are_all_placed(blocks: [Block], links: Links) -> Bool {
  opaque
  every cycle: List<Step> {
    if is_suspect(links, cycle) {
      (every step in cycle { links.has(step) })
        and (not links.is_ring(cycle) or has_room(blocks, cycle, links))
    }
  }
}

// Whether both are surveys of the same traces.
pub spec fn Survey.agrees_with(self, other: Survey) -> Bool {
  identical(@links.requests, other.links.requests)
    and identical(@links.timeline(), other.links.timeline())
}

// Whether a search of that length leaves out only blocks whose sites are all one bug's.
pub spec fn Survey.is_settled_by(self, length: Int, bugs: [List<SiteId>]) -> Bool {
  every block in @blocks {
    block.length_bound <= length or is_one_bug(block, @links, bugs)
  }
}

// Whether the doubt is about one block, which has that bound, and whose sites aren't all one bug's.
pub spec fn Survey.bears_out(self, doubt: Doubt, bugs: [List<SiteId>]) -> Bool {
  any block in @blocks {
    block.length_bound == doubt.length_bound
      and not is_one_bug(block, @links, bugs)
      and block.has_links_of(doubt.example, @links)
  }
}

spec fn is_one_bug(block: Block, links: Links, bugs: [List<SiteId>]) -> Bool {
  any bug in bugs { block.is_covered_by(bug, links) }
}

proof fn dropped_links_are_in_no_suspect(blocks: [Block], kept: Links, all: Links) {
  require are_all_placed(blocks, all)
  require identical(kept.requests, all.requests) and identical(kept.timeline(), all.timeline())
  require every id: LinkId, step: Step {
    if all.stands_for(id, step)
        and (step.link.held.lock == step.link.wanted.lock
          or any block in blocks { block.ids.has(id) }) {
      kept.stands_for(id, step)
    }
  }

  claim are_all_placed(blocks, kept)

  prove every cycle: List<Step> {
    every block in blocks {
      if block.has_room_for(cycle, all) { block.has_room_for(cycle, kept) }
    }
  }

  prove every cycle: List<Step> {
    if is_suspect(kept, cycle) {
      (every step in cycle { kept.has(step) })
        and (not kept.is_ring(cycle) or has_room(blocks, cycle, kept))
    }
  } by {
    prove is_suspect(all, cycle)
    deadlocks.is_ring_or_at_one_lock(cycle, all.requests, all.timeline())
    prove every step in cycle { all.has(step) }
    prove not all.is_ring(cycle) or has_room(blocks, cycle, kept)
  }
}

proof fn longer_suspects_are_known(survey: Survey, length: Int, bugs: [List<SiteId>]) {
  claim if length >= shortest_search and survey.is_settled_by(length, bugs) {
    every cycle: List<Step> {
      if is_suspect(survey.links, cycle) { cycle.size <= length or is_known(cycle, bugs) }
    }
  }

  prove every cycle: List<Step> {
    if is_suspect(survey.links, cycle) {
      cycle.size == 2 or has_room(survey.blocks, cycle, survey.links)
    }
  } by {
    deadlocks.is_ring_or_at_one_lock(cycle, survey.links.requests, survey.links.timeline())
  }

  prove every cycle: List<Step> {
    every block in survey.blocks {
      every bug in bugs {
        if block.has_room_for(cycle, survey.links) and block.is_covered_by(bug, survey.links) {
          is_covered_by(cycle, bug)
        }
      }
    }
  }
}

// A longer search sees each bug that a shorter one does.
pub proof fn longer_search_sees_more(
  known: KnownBugs,
  short: Survey,
  long: Survey,
  first: Int,
  second: Int,
) {
  require shortest_search <= first <= second and short.agrees_with(long)
  claim if short.find_suspects(first) returns earlier
      and long.find_suspects(second) returns later
      and known.set_aside(earlier) returns before
      and known.set_aside(later) returns after {
    after.1.has_all(before.1)
  }

  if short.find_suspects(first) returns earlier and long.find_suspects(second) returns later {
    prove every cycle in earlier {
      any same in later {
        every bug in known.bugs { is_covered_by(cycle, bug) == is_covered_by(same, bug) }
      }
    } by {
      prove is_suspect(long.links, cycle)
      prove every same in later {
        if deadlocks.have_same_links(cycle, same) {
          every bug in known.bugs { is_covered_by(cycle, bug) == is_covered_by(same, bug) }
        }
      } by {
        deadlocks.same_links_have_same_sites(cycle, same)
      }
    }
  }
}

// The search that a doubt asks for leaves no doubt.
pub proof fn longer_search_settles_it(
  short: Survey,
  long: Survey,
  first: Int,
  second: Int,
  fewer: List<List<SiteId>>,
  more: List<List<SiteId>>,
) {
  require shortest_search <= first <= second and every bug in fewer { more.has(bug) }
  require if short.refined_to(:hasty) returns ours and long.refined_to(:hasty) returns theirs {
    identical(ours, theirs)
  }

  claim if short.find_doubt(first, fewer) returns some(doubt)
      and long.find_doubt(second, more) returns some(_) {
    second < doubt.length_bound
  }

  if short.find_doubt(first, fewer) returns some(doubt)
      and long.find_doubt(second, more) returns some(left) {
    if short.refined_to(:fine) returns ours and long.refined_to(:fine) returns theirs {
      prove identical(ours, theirs)
      prove ours.is_settled_by(doubt.length_bound, fewer)
      prove ours.is_settled_by(doubt.length_bound, more)
      prove ours.bears_out(left, more)
    }
  }
}
