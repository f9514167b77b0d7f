// Why a survey loses no suspect.

part of survey

// Whether each suspect is made of the links, and either stays at one lock or fits in a block.
spec fn are_all_placed(blocks: [Block], links: Links) -> Bool {
  opaque
  every cycle: List<Step> {
    if is_suspect(links, cycle) {
      (every step in cycle { links.has(step) })
        and (not links.is_ring(cycle) or has_room(blocks, cycle, links))
    }
  }
}

// Whether both are surveys of the same traces.
pub spec fn Survey.agrees_with(self, other: Survey) -> Bool {
  identical(@links.requests, other.links.requests)
    and identical(@links.timeline(), other.links.timeline())
}

// Whether a search of that length leaves out only blocks whose sites are all one bug's.
pub spec fn Survey.is_settled_by(self, length: Int, bugs: [List<SiteId>]) -> Bool {
  every block in @blocks {
    block.length_bound <= length or is_one_bug(block, @links, bugs)
  }
}

pub spec fn is_one_bug(block: Block, links: Links, bugs: [List<SiteId>]) -> Bool {
  any bug in bugs { block.is_covered_by(bug, links) }
}

proof fn dropped_links_are_in_no_suspect(blocks: [Block], kept: Links, all: Links) {
  require are_all_placed(blocks, all)
  require identical(kept.requests, all.requests) and identical(kept.timeline(), all.timeline())
  require every id: LinkId, step: Step {
    if all.stands_for(id, step)
        and (step.link.held.lock == step.link.wanted.lock
          or any block in blocks { block.ids.has(id) }) {
      kept.stands_for(id, step)
    }
  }

  claim are_all_placed(blocks, kept)

  prove every cycle: List<Step> {
    every block in blocks {
      if block.has_room_for(cycle, all) { block.has_room_for(cycle, kept) }
    }
  }

  prove every cycle: List<Step> {
    if is_suspect(kept, cycle) {
      (every step in cycle { kept.has(step) })
        and (not kept.is_ring(cycle) or has_room(blocks, cycle, kept))
    }
  } by {
    prove is_suspect(all, cycle)
    deadlocks.is_ring_or_at_one_lock(cycle, all.requests, all.timeline())
    prove every step in cycle { all.has(step) }
    prove not all.is_ring(cycle) or has_room(blocks, cycle, kept)
  }
}

pub proof fn longer_suspects_are_known(survey: Survey, length: Int, bugs: [List<SiteId>]) {
  claim if length >= shortest_search and survey.is_settled_by(length, bugs) {
    every cycle: List<Step> {
      if is_suspect(survey.links, cycle) { cycle.size <= length or is_known(cycle, bugs) }
    }
  }

  prove every cycle: List<Step> {
    if is_suspect(survey.links, cycle) {
      cycle.size == 2 or has_room(survey.blocks, cycle, survey.links)
    }
  } by {
    deadlocks.is_ring_or_at_one_lock(cycle, survey.links.requests, survey.links.timeline())
  }

  prove every cycle: List<Step> {
    every block in survey.blocks {
      every bug in bugs {
        if block.has_room_for(cycle, survey.links) and block.is_covered_by(bug, survey.links) {
          is_covered_by(cycle, bug)
        }
      }
    }
  }
}
