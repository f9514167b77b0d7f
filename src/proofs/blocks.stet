// The terms in which a ring is shown to stay in one block.

part of blocks

pub spec fn Block.is_in(self, links: Links) -> Bool {
  every id in @ids { id < links.count() }
}

pub spec fn Block.has_room_for(self, cycle: [Step], links: Links) -> Bool {
  cycle.size <= @length_bound and are_among(cycle, @ids, links)
}

pub proof fn more_groups_change_no_block(
  block: Block,
  cycle: [Step],
  links: Links,
  earlier: Links,
) {
  about links.extends(earlier), block.has_room_for(cycle, earlier)
  claim if links.extends(earlier) {
    block.has_room_for(cycle, links) == block.has_room_for(cycle, earlier)
  }
}

pub spec fn has_room(blocks: [Block], cycle: [Step], links: Links) -> Bool {
  any block in blocks { block.has_room_for(cycle, links) }
}

pub spec fn are_among(cycle: [Step], ids: [LinkId], links: Links) -> Bool {
  every step in cycle {
    any id in ids { links.stands_for(id, step) }
  }
}

pub spec fn Block.has_links_of(self, cycle: [Step], links: Links) -> Bool {
  every step in cycle {
    any id in @ids { id < links.count() and links.link(id) == step.link }
  }
}

pub spec fn Block.is_covered_by(self, bug: [SiteId], links: Links) -> Bool {
  every id in @ids {
    id < links.count() and bug.has(links.link(id).held.site) and bug.has(links.link(id).wanted.site)
  }
}

// Whether each step is one of the holders, or else one of the writers.
spec fn are_holders_or_writers(
  cycle: [Step],
  holders: [LinkId],
  writers: Map<LockId, List<LinkId>>,
  links: Links,
) -> Bool {
  every step in cycle {
    if step.link.is_queued() {
      writers.get(step.link.wanted.lock) is some(queued)
        and any id in queued { links.stands_for(id, step) }
    } else {
      any id in holders { links.stands_for(id, step) }
    }
  }
}
