// Sets of links that can be judged apart, since no ring draws on two of them.

import ./deadlocks { is_recorded, rules_out_an_order, stays_in_one_component }
import ./layout { Layout }
import ./links { LinkId, Links }
import ./lock_graph { graph_of }
import ./locks { LockId, SiteId, Step }

// No ring of these links is longer than `length_bound`.
pub data Block { ids: List<LinkId>, length_bound: Size }

// A block for each component that has any links.
pub fn by_component(links: Links, components: [u32]) -> List<Block> {
  proved require links.outgoing.size == components.size
  claim every block in result { block.is_in(links) }
  claim every cycle: List<Step> {
    if links.is_ring(cycle)
        and stays_in_one_component(cycle, components)
        and every step in cycle { links.has(step) } {
      has_room(result, cycle, links)
    }
  }

  all = List.filled_by(links.count(), id => LinkId(id))
  parts = all.group_by(id => components[links.link(id).held.lock])
  parts.map((_, ids) => Block.new(ids, links))
}

// Each link of a ring needs a task of its own, and a stop of its own.
pub fn Block.new(take ids: List<LinkId>, links: Links) -> Block {
  proved require every id in ids { id < links.count() }
  claim result.ids == old ids
  claim every cycle: List<Step> {
    if links.is_ring(cycle) and are_among(cycle, old ids, links) {
      result.has_room_for(cycle, links)
    }
  }

  stops = Set.of(ids.map(id => links.link(id).stop()))
  tasks = links.tasks(ids, enough: stops.size)
  prove every cycle: List<Step> {
    if links.is_ring(cycle) and are_among(cycle, ids, links) {
      cycle.size <= min(tasks.size, stops.size)
    }
  } by {
    pigeonhole(cycle, step => step.link.stop(), stops.keys())
    if tasks.size < stops.size { pigeonhole(cycle, step => step.request.task, tasks.keys()) }
  }

  Block { ids, length_bound: min(tasks.size, stops.size) }
}

pub fn Block.limited_to(take self, task_count: Size) -> Block {
  Block { length_bound: min(@length_bound, task_count), ids: @ids }
}

// The smaller blocks that this one falls into, without the links that are on no cycle.
pub fn Block.split(self, links: Links) -> List<Block> {
  proved require @is_in(links)
  claim every block in result { block.is_in(links) }
  claim every cycle: List<Step> {
    if links.is_ring(cycle) and @has_room_for(cycle, links) { has_room(result, cycle, links) }
  }

  layout = Layout.of(@ids.map(id => links.link(id).locks()))
  writers = writers_by_lock(@ids, links)
  var parts = List<Block>()
  for number, holders in @ids.group_by(id => layout.block(links.link(id).locks())) {
    if number is none { continue }
    parts.push(Block.new(with_writers(holders, writers, links), links))
  }

  parts
}

fn writers_by_lock(ids: [LinkId], links: Links) -> Map<LockId, List<LinkId>> {
  proved require every id in ids { id < links.count() }

  ids.filter(id => links.link(id).is_queued()).group_by(id => links.link(id).wanted.lock)
}

// The holders, and the queued writers that they may wait behind.
fn with_writers(
  holders: [LinkId],
  writers: Map<LockId, List<LinkId>>,
  links: Links,
) -> List<LinkId> {
  proved require every id in holders { id < links.count() }

  var ids = copy holders, locks = Set<LockId>()
  for id in holders {
    wanted = links.link(id).wanted
    if wanted.mode is :shared
        and writers.get(wanted.lock) is some(queued)
        and locks.add(wanted.lock) {
      ids.extend(queued)
    }
  }

  ids
}

// Each site of its links, once and in order.
pub fn Block.sites(self, links: Links) -> List<SiteId> {
  proved require @is_in(links)
  claim every site: SiteId {
    result.has(site) == any id in @ids { links.link(id).shows(site) }
  }

  var sites = Set<SiteId>()
  for at, id in @ids {
    invariant every site: SiteId {
      sites.has(site) == any done in @ids[..at] { links.link(done).shows(site) }
    }

    sites.add(links.link(id).held.site)
    sites.add(links.link(id).wanted.site)
  }

  sites.keys().sorted()
}

// A short cycle through that holder's link, in a block that came from `split`. Every search covers
// the cycles of two links, so it's one of those only if there's no other.
pub fn Block.cycle_through(self, first: LinkId, links: Links) -> List<Step> {
  proved require @is_in(links) and first < links.count()
  claim rules_out_an_order(result, links.requests)

  var by_locks = Map<(Int, Int), LinkId>()
  for id in [first] + @ids {
    invariant every (held, wanted), listed in by_locks {
      listed < links.count()
        and not links.link(listed).is_queued()
        and links.link(listed).held.lock == held
        and links.link(listed).wanted.lock == wanted
    }

    link = links.link(id)
    if not link.is_queued() {
      _ = by_locks.get_or_insert((link.held.lock, link.wanted.lock), id)
    }
  }

  (start, next) = links.link(first).locks()
  others = graph_of(links.outgoing.size, by_locks.keys().filter(edge => edge != (next, start)))
  path = [start] + (others.shortest_path(next, lock => lock == start) else [next, start])
  if path.size < 2 or path[path.size - 1] != start { panic("the path leads back to its start") }
  List.filled_by(path.size - 1, at => {
    links.first_step(by_locks.get((path[at], path[at + 1])) else panic("each link is on a cycle"))
  })
}

pub spec fn Block.is_in(self, links: Links) -> Bool {
  every id in @ids { id < links.count() }
}

pub spec fn Block.has_room_for(self, cycle: [Step], links: Links) -> Bool {
  cycle.size <= @length_bound and are_among(cycle, @ids, links)
}

pub spec fn has_room(blocks: [Block], cycle: [Step], links: Links) -> Bool {
  any block in blocks { block.has_room_for(cycle, links) }
}

pub spec fn are_among(cycle: [Step], ids: [LinkId], links: Links) -> Bool {
  every step in cycle {
    any id in ids { links.stands_for(id, step) }
  }
}
