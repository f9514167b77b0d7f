// Sets of links that can be judged apart, since no ring draws on two of them.

part proofs/blocks

import ./deadlocks { stays_in_one_component }
import ./layout { Layout, ring_stays_in_one_block }
import ./links { LinkId, Links }
import ./locks { LockId, SiteId, Step }

// No ring of these links is longer than `length_bound`.
pub data Block { ids: List<LinkId>, length_bound: Size }

// A block for each component that has any links.
pub fn by_component(links: Links, components: [u32]) -> List<Block> {
  claim every block in result { block.is_in(links) }
  claim every cycle: List<Step> {
    if links.is_ring(cycle)
        and stays_in_one_component(cycle, components)
        and every step in cycle { links.has(step) } {
      has_room(result, cycle, links)
    }
  }

  all = List.filled_by(links.count(), id => LinkId(id))
  lists = links.by_key(all, link => components.get(link.held.lock))
  parts = lists.values()
  prove every cycle: List<Step> {
    if cycle.size > 0
        and stays_in_one_component(cycle, components)
        and every step in cycle { links.has(step) } {
      any ids in parts { are_among(cycle, ids, links) }
    }
  } by {
    component = components.get(cycle[0].link.held.lock)
    prove every id in 0..links.count() { all[id] == id }
    prove every step in cycle {
      lists.get(component) is some(ids) and any id in ids { links.stands_for(id, step) }
    }

    prove lists.has(component)
      and parts.has(lists[component])
      and are_among(cycle, lists[component], links)
  }

  parts.map(ids => Block.new(ids, links))
}

// Each link of a ring needs a task of its own, and a stop of its own.
pub fn Block.new(take ids: List<LinkId>, links: Links) -> Block {
  proved require every id in ids { id < links.count() }
  claim result.ids == old ids
  claim every cycle: List<Step> {
    if links.is_ring(cycle) and are_among(cycle, old ids, links) {
      result.has_room_for(cycle, links)
    }
  }

  stops = Set.of(ids.map(id => links.link(id).stop()))
  tasks = links.tasks(ids, enough: stops.size)
  prove every cycle: List<Step> {
    if links.is_ring(cycle) and are_among(cycle, ids, links) {
      cycle.size <= min(tasks.size, stops.size)
    }
  } by {
    deadlocks.needs_a_stop_for_each_step(cycle, links.timeline(), stops)
    deadlocks.needs_a_task_for_each_step(cycle, links.timeline(), tasks)
  }

  Block { ids, length_bound: min(tasks.size, stops.size) }
}

// The same block, once it's known that no ring of it is longer than `length`.
pub fn Block.limited_to(take self, length: Size) -> Block {
  Block { length_bound: min(@length_bound, length), ids: @ids }
}

// The smaller blocks that this one falls into, without the links that are on no cycle.
pub fn Block.split(self, links: Links) -> List<Block> {
  proved require @is_in(links)
  claim every block in result { block.is_in(links) }
  claim every cycle: List<Step> {
    if links.is_ring(cycle) and @has_room_for(cycle, links) { has_room(result, cycle, links) }
  }

  layout = Layout.of(@ids.map(id => links.link(id).nesting()))
  writers = writers_by_lock(@ids, links)
  by_number = links.by_key(@ids, link => layout.block(link.nesting()))
  prove every cycle: List<Step> {
    if links.is_ring(cycle) and are_among(cycle, @ids, links) {
      any number, holders in by_number {
        number is not none and are_holders_or_writers(cycle, holders, writers, links)
      }
    }
  } by {
    ring_stays_in_one_block(layout, cycle, links.timeline())
    deadlocks.leads_to_a_holder(cycle, 0)
    number = layout.block(cycle[deadlocks.holder_after(cycle, 0)].link.nesting())
    prove number is not none and by_number.has(number)
    prove are_holders_or_writers(cycle, by_number[number], writers, links)
  }

  var parts = List<Block>()
  for number, holders in by_number {
    invariant every block in parts { block.is_in(links) }
    invariant every done, its_holders in by_number {
      every cycle: List<Step> {
        if not _rest.has(done)
            and done is not none
            and links.is_ring(cycle)
            and are_holders_or_writers(cycle, its_holders, writers, links) {
          has_room(parts, cycle, links)
        }
      }
    }

    if number is none { continue }
    parts.push(Block.new(with_writers(holders, writers, links), links))
  }

  parts
}

fn writers_by_lock(ids: [LinkId], links: Links) -> Map<LockId, List<LinkId>> {
  proved require every id in ids { id < links.count() }
  claim every _, queued in result {
    every id in queued { id < links.count() }
  }

  claim every id in ids {
    not links.link(id).is_queued()
      or (result.get(links.link(id).wanted.lock) is some(queued) and queued.has(id))
  }

  writers = ids.filter(id => links.link(id).is_queued())
  prove every id in ids { writers.has(id) or not links.link(id).is_queued() }
  links.by_key(writers, link => link.wanted.lock)
}

// The holders, and the queued writers that they may wait behind.
fn with_writers(
  holders: [LinkId],
  writers: Map<LockId, List<LinkId>>,
  links: Links,
) -> List<LinkId> {
  proved require every id in holders { id < links.count() }
  proved require every _, queued in writers {
    every id in queued { id < links.count() }
  }

  claim every id in result { id < links.count() }
  claim every cycle: List<Step> {
    if links.is_ring(cycle) and are_holders_or_writers(cycle, holders, writers, links) {
      are_among(cycle, result, links)
    }
  }

  var ids = copy holders, locks = Set<LockId>()
  for at, holder in holders {
    invariant (every id in ids { id < links.count() }) and every id in holders { ids.has(id) }
    invariant every lock in locks {
      writers.get(lock) is some(queued) and every id in queued { ids.has(id) }
    }

    invariant every done in holders[..at] {
      hold = links.link(done).wanted
      hold.mode is :exclusive or not writers.has(hold.lock) or locks.has(hold.lock)
    }

    wanted = links.link(holder).wanted
    if wanted.mode is :shared
        and writers.get(wanted.lock) is some(queued)
        and locks.add(wanted.lock) {
      ids.extend(queued)
    }
  }

  prove every cycle: List<Step> {
    if links.is_ring(cycle) and are_holders_or_writers(cycle, holders, writers, links) {
      are_among(cycle, ids, links)
    }
  } by {
    prove every at, step in cycle {
      not step.link.is_queued() or locks.has(step.link.wanted.lock)
    } by {
      prove deadlocks.is_held_up_by(cycle[deadlocks.before(cycle, at)].link, step.link)
    }
  }

  ids
}

// Each site of its links, once and in order.
pub fn Block.sites(self, links: Links) -> List<SiteId> {
  proved require @is_in(links)
  claim every site: SiteId {
    result.has(site) == any id in @ids { links.link(id).shows(site) }
  }

  var sites = Set<SiteId>()
  for at, id in @ids {
    invariant every site: SiteId {
      sites.has(site) == any done in @ids[..at] { links.link(done).shows(site) }
    }

    sites.add(links.link(id).held.site)
    sites.add(links.link(id).wanted.site)
  }

  sites.keys().sorted()
}
