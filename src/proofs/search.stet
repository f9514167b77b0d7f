// Why the search finds every suspect, and nothing else.

part of search

spec fn are_suspects(links: Links, suspects: [Suspect], max_length: Int) -> Bool {
  every suspect in suspects {
    is_suspect(links, suspect.steps) and suspect.steps.size <= max_length
  }
}

spec fn includes(suspects: [Suspect], cycle: [Step]) -> Bool {
  any suspect in suspects { have_same_links(cycle, suspect.steps) }
}

spec fn avoids(cycle: [Step], is_done: [Bool]) -> Bool {
  every step in cycle { is_done.get(step.link.held.lock) != true }
}

proof fn is_rivals_or_due(links: Links, cycle: [Step], is_done: [Bool], max_length: Int) {
  require is_wanted(links, cycle, max_length) and avoids(cycle, is_done)
  require not cycle[cycle.size - 1].link.is_queued()

  spec start = cycle[0].link.held.lock
  claim are_rivals(links, cycle, start) or is_due(links, cycle, start, is_done, max_length)

  if cycle.all_distinct(step => step.link.stop()) {
    // An upgrade would make the same stop as the task that waits for it.
    prove every at, step in cycle { not step.link.is_upgrade() } by {
      waiter = deadlocks.before(cycle, at)
      prove deadlocks.is_held_up_by(cycle[waiter].link, step.link)
      prove deadlocks.is_held_up_by(cycle[deadlocks.before(cycle, waiter)].link, cycle[waiter].link)
    }
  }
}

// ## Rival upgrades

spec fn upgrades_lock(links: Links, id: LinkId, lock: LockId) -> Bool {
  id < links.count() and links.link(id).is_upgrade() and links.link(id).held.lock == lock
}

// A cycle that `rival_upgrades` has to find.
spec fn are_rivals(links: Links, cycle: [Step], lock: LockId) -> Bool {
  cycle.size == 2
    and deadlocks.can_all_be_reached(links.timeline(), cycle)
    and every step in cycle {
      links.has(step) and step.link.is_upgrade() and step.link.held.lock == lock
    }
}

spec fn is_pair(links: Links, first: LinkId, second: LinkId, cycle: [Step]) -> Bool {
  cycle.size == 2
    and deadlocks.can_all_be_reached(links.timeline(), cycle)
    and (links.stands_for(first, cycle[0]) and links.stands_for(second, cycle[1])
      or links.stands_for(first, cycle[1]) and links.stands_for(second, cycle[0]))
}

spec fn has_tried(links: Links, first: LinkId, second: LinkId, suspects: [Suspect]) -> Bool {
  every cycle: List<Step> {
    if is_pair(links, first, second, cycle) { includes(suspects, cycle) }
  }
}

proof fn rivals_were_tried(
  links: Links,
  cycle: [Step],
  lock: LockId,
  upgrades: [LinkId],
  suspects: [Suspect],
) {
  require are_rivals(links, cycle, lock)
  require every id in 0..links.count() {
    if upgrades_lock(links, id, lock) { upgrades.has(id) }
  }

  require every i in 0..upgrades.size {
    every j in i..upgrades.size { has_tried(links, upgrades[i], upgrades[j], suspects) }
  }

  claim includes(suspects, cycle)

  prove any id in upgrades { links.stands_for(id, cycle[0]) }
  prove any id in upgrades { links.stands_for(id, cycle[1]) }
}

// ## The depth-first search

// A cycle that `cycles_through` has to find.
spec fn is_due(
  links: Links,
  cycle: [Step],
  start: LockId,
  is_done: [Bool],
  max_length: Int,
) -> Bool {
  opaque
  deadlocks.closes(cycle)
    and cycle.size <= max_length
    and cycle[0].link.held.lock == start
    and not cycle[cycle.size - 1].link.is_queued()
    and deadlocks.can_all_be_reached(links.timeline(), cycle)
    and cycle.all_distinct(step => step.link.stop())
    and avoids(cycle, is_done)
    and every step in cycle { links.has(step) and not step.link.is_upgrade() }
}

// Whether each link waits for the next, and no two make the same stop.
spec fn is_chain(links: Links, path: [LinkId]) -> Bool {
  (every id in path { id < links.count() and not links.link(id).is_upgrade() })
    and (every at in 1..path.size { waits_for(links.link(path[at - 1]), links.link(path[at])) })
    and every later in 0..path.size {
      every earlier in 0..later {
        links.link(path[earlier]).stop() != links.link(path[later]).stop()
      }
    }
}

// Whether one of the links that are still to be tried would go on along the cycle.
spec fn is_pending(links: Links, path: [LinkId], pending: [(Int, LinkId)], cycle: [Step]) -> Bool {
  any (depth, id) in pending {
    0 <= depth <= path.size
      and depth < cycle.size
      and links.leads_into(path[..depth], cycle)
      and links.stands_for(id, cycle[depth])
  }
}

spec fn Search.suits(self, links: Links) -> Bool {
  opaque
  are_distances(links, @distances, @start, @is_done, @max_length - 1)
    and are_closing_links(links, @closing, @start)
}

// Whether the path hasn't come back to the start yet, and has room to get there.
spec fn Search.can_go_on(self, links: Links, path: [LinkId]) -> Bool {
  path.last() is some(id)
    and id < links.count()
    and @distances.get(links.link(id).wanted.lock) is some(distance)
    and (distance > 0 or links.link(id).is_queued())
    and path.size + distance <= @max_length
}

spec fn are_closing_links(links: Links, closing: Map<LockId, List<LinkId>>, goal: LockId) -> Bool {
  (every _, ids in closing {
    ids.size <= links.count() and every id in ids { id < links.count() }
  })
    and every id in 0..links.count() {
      link = links.link(id)
      if link.wanted.lock == goal { closing.get(link.held.lock) is some(ids) and ids.has(id) }
    }
}

proof fn closed_chain_is_suspect(links: Links, path: [LinkId], steps: [Step]) {
  require path.size > 0 and is_chain(links, path) and links.gives_tasks(steps, path)
  require waits_for(links.link(path[path.size - 1]), steps[0].link)
  claim is_suspect(links, steps)
}

proof fn start_of_due_cycle(
  links: Links,
  cycle: [Step],
  path: [LinkId],
  start: LockId,
  is_done: [Bool],
  max_length: Int,
) {
  require is_due(links, cycle, start, is_done, max_length)
    and path.size > 0
    and links.leads_into(path, cycle)

  spec last = cycle[path.size - 1].link
  claim is_chain(links, path) and deadlocks.can_all_be_reached(links.timeline(), cycle)
  claim (last.wanted.lock == start and not last.is_queued()) == (path.size == cycle.size)
  claim if path.size == cycle.size {
    waits_for(last, cycle[0].link)
  } else {
    next = cycle[path.size]
    links.has(next)
      and waits_for(last, next.link)
      and (path.size + 1 < max_length or next.link.wanted.lock == start)
  }
}

proof fn rest_is_within_reach(
  links: Links,
  cycle: [Step],
  at: Int,
  distances: Map<LockId, Int>,
  start: LockId,
  is_done: [Bool],
  max_length: Int,
) {
  require is_due(links, cycle, start, is_done, max_length) and 0 <= at < cycle.size
  require are_distances(links, distances, start, is_done, max_length - 1)
  decreases cycle.size - at
  claim distances.get(cycle[at].link.wanted.lock) is some(distance)
    and at + 1 + distance <= cycle.size

  if at + 1 < cycle.size {
    rest_is_within_reach(links, cycle, at + 1, distances, start, is_done, max_length)
    prove links.has(cycle[at + 1])
  }
}

// The most links that the search may try from one, with this many to choose from at each level.
spec fn tree_size(branching: Size, levels: Int) -> Int {
  claim result >= 1

  if levels <= 0 { 1 } else { 1 + branching * tree_size(branching, levels - 1) }
}

proof fn branches_are_smaller(ids: [LinkId], branching: Size, max_length: Size, depth: Size) {
  require ids.size <= branching and depth < max_length
  claim ids.map(id => (depth + 1, id)).sum(entry => tree_size(branching, max_length - entry.0))
    < tree_size(branching, max_length - depth)
}

// ## Distances

// No lock seems further from the goal than it is, up to the limit.
spec fn are_distances(
  links: Links,
  distances: Map<LockId, Int>,
  goal: LockId,
  is_done: [Bool],
  limit: Int,
) -> Bool {
  starts_from(links, distances, goal) and every id in 0..links.count() {
    if distances.get(links.link(id).wanted.lock) is some(distance) and distance < limit {
      is_reached(links, id, distances, is_done, distance + 1)
    }
  }
}

// Only the goal is 0 away, and a lock that's 1 away has a link to it.
spec fn starts_from(links: Links, distances: Map<LockId, Int>, goal: LockId) -> Bool {
  distances.get(goal) == 0 and every lock, distance in distances {
    lock < links.outgoing.size
      and 0 <= distance < distances.size
      and (distance > 0 or lock == goal)
      and (distance != 1 or any id in 0..links.count() {
        links.link(id).held.lock == lock and links.link(id).wanted.lock == goal
      })
  }
}

// Whether the link's held lock is done, or is at most this far from the goal.
spec fn is_reached(
  links: Links,
  id: Int,
  distances: Map<LockId, Int>,
  is_done: [Bool],
  most: Int,
) -> Bool {
  0 <= id < links.count()
    and (is_done.get(links.link(id).held.lock) == true
      or (distances.get(links.link(id).held.lock) is some(distance) and distance <= most))
}

// The distances are in order, and none is more than one beyond that at `at`.
spec fn is_queue(links: Links, distances: Map<LockId, Int>, goal: LockId, at: Int) -> Bool {
  starts_from(links, distances, goal) and every later in 0..distances.size {
    (every earlier in 0..later { distances.value_at(earlier) <= distances.value_at(later) })
      and (not 0 <= at < distances.size or distances.value_at(later) <= distances.value_at(at) + 1)
  }
}
