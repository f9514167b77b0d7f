// Finds the cycles that different tasks could enter together.
//
// A cycle either passes through each of its locks once, or is two readers upgrading one lock. Any
// other has a shorter one of those inside it. A queued writer is a link from a lock to itself.

part proofs/search

import ./deadlocks { have_same_links, is_deadlock, is_simple }
import ./links { LinkId, Links }
import ./locks { Link, LockId, Step, conflicts }

// No search is shorter than this.
pub const shortest_search = 2

// `path` starts with the holder's link that was seen first, and `steps` follow it.
type Suspect { path: List<LinkId>, steps: List<Step> }
  claim @path.size == @steps.size

// Every suspect with at most `max_length` links, shortest first.
pub fn find_suspects(links: Links, max_length: Size) -> List<List<Step>> {
  claim every cycle in result {
    is_suspect(links, cycle) and cycle.size <= max(max_length, 2)
  }

  claim every at in 1..result.size { result[at - 1].size <= result[at].size }

  claim every cycle: List<Step> {
    if is_wanted(links, cycle, max_length) {
      any found in result { have_same_links(cycle, found) }
    }
  }

  var suspects = List<Suspect>(), is_done = List.filled(links.outgoing.size, false)
  starts = busiest_first(links)
  for at, start in starts {
    invariant are_suspects(links, suspects, max(max_length, 2))
    invariant is_done.size == links.outgoing.size and every done in starts[..at] { is_done[done] }
    invariant every cycle: List<Step> {
      if is_wanted(links, cycle, max_length) { avoids(cycle, is_done) or includes(suspects, cycle) }
    }

    suspects.append(suspects_at(links, start, is_done, max_length))
    is_done[start] = true
  }

  prove every cycle: List<Step> {
    if is_wanted(links, cycle, max_length) { includes(suspects, cycle) }
  } by {
    prove links.has(cycle[0])
    prove starts.has(cycle[0].link.held.lock)
  }

  suspects.sort_by(suspect => (suspect.path.size, suspect.path[..]))
  suspects.map(suspect => suspect.steps)
}

// The suspects in which `start` is held, and no lock that's done.
fn suspects_at(links: Links, start: LockId, is_done: [Bool], max_length: Size) -> List<Suspect> {
  proved require start < links.outgoing.size and is_done.size == links.outgoing.size
  claim are_suspects(links, result, max(max_length, 2))
  claim every cycle: List<Step> {
    if is_wanted(links, cycle, max_length)
        and avoids(cycle, is_done)
        and any step in cycle { step.link.held.lock == start } {
      includes(result, cycle)
    }
  }

  var suspects = rival_upgrades(links, start)
  suspects.append(cycles_through(links, start, is_done, max_length))
  prove every cycle: List<Step> {
    if is_wanted(links, cycle, max_length)
        and avoids(cycle, is_done)
        and any step in cycle { step.link.held.lock == start } {
      includes(suspects, cycle)
    }
  } by {
    holder = cycle.find_where(step => step.link.held.lock == start) else 0
    waiter = deadlocks.before(cycle, holder)
    first = if cycle[waiter].link.is_queued() { waiter } else { holder }
    prove deadlocks.is_held_up_by(cycle[waiter].link, cycle[holder].link)
    turned = cycle[first..] + cycle[..first]
    deadlocks.may_start_anywhere(cycle, first, links.requests, links.timeline())
    is_rivals_or_due(links, turned, is_done, max_length)
    prove includes(suspects, turned)
  }

  suspects
}

// A lock that's done is left out of later searches, so it pays to be rid of the busy ones early.
fn busiest_first(links: Links) -> List<LockId> {
  claim every lock in result { lock < links.outgoing.size }
  claim every lock, outgoing in links.outgoing { outgoing.is_empty() or result.has(lock) }

  var starts = List<LockId>()
  for lock, outgoing in links.outgoing {
    if not outgoing.is_empty() { starts.push(lock) }
  }

  starts.sort_by_int(lock => -(links.outgoing[lock].size + links.incoming[lock].size))
  starts
}

// Two readers that both upgrade wait for each other. They may be running the same code.
fn rival_upgrades(links: Links, lock: LockId) -> List<Suspect> {
  proved require lock < links.outgoing.size
  claim are_suspects(links, result, 2)
  claim every cycle: List<Step> {
    if are_rivals(links, cycle, lock) { includes(result, cycle) }
  }

  upgrades = links.outgoing[lock].filter(id => links.link(id).is_upgrade())
  var suspects = List<Suspect>()
  prove every id in upgrades { upgrades_lock(links, id, lock) }
  prove every id in 0..links.count() {
    if upgrades_lock(links, id, lock) { upgrades.has(id) }
  } by {
    prove links.outgoing[lock].has(id)
  }

  for at, first in upgrades {
    // Each pair has been tried by the end, including an upgrade with itself.
    invariant every i in 0..at {
      every j in i..upgrades.size { has_tried(links, upgrades[i], upgrades[j], suspects) }
    }

    for next in at..upgrades.size {
      invariant every i in 0..at {
        every j in i..upgrades.size { has_tried(links, upgrades[i], upgrades[j], suspects) }
      }

      // So far, `first` has been tried with those before `next`.
      invariant every j in at..next { has_tried(links, first, upgrades[j], suspects) }

      if as_rivals(links, first, upgrades[next]) is some(suspect) { suspects.push(suspect) }
    }
  }

  prove every cycle: List<Step> {
    if are_rivals(links, cycle, lock) { includes(suspects, cycle) }
  } by {
    rivals_were_tried(links, cycle, lock, upgrades, suspects)
  }

  suspects
}

fn as_rivals(links: Links, first: LinkId, second: LinkId) -> Suspect? {
  proved require first < links.count()
    and links.link(first).is_upgrade()
    and upgrades_lock(links, second, links.link(first).held.lock)
  claim if result is some(suspect) { is_suspect(links, suspect.steps) and suspect.steps.size == 2 }
  claim every cycle: List<Step> {
    if is_pair(links, first, second, cycle) {
      result is some(suspect) and have_same_links(cycle, suspect.steps)
    }
  }

  prove every cycle: List<Step> {
    if is_pair(links, first, second, cycle) {
      links.leads_into([first, second], cycle)
        or (links.leads_into([first, second], [cycle[1], cycle[0]])
          and deadlocks.can_all_be_reached(links.timeline(), [cycle[1], cycle[0]]))
    }
  }

  steps = try links.with_tasks([first, second])
  prove deadlocks.closes(steps)
  Suspect.of([first, second], steps)
}

// A depth-first search, which gives a path up as soon as it's dismissed or can't close in time. If
// a cycle has a writer that's queued for `start`, its path begins with that writer.
fn cycles_through(links: Links, start: LockId, is_done: [Bool], max_length: Size) -> List<Suspect> {
  proved require start < links.outgoing.size and is_done.size == links.outgoing.size
  claim terminates
  claim are_suspects(links, result, max_length)
  claim every cycle: List<Step> {
    if is_due(links, cycle, start, is_done, max_length) { includes(result, cycle) }
  }

  search = Search.new(links, start, is_done, max_length)
  var suspects = List<Suspect>(), path = List<LinkId>(), pending = List<(Int, LinkId)>()
  push_all(edit pending, 0, links.outgoing[start])
  prove every cycle: List<Step> {
    if is_due(links, cycle, start, is_done, max_length) { is_pending(links, path, pending, cycle) }
  } by {
    prove links.has(cycle[0]) and cycle[0].link.held.lock == start
    prove any id in links.outgoing[start] { links.stands_for(id, cycle[0]) }
  }

  while pending.pop() is some((depth, id)) {
    decreases pending.sum(entry => tree_size(links.count(), max_length - entry.0))

    // The path is always a chain of waits, and each pending link goes on from a checked part of it.
    invariant is_chain(links, path)
    invariant every entry in pending {
      0 <= entry.0 <= path.size and entry.1 < links.count() and links.is_checked(path[..entry.0])
    }

    invariant every later in 0..pending.size {
      every earlier in 0..later { pending[earlier].0 <= pending[later].0 }
    }

    invariant every cycle: List<Step> {
      if is_due(links, cycle, start, is_done, max_length) {
        includes(suspects, cycle) or is_pending(links, path, pending, cycle)
      }
    }

    path.truncate(depth)
    match search.try_link(links, edit path, id) {
      :given_up => {}
      :closed(suspect) => suspects.push(suspect)
      :open => {
        next = search.next_links(links, path)
        proof branches_are_smaller(next, links.count(), max_length, depth)
        push_all(edit pending, path.size, next)
      }
    }
  }

  suspects
}

// What a search from one lock works out before it starts.
type Search {
  start: LockId,
  max_length: Size,
  distances: Map<LockId, Int>,
  closing: Map<LockId, List<LinkId>>,
  is_done: ProofOnly<List<Bool>>,
}

type Outcome = given_up | open | closed(Suspect)

fn Search.new(links: Links, start: LockId, is_done: [Bool], max_length: Size) -> Search {
  proved require start < links.outgoing.size and is_done.size == links.outgoing.size
  claim result.start == start
    and result.max_length == max_length
    and result.is_done == is_done
    and result.suits(links)

  Search {
    start,
    max_length,
    distances: distances_to(links, start, is_done, max_length - 1),
    closing: closing_links(links, start),
    is_done: proof_only(is_done),
  }
}

// Adds the link to the path, unless it plainly can't lead to a suspect.
fn Search.try_link(self, links: Links, edit path: List<LinkId>, id: LinkId) -> Outcome {
  proved require @suits(links)
    and is_chain(links, path)
    and links.is_checked(path)
    and id < links.count()
  claim is_chain(links, path)
    and (path == old path + [id] or result is :given_up and path == old path)
  claim if result is :open { links.is_checked(path) and @can_go_on(links, path) }
  claim if result is :closed(suspect) {
    is_suspect(links, suspect.steps) and suspect.steps.size <= @max_length
  }

  claim every cycle: List<Step> {
    if is_due(links, cycle, @start, @is_done, @max_length)
        and links.leads_into(old path + [id], cycle) {
      result is :open or (result is :closed(suspect) and have_same_links(cycle, suspect.steps))
    }
  }

  prove every cycle: List<Step> {
    if is_due(links, cycle, @start, @is_done, @max_length)
        and links.leads_into(path + [id], cycle) {
      is_chain(links, path + [id])
        and deadlocks.can_all_be_reached(links.timeline(), cycle)
        and (links.link(id).is_queued()
          or links.link(id).wanted.lock != @start
          or (path.size + 1 == cycle.size and waits_for(links.link(id), cycle[0].link)))
        and @distances.get(links.link(id).wanted.lock) is some(distance)
        and path.size + 1 + distance <= @max_length
    }
  } by {
    rest_is_within_reach(links, cycle, path.size, @distances, @start, @is_done, @max_length)
  }

  link = links.link(id)
  distance = @distances.get(link.wanted.lock) else return :given_up
  if path.size + 1 + distance > @max_length or not can_extend(links, path, id) { return :given_up }

  path.push(id)
  steps = links.with_tasks(path) else return :given_up
  if link.is_queued() or link.wanted.lock != @start { return :open }
  if not waits_for(link, steps[0].link) { return :given_up }
  proof closed_chain_is_suspect(links, path, steps)
  prove every cycle: List<Step> {
    if links.leads_into(path, cycle) and path.size == cycle.size { have_same_links(cycle, steps) }
  } by {
    prove every at, step in steps { step.link == cycle[at].link }
  }

  :closed(Suspect.of(path, steps))
}

// The links that are worth trying after an open path.
fn Search.next_links(self, links: Links, path: [LinkId]) -> [LinkId] {
  proved require @suits(links) and @can_go_on(links, path)
  claim result.size <= links.count() and every id in result { id < links.count() }
  claim every cycle: List<Step> {
    if is_due(links, cycle, @start, @is_done, @max_length) and links.leads_into(path, cycle) {
      path.size < cycle.size and any id in result { links.stands_for(id, cycle[path.size]) }
    }
  } by {
    start_of_due_cycle(links, cycle, path, @start, @is_done, @max_length)
    prove links.has(cycle[path.size])
  }

  last = links.link(path[path.size - 1])
  lock = last.wanted.lock
  must_close = path.size + 1 == @max_length

  // The links from `start` to itself include all its queued writers, and there may be many.
  if must_close and lock != @start { return @closing[lock][..] }
  if last.is_queued() { links.reading[lock][..] } else { links.outgoing[lock][..] }
}

// The links in which `goal` is wanted, by the lock that's held.
fn closing_links(links: Links, goal: LockId) -> Map<LockId, List<LinkId>> {
  proved require goal < links.outgoing.size
  claim are_closing_links(links, result, goal)

  var closing = Map<LockId, List<LinkId>>()
  for at, id in links.incoming[goal] {
    invariant every _, ids in closing {
      ids.size <= at and every listed in ids { listed < links.count() }
    }

    invariant every done in links.incoming[goal][..at] {
      closing.get(links.link(done).held.lock) is some(ids) and ids.has(done)
    }

    closing.get_or_insert(links.link(id).held.lock, []).push(id)
  }

  closing
}

fn push_all(edit pending: List<(Int, LinkId)>, depth: Size, ids: [LinkId]) {
  claim pending == old pending + ids.map(id => (depth, id))

  for id in ids { pending.push((depth, id)) }
}

// The fewest links from each lock to `goal`, for the locks that are within `limit` and not done.
fn distances_to(links: Links, goal: LockId, is_done: [Bool], limit: Int) -> Map<LockId, Int> {
  proved require goal < links.outgoing.size and is_done.size == links.outgoing.size
  claim are_distances(links, result, goal, is_done, limit)

  // The map is in order of distance, so it's also the queue. No lock is queued twice.
  var distances = Map.of_pairs([(goal, 0)])
  for at in 0..links.outgoing.size {
    invariant 0 <= at <= distances.size and is_queue(links, distances, goal, at)
    invariant every done in 0..at {
      every into in links.incoming[distances.key_at(done)] {
        is_reached(links, into, distances, is_done, distances.value_at(done) + 1)
      }
    }

    if at == distances.size or distances.value_at(at) >= limit { break }
    lock = distances.key_at(at)
    distance = distances.value_at(at) + 1
    for next, id in links.incoming[lock] {
      invariant at < distances.size
        and is_queue(links, distances, goal, at)
        and distances.key_at(at) == lock
        and distances.value_at(at) + 1 == distance
      invariant every done in 0..at {
        every into in links.incoming[distances.key_at(done)] {
          is_reached(links, into, distances, is_done, distances.value_at(done) + 1)
        }
      }

      invariant every done in links.incoming[lock][..next] {
        is_reached(links, done, distances, is_done, distance)
      }

      held = links.link(id).held.lock
      if not is_done[held] { _ = distances.get_or_insert(held, distance) }
    }
  }

  proof pigeonhole_in_range(distances.keys(), key => key, 0, links.outgoing.size)
  distances
}

// Whether the path's last link waits for this one, which makes a stop that none has made yet.
fn can_extend(links: Links, path: [LinkId], id: LinkId) -> Bool {
  proved require is_chain(links, path) and id < links.count()
  claim result == is_chain(links, path + [id])

  link = links.link(id)
  if link.is_upgrade() { return false }
  last = path.last() else return true
  waits_for(links.link(last), link)
    and path.all(earlier => links.link(earlier).stop() != link.stop())
}

fn waits_for(waiter: Link, next: Link) -> Bool {
  claim result == deadlocks.is_held_up_by(waiter, next)

  if waiter.wanted.lock != next.held.lock { return false }
  if next.is_queued() { return waiter.wanted.mode is :shared }
  if waiter.is_queued() { return next.held.mode is :shared }
  conflicts(waiter.wanted.mode, next.held.mode)
}

fn Suspect.of(path: [LinkId], steps: [Step]) -> Suspect {
  proved require path.size == steps.size and path.size > 0
  claim have_same_links(steps, result.steps)
  claim every links: Links {
    if is_suspect(links, steps) { is_suspect(links, result.steps) }
  }

  ranks = List.filled_by(path.size, at => (steps[at].link.is_queued(), path[at]))
  first = ranks.find_min_by(rank => rank) else never
  Suspect { path: path[first..] + path[..first], steps: steps[first..] + steps[..first] }
}

// A deadlock of the kind that's reported.
pub spec fn is_suspect(links: Links, cycle: [Step]) -> Bool {
  opaque
  is_deadlock(cycle, links.requests, links.timeline()) and is_simple(cycle)
}

// A suspect that's short enough, and whose steps are all among the links.
pub spec fn is_wanted(links: Links, cycle: [Step], max_length: Int) -> Bool {
  is_suspect(links, cycle)
    and 2 <= cycle.size <= max_length
    and every step in cycle { links.has(step) }
}
