// Finds the cycles that different tasks could enter together.
//
// A cycle either passes through each of its locks once, or is two readers upgrading one lock. Any
// other has a shorter one of those inside it.

import ./deadlocks { is_deadlock, is_simple }
import ./links { LinkId, Links }
import ./locks { Link, LockId, Step, conflicts }

// `path` starts with the link that was seen first, and `steps` follow it.
type Suspect { path: List<LinkId>, steps: List<Step> }

// Every suspect with at most `max_length` links, shortest first.
pub fn find_suspects(links: Links, max_length: Size) -> List<List<Step>> {
  claim every cycle in result {
    is_suspect(links, cycle) and cycle.size <= max(max_length, 2)
  }

  var suspects = List<Suspect>(), is_done = List.filled(links.outgoing.size, false)
  for start in busiest_first(links) {
    invariant are_suspects(links, suspects, max(max_length, 2))

    suspects.append(rival_upgrades(links, start))
    suspects.append(cycles_through(links, start, is_done, max_length))
    is_done[start] = true
  }

  suspects.sort_by(suspect => (suspect.path.size, suspect.path[..]))
  suspects.map(suspect => suspect.steps)
}

// A lock that's done is left out of later searches, so it pays to be rid of the busy ones early.
fn busiest_first(links: Links) -> List<LockId> {
  claim every lock in result { lock < links.outgoing.size }

  var starts = List<LockId>()
  for lock, outgoing in links.outgoing {
    if not outgoing.is_empty() { starts.push(lock) }
  }

  starts.sort_by_int(lock => -(links.outgoing[lock].size + links.incoming[lock].size))
  starts
}

// Two readers that both upgrade wait for each other. They may be running the same code.
fn rival_upgrades(links: Links, lock: LockId) -> List<Suspect> {
  proved require lock < links.outgoing.size
  claim are_suspects(links, result, 2)

  upgrades = links.outgoing[lock].filter(id => links.link(id).is_upgrade())
  var suspects = List<Suspect>()
  prove every id in upgrades { upgrades_lock(links, id, lock) }
  for at, first in upgrades {
    invariant are_suspects(links, suspects, 2)

    for second in upgrades[at..] {
      invariant are_suspects(links, suspects, 2)

      if as_rivals(links, first, second) is some(suspect) { suspects.push(suspect) }
    }
  }

  suspects
}

fn as_rivals(links: Links, first: LinkId, second: LinkId) -> Suspect? {
  proved require first < links.count()
    and links.link(first).is_upgrade()
    and upgrades_lock(links, second, links.link(first).held.lock)
  claim if result is some(suspect) { is_suspect(links, suspect.steps) and suspect.steps.size == 2 }

  steps = try links.with_tasks([first, second])
  prove deadlocks.closes(steps)
  prove is_suspect(links, steps)
  Suspect.of([first, second], steps)
}

// A depth-first search, which gives a path up as soon as it's dismissed or can't close in time.
fn cycles_through(links: Links, start: LockId, is_done: [Bool], max_length: Size) -> List<Suspect> {
  proved require start < links.outgoing.size and is_done.size == links.outgoing.size
  claim are_suspects(links, result, max_length)

  distances = distances_to(links, start, is_done, max_length - 1)
  closing = closing_links(links, start)
  var suspects = List<Suspect>(), path = List<LinkId>()
  var pending = links.outgoing[start].map(id => (0, id))
  while pending.pop() is some((depth, id)) {
    invariant are_suspects(links, suspects, max_length)

    invariant is_chain(links, path)
    invariant every entry in pending {
      0 <= entry.0 <= path.size and entry.1 < links.count() and links.is_checked(path[..entry.0])
    }

    invariant every later in 0..pending.size {
      every earlier in 0..later { pending[earlier].0 <= pending[later].0 }
    }

    path.truncate(depth)
    link = links.link(id)
    distance = distances.get(link.wanted.lock) else continue
    if depth + 1 + distance > max_length or not can_extend(links, path, id) { continue }

    path.push(id)
    steps = links.with_tasks(path) else continue
    if link.wanted.lock != start {
      lock = link.wanted.lock
      must_close = path.size + 1 == max_length
      push_all(
        edit pending,
        path.size,
        if must_close { closing[lock][..] } else { links.outgoing[lock][..] },
      )
    } else if waits_for(link, steps[0].link) {
      proof closed_chain_is_suspect(links, path, steps)
      suspects.push(Suspect.of(path, steps))
    }
  }

  suspects
}

// The links in which `goal` is wanted, by the lock that's held.
fn closing_links(links: Links, goal: LockId) -> Map<LockId, List<LinkId>> {
  proved require goal < links.outgoing.size
  claim every _, ids in result {
    ids.size <= links.count() and every id in ids { id < links.count() }
  }

  claim every id in 0..links.count() {
    link = links.link(id)
    if link.wanted.lock == goal { result.get(link.held.lock) is some(ids) and ids.has(id) }
  }

  var closing = Map<LockId, List<LinkId>>()
  for at, id in links.incoming[goal] {
    invariant every _, ids in closing {
      ids.size <= at and every listed in ids { listed < links.count() }
    }

    invariant every done in links.incoming[goal][..at] {
      closing.get(links.link(done).held.lock) is some(ids) and ids.has(done)
    }

    closing.get_or_insert(links.link(id).held.lock, []).push(id)
  }

  closing
}

fn push_all(edit pending: List<(Int, LinkId)>, depth: Size, ids: [LinkId]) {
  claim pending == old pending + ids.map(id => (depth, id))

  for id in ids { pending.push((depth, id)) }
}

// The fewest links from each lock to `goal`, for the locks that are within `limit` and not done.
fn distances_to(links: Links, goal: LockId, is_done: [Bool], limit: Int) -> Map<LockId, Int> {
  proved require goal < links.outgoing.size and is_done.size == links.outgoing.size
  claim every _, distance in result { distance >= 0 }

  // The map is in order of distance, so it's also the queue.
  var distances = Map.of_pairs([(goal, 0)]), at = 0
  while at < distances.size and distances.value_at(at) < limit {
    lock = distances.key_at(at)
    distance = distances.value_at(at) + 1
    for id in links.incoming[lock] {
      held = links.link(id).held.lock
      if not is_done[held] { _ = distances.get_or_insert(held, distance) }
    }

    at += 1
  }

  distances
}

// Whether the path's last link waits for this one, which leads to a lock that none has wanted yet.
fn can_extend(links: Links, path: [LinkId], id: LinkId) -> Bool {
  proved require is_chain(links, path) and id < links.count()
  claim result == is_chain(links, path + [id])

  link = links.link(id)
  if link.is_upgrade() { return false }
  last = path.last() else return true
  waits_for(links.link(last), link)
    and path.all(earlier => links.link(earlier).wanted.lock != link.wanted.lock)
}

fn waits_for(waiter: Link, holder: Link) -> Bool {
  waiter.wanted.lock == holder.held.lock and conflicts(waiter.wanted.mode, holder.held.mode)
}

fn Suspect.of(path: [LinkId], steps: [Step]) -> Suspect {
  proved require path.size == steps.size and path.size > 0
  claim result.steps.size == steps.size
  claim every links: Links {
    if is_suspect(links, steps) { is_suspect(links, result.steps) }
  }

  first = path.find_min_by(id => id) else never
  prove every links: Links {
    if is_suspect(links, steps) { is_suspect(links, steps[first..] + steps[..first]) }
  } by {
    deadlocks.may_start_anywhere(steps, first, links.requests, links.timeline())
  }

  Suspect { path: path[first..] + path[..first], steps: steps[first..] + steps[..first] }
}

pub spec fn is_suspect(links: Links, cycle: [Step]) -> Bool {
  opaque
  is_deadlock(cycle, links.requests, links.timeline()) and is_simple(cycle)
}

// Whether each link waits for the next, and no two want the same lock.
spec fn is_chain(links: Links, path: [LinkId]) -> Bool {
  (every id in path { id < links.count() and not links.link(id).is_upgrade() })
    and (every at in 1..path.size { waits_for(links.link(path[at - 1]), links.link(path[at])) })
    and every later in 0..path.size {
      every earlier in 0..later {
        links.link(path[earlier]).wanted.lock != links.link(path[later]).wanted.lock
      }
    }
}

spec fn are_suspects(links: Links, suspects: [Suspect], max_length: Int) -> Bool {
  every suspect in suspects {
    is_suspect(links, suspect.steps) and suspect.steps.size <= max_length
  }
}

spec fn upgrades_lock(links: Links, id: LinkId, lock: LockId) -> Bool {
  id < links.count() and links.link(id).is_upgrade() and links.link(id).held.lock == lock
}

proof fn closed_chain_is_suspect(links: Links, path: [LinkId], steps: [Step]) {
  require path.size > 0 and is_chain(links, path) and links.gives_tasks(steps, path)
  require waits_for(links.link(path[path.size - 1]), steps[0].link)
  claim is_suspect(links, steps)
}
