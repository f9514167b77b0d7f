// Finds the cycles that different tasks could enter together.
//
// A cycle either passes through each of its locks once, or is two readers upgrading one lock. Any
// other has a shorter one of those inside it.

import ./links { LinkId, Links }
import ./locks { Link, LockId, Step, conflicts }

// `path` starts with the link that was seen first, and `steps` follow it.
type Suspect { path: List<LinkId>, steps: List<Step> }

// Every suspect with at most `max_length` links, shortest first.
pub fn find_suspects(links: Links, max_length: Int) -> List<List<Step>> {
  var suspects = List<Suspect>(), is_done = List.filled(links.outgoing.size, false)
  for start in busiest_first(links) {
    suspects.append(rival_upgrades(links, start))
    suspects.append(cycles_through(links, start, is_done, max_length))
    is_done[start] = true
  }

  suspects.sort_by(suspect => (suspect.path.size, suspect.path[..]))
  suspects.map(suspect => suspect.steps)
}

// A lock that's done is left out of later searches, so it pays to be rid of the busy ones early.
fn busiest_first(links: Links) -> List<LockId> {
  var starts = List<LockId>()
  for lock, outgoing in links.outgoing {
    if not outgoing.is_empty() { starts.push(lock) }
  }

  starts.sort_by_int(lock => -(links.outgoing[lock].size + links.incoming[lock].size))
  starts
}

// Two readers that both upgrade wait for each other. They may be running the same code.
fn rival_upgrades(links: Links, lock: LockId) -> List<Suspect> {
  upgrades = links.outgoing[lock].filter(id => links.link(id).is_upgrade())
  var suspects = List<Suspect>()
  for at, first in upgrades {
    for second in upgrades[at..] {
      steps = links.with_tasks([first, second]) else continue
      suspects.push(Suspect.of([first, second], steps))
    }
  }

  suspects
}

// A depth-first search, which gives a path up as soon as it's dismissed or can't close in time.
fn cycles_through(links: Links, start: LockId, is_done: [Bool], max_length: Int) -> List<Suspect> {
  distances = distances_to(links, start, is_done, max_length - 1)
  closing = links.incoming[start].group_by(id => links.link(id).held.lock)
  var suspects = List<Suspect>(), path = List<LinkId>()
  var pending = links.outgoing[start].map(id => (0, id))
  while pending.pop() is some((depth, id)) {
    path.truncate(depth)
    link = links.link(id)
    distance = distances.get(link.wanted.lock) else continue
    if depth + 1 + distance > max_length or not can_extend(links, path, link) { continue }

    path.push(id)
    steps = links.with_tasks(path) else continue
    if link.wanted.lock != start {
      lock = link.wanted.lock
      must_close = path.size + 1 == max_length
      for next in if must_close { closing[lock][..] } else { links.outgoing[lock][..] } {
        pending.push((path.size, next))
      }
    } else if waits_for(link, steps[0].link) {
      suspects.push(Suspect.of(path, steps))
    }
  }

  suspects
}

// The fewest links from each lock to `goal`, for the locks that are within `limit` and not done.
fn distances_to(links: Links, goal: LockId, is_done: [Bool], limit: Int) -> Map<LockId, Int> {
  // The map is in order of distance, so it's also the queue.
  var distances = Map.of_pairs([(goal, 0)]), at = 0
  while at < distances.size and distances.value_at(at) < limit {
    lock = distances.key_at(at)
    distance = distances.value_at(at) + 1
    for id in links.incoming[lock] {
      held = links.link(id).held.lock
      if not is_done[held] { _ = distances.get_or_insert(held, distance) }
    }

    at += 1
  }

  distances
}

// Whether the path's last link waits for this one, which leads to a lock that none has wanted yet.
fn can_extend(links: Links, path: [LinkId], link: Link) -> Bool {
  if link.is_upgrade() { return false }
  last = path.last() else return true
  waits_for(links.link(last), link)
    and path.all(id => links.link(id).wanted.lock != link.wanted.lock)
}

fn waits_for(waiter: Link, holder: Link) -> Bool {
  waiter.wanted.lock == holder.held.lock and conflicts(waiter.wanted.mode, holder.held.mode)
}

fn Suspect.of(path: [LinkId], steps: [Step]) -> Suspect {
  first = path.find_min_by(id => id) else panic("a cycle has links")
  Suspect { path: path[first..] + path[..first], steps: steps[first..] + steps[..first] }
}
