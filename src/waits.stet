// Finds a request that another could be waiting for, among those that made some links. If there's
// none, sieve.stet takes that other for a dead end.

part proofs/waits

import ./budget { Budget }
import ./deadlocks { can_wait_together, is_ring }
import ./groups { GroupId, Groups }
import ./links { LinkId, Links }
import ./locks { Access, LockId, Mode, Request, Step }
import ./picking { has_partner }

// If more requests than this wait for a lock, and more groups hold it, it pays to join those
// groups, so that they can be dismissed in bulk.
const many = 32

// The groups that hold each lock in each mode, or are queued for it.
pub type Waits { obstacles: Map<Access, List<GroupId>> }

pub fn Waits.of(ids: [LinkId], edit links: Links) -> Waits {
  proved require every id in ids { id < links.count() }
  claim links.extends(old links) and result.is_in(links.groups)
  claim every id in ids {
    every request in links.groups.requests(links.group(id)) {
      result.lists(links.link(id).obstacle(), request, links.groups)
    }
  }

  busy = busy_locks(ids, links)
  var waits = Waits { obstacles: Map() }
  by_obstacle = links.by_key(ids, link => link.obstacle())
  for obstacle, its_ids in by_obstacle {
    invariant links.extends(old links) and waits.is_in(links.groups)
    invariant every done, done_ids in by_obstacle {
      _rest.has(done)
        or (waits.obstacles.get(done) is some(listed) and stand_for(listed, done_ids, links))
    }

    spec earlier = links
    groups = groups_of(its_ids, is_busy: busy.has(obstacle.lock), edit links)
    proof more_groups_change_no_list(links, earlier)
    waits.obstacles[obstacle] = groups
  }

  waits
}

fn groups_of(ids: [LinkId], is_busy: Bool, edit links: Links) -> List<GroupId> {
  proved require every id in ids { id < links.count() }
  claim links.extends(old links) and stand_for(result, ids, links)
  claim every group in result { group < links.groups.count() }

  parts = ids.map(id => links.group(id))
  if is_busy and parts.size > many { [links.join_groups(parts)] } else { parts }
}

// The locks that many requests wait for.
fn busy_locks(ids: [LinkId], links: Links) -> Set<LockId> {
  proved require every id in ids { id < links.count() }

  var busy = Set<LockId>(), counts = Map<LockId, Int>(), counted = Set<GroupId>()
  for id in ids {
    lock = links.link(id).wanted.lock
    if busy.has(lock) or not counted.add(links.group(id)) { continue }
    edit count = counts.get_or_insert(lock, 0)
    count = count.saturating_add(links.groups.size(links.group(id)))
    if count > many { busy.add(lock) }
  }

  busy
}

// The group of one holder that the waiters could be held up by, leaving out `dead_ends`. For
// several waiters, or once the budget is used up, it may be one that they couldn't be after all.
pub fn Waits.find_holder(
  self,
  waiters: GroupId,
  edit dead_ends: Set<GroupId>,
  edit budget: Budget,
  groups: Groups,
) -> GroupId? {
  proved require @is_in(groups) and waiters < groups.count() and @are_in_no_ring(dead_ends, groups)
  claim @are_in_no_ring(dead_ends, groups)
  claim if result is some(holder) {
    holder < groups.count() and groups.requests(holder).size == 1
  } else {
    every request in groups.requests(waiters) {
      request.wait() != groups.wait(waiters) or not @is_in_a_ring(request, groups)
    }
  }

  prove every request in groups.requests(waiters) {
    not @is_in_a_ring(request, groups)
      or (not request.is_queued and @leads_on(request, :exclusive, groups))
      or @leads_on(request, :shared, groups)
  } by {
    ring_leads_to_a_holder(self, request, groups)
  }

  wait = groups.wait(waiters)
  if not wait.is_queued
      and @find_in_mode(waiters, :exclusive, edit dead_ends, edit budget, groups) is some(holder) {
    return holder
  }

  @find_in_mode(waiters, :shared, edit dead_ends, edit budget, groups)
}

fn Waits.find_in_mode(
  self,
  waiters: GroupId,
  mode: Mode,
  edit dead_ends: Set<GroupId>,
  edit budget: Budget,
  groups: Groups,
) -> GroupId? {
  proved require @is_in(groups) and waiters < groups.count() and @are_in_no_ring(dead_ends, groups)
  claim @are_in_no_ring(dead_ends, groups)
  claim if result is some(holder) {
    holder < groups.count() and groups.requests(holder).size == 1
  } else {
    every holders in @get(Access { lock: groups.wait(waiters).lock, mode }) {
      @no_ring_leads(waiters, holders, mode, groups)
    }
  }

  for holders in @get(Access { lock: groups.wait(waiters).lock, mode }) {
    if @find_among(waiters, holders, mode, edit dead_ends, edit budget, groups) is some(holder) {
      return holder
    }
  }

  none
}

// A group joins `dead_ends` once both of its halves have, so that it's passed over in one step.
// allow(deep-input): each call takes one of the holders' halves.
fn Waits.find_among(
  self,
  waiters: GroupId,
  holders: GroupId,
  mode: Mode,
  edit dead_ends: Set<GroupId>,
  edit budget: Budget,
  groups: Groups,
) -> GroupId? {
  decreases holders
  proved require @is_in(groups)
    and max(waiters, holders) < groups.count()
    and @are_in_no_ring(dead_ends, groups)
  claim terminates
  claim @are_in_no_ring(dead_ends, groups)
  claim if result is some(holder) {
    holder < groups.count() and groups.requests(holder).size == 1
  } else {
    @no_ring_leads(waiters, holders, mode, groups)
  }

  if budget.is_used_up() { return groups.first(holders) }
  budget.take_step()
  if dead_ends.has(holders) or not @may_wait_for(waiters, holders, mode, groups) { return none }
  (left, right) = groups.halves(holders) else return holders
  if @find_among(waiters, left, mode, edit dead_ends, edit budget, groups) is some(holder) {
    return holder
  }

  if @find_among(waiters, right, mode, edit dead_ends, edit budget, groups) is some(holder) {
    return holder
  }

  if dead_ends.has(left) and dead_ends.has(right) { dead_ends.add(holders) }
  none
}

// A reader only waits for a reader by way of a writer, which has to be able to wait beside both.
fn Waits.may_wait_for(
  self,
  waiters: GroupId,
  holders: GroupId,
  mode: Mode,
  groups: Groups,
) -> Bool {
  proved require @is_in(groups) and max(waiters, holders) < groups.count()
  claim result or @no_ring_leads(waiters, holders, mode, groups)

  if groups.are_apart(waiters, holders) { return false }
  wait = groups.wait(waiters)
  if wait.mode is :exclusive or mode is :exclusive { return true }
  @get(Access.in_queue(wait.lock)).any(writers => has_partner(groups, writers, [waiters, holders]))
}

fn Waits.get(self, obstacle: Access) -> [GroupId] {
  if @obstacles.get(obstacle) is some(groups) { groups[..] } else { [] }
}
