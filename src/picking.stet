// Picks one request from each of several groups, so that all of them could be waiting at once.
//
// A *choice* has a part of each group, and starts with the whole ones. If the parts' first requests
// can't all be waiting, one part is halved, and each half is tried in its place.

part proofs/picking

import ./deadlocks { can_all_wait, can_wait_together }
import ./groups { GroupId, Groups }
import ./locks { Request }

// In a group of up to this many requests, it's quicker to try each one than to look for a shortcut.
const few_requests = 16

// Narrows each group to one request, or returns none if no such requests could all be waiting.
// A search adds one group at a time, so those before the last must have passed this already.
pub fn pick(groups: Groups, wholes: [GroupId]) -> List<GroupId>? {
  proved require wholes.size > 0 and every group in wholes { group < groups.count() }
  proved require are_checked_but_for(groups, wholes, wholes.size - 1)
  claim if result is some(picked) { is_pick_from(groups, picked, wholes) }
  claim every chosen: List<Request> {
    if can_choose(groups, chosen, wholes) { result is not none }
  }

  last = wholes.size - 1

  // If two groups alone have no pick, finding that out first saves trying all the others' requests.
  for at, earlier in wholes[..last] {
    prove every chosen: List<Request> {
      if can_choose(groups, chosen, wholes) {
        can_choose(groups, [chosen[at], chosen[last]], [earlier, wholes[last]])
      }
    }

    _ = try narrow(groups, [earlier, wholes[last]], 1)
  }

  narrow(groups, wholes, last)
}

// Halves the groups until their first requests could all be waiting. Only the one at `unchecked`
// may be apart from another.
fn narrow(groups: Groups, wholes: [GroupId], unchecked: Size) -> List<GroupId>? {
  proved require unchecked < wholes.size and every group in wholes { group < groups.count() }
  proved require are_checked_but_for(groups, wholes, unchecked)
  claim terminates
  claim if result is some(picked) { is_pick_from(groups, picked, wholes) }
  claim every chosen: List<Request> {
    if can_choose(groups, chosen, wholes) { result is not none }
  }

  var pending: List<(List<GroupId>, Size)> = [(copy wholes, unchecked)]
  while pending.pop() is some((choice, changed)) {
    decreases pending.sum(entry => tree_size(request_count(groups, entry.0)))
    invariant every entry in pending {
      are_within(groups, entry.0, wholes)
        and entry.1 < wholes.size
        and are_checked_but_for(groups, entry.0, entry.1)
    }

    invariant every chosen: List<Request> {
      if can_choose(groups, chosen, wholes) {
        any entry in pending { can_choose(groups, chosen, entry.0) }
      }
    }

    if is_apart_from_any(groups, choice, changed) or lacks_a_partner(groups, choice, changed) {
      continue
    }

    at = next_to_halve(groups, choice) else return choice.map(group => groups.first(group))
    (left, right) = halve(groups, choice, at)
    pending.push((right, at))
    pending.push((left, at))
  }

  none
}

// The two choices in which the group at `at` gives way to one of its halves.
fn halve(groups: Groups, choice: [GroupId], at: Size) -> (List<GroupId>, List<GroupId>) {
  proved require every group in choice { group < groups.count() }
  proved require at < choice.size
    and groups.requests(choice[at]).size > 1
    and are_checked(groups, choice)
  claim are_within(groups, result.0, choice) and are_checked_but_for(groups, result.0, at)
  claim are_within(groups, result.1, choice) and are_checked_but_for(groups, result.1, at)
  claim every chosen: List<Request> {
    if can_choose(groups, chosen, choice) {
      can_choose(groups, chosen, result.0) or can_choose(groups, chosen, result.1)
    }
  }

  claim tree_size(request_count(groups, result.0)) + tree_size(request_count(groups, result.1))
    < tree_size(request_count(groups, choice))

  (left, right) = groups.halves(choice[at]) else never
  var with_left = copy choice, with_right = copy choice
  with_left[at] = left
  with_right[at] = right
  spec count = request_count(groups, choice)
  proof fewer_requests_take_under_half(request_count(groups, with_left), count)
  proof fewer_requests_take_under_half(request_count(groups, with_right), count)
  (with_left, with_right)
}

// One of two groups whose first requests are apart, or none if no two are. Halving any other group
// would only repeat the same failure for each of its parts.
fn next_to_halve(groups: Groups, choice: [GroupId]) -> Size? {
  proved require (every group in choice { group < groups.count() }) and are_checked(groups, choice)
  claim if result is some(at) {
    at < choice.size and groups.requests(choice[at]).size > 1
  } else {
    every at in 0..choice.size { first_suits_all(groups, choice, at) }
  }

  // Taking the smallest settles one group before the next, starting with the one that has least
  // choice.
  var smallest: (Size, Size)? = none
  for at, group in choice {
    invariant if smallest is some((best, rival)) {
      max(best, rival) < choice.size and groups.requests(choice[best]).size > 1
    } else {
      every done in 0..at {
        groups.requests(choice[done]).size == 1 or first_suits_all(groups, choice, done)
      }
    }

    size = groups.size(group)
    if size == 1 or smallest is some((best, _)) and groups.size(choice[best]) <= size { continue }
    if find_rival(groups, choice, at) is some(rival) { smallest = (at, rival) }
  }

  (at, rival) = try smallest
  if should_halve_rival(groups, choice[at], choice[rival]) { rival } else { at }
}

// Whether to halve the rival, although the smallest group usually goes first.
fn should_halve_rival(groups: Groups, smallest: GroupId, rival: GroupId) -> Bool {
  proved require smallest < groups.count() and rival < groups.count()
  claim if result { groups.requests(rival).size > 1 }

  // This is the usual case, of a few tasks with one habit. Trying each costs less than finding
  // who's to blame, and only a group of one task can be given up by `lacks_a_partner`.
  if groups.size(smallest) <= few_requests and groups.only_task(smallest) is none { return false }

  // If the rival is to blame, each part of the smallest would fail in the same way. A task that
  // holds a new lock for each of its orders may have thousands of those. If both are, either has to
  // change.
  is_to_blame(groups, rival, smallest) and not is_to_blame(groups, smallest, rival)
}

// Whether the group can be halved, and its first request would suit no part of the other.
fn is_to_blame(groups: Groups, group: GroupId, other: GroupId) -> Bool {
  proved require group < groups.count() and other < groups.count()
  claim if result { groups.requests(group).size > 1 }

  groups.size(group) > 1 and groups.are_apart(groups.first(group), other)
}

// Another group whose first request is apart from that of the one at `at`.
fn find_rival(groups: Groups, choice: [GroupId], at: Size) -> Size? {
  proved require at < choice.size and every group in choice { group < groups.count() }
  claim if result is some(rival) {
    rival < choice.size
  } else {
    first_suits_all(groups, choice, at)
  }

  first = groups.first(choice[at])
  for rival, other in choice {
    if rival != at and groups.are_apart(first, groups.first(other)) { return rival }
  }

  none
}

// Whether the group at `at` is down to one task, and some other has no request to wait beside it.
// That might otherwise be found again for each choice from the rest.
fn lacks_a_partner(groups: Groups, choice: [GroupId], at: Size) -> Bool {
  proved require at < choice.size and every group in choice { group < groups.count() }
  claim if result {
    every chosen: List<Request> { not can_choose(groups, chosen, choice) }
  }

  if groups.only_task(choice[at]) is none { return false }
  for other_at, other in choice {
    if other_at != at
        and groups.size(other) > few_requests
        and not has_partner(groups, other, [choice[at]]) {
      return true
    }
  }

  false
}

fn is_apart_from_any(groups: Groups, choice: [GroupId], at: Size) -> Bool {
  proved require at < choice.size and every group in choice { group < groups.count() }
  claim if result {
    every chosen: List<Request> { not can_choose(groups, chosen, choice) }
  }

  claim if not result and are_checked_but_for(groups, choice, at) { are_checked(groups, choice) }

  for other_at, other in choice {
    if other_at != at and groups.are_apart(choice[at], other) { return true }
  }

  false
}

// Whether the group has a request that's apart from none of the others.
// allow(deep-input): each call takes one of the group's halves.
pub fn has_partner(groups: Groups, group: GroupId, others: [GroupId]) -> Bool {
  decreases group
  proved require group < groups.count() and every other in others { other < groups.count() }
  claim terminates
  claim result or every request in groups.requests(group) {
    any other in others {
      every theirs in groups.requests(other) {
        not can_wait_together(groups.timeline(), request, theirs)
      }
    }
  }

  if others.any(other => groups.are_apart(group, other)) { return false }
  (left, right) = groups.halves(group) else return true
  has_partner(groups, left, others) or has_partner(groups, right, others)
}
