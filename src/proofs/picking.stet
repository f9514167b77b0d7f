// The terms in which picking is shown to miss no choice, and to end.

part of picking

// Whether these requests, one from each group, could all be waiting.
pub spec fn can_choose(groups: Groups, chosen: [Request], choice: [GroupId]) -> Bool {
  chosen.size == choice.size
    and can_all_wait(groups.timeline(), chosen)
    and every at, group in choice { groups.requests(group).has(chosen[at]) }
}

// The same, where each request is given as a group of its own.
pub spec fn is_pick_from(groups: Groups, picked: [GroupId], wholes: [GroupId]) -> Bool {
  are_within(groups, picked, wholes)
    and are_checked(groups, picked)
    and every group in picked { groups.requests(group).size == 1 }
}

// Whether each part has only requests of the group at the same position.
pub spec fn are_within(groups: Groups, parts: [GroupId], wholes: [GroupId]) -> Bool {
  parts.size == wholes.size and every at, part in parts {
    part < groups.count()
      and every request in groups.requests(part) { groups.requests(wholes[at]).has(request) }
  }
}

// Whether every two of the groups are checked.
pub spec fn are_checked(groups: Groups, choice: [GroupId]) -> Bool {
  every i in 0..choice.size {
    every j in 0..choice.size { i == j or groups.is_checked(choice[i], choice[j]) }
  }
}

// The same, leaving out the one at `unchecked`.
pub spec fn are_checked_but_for(groups: Groups, choice: [GroupId], unchecked: Int) -> Bool {
  every i in 0..choice.size {
    every j in 0..choice.size {
      i == j or i == unchecked or j == unchecked or groups.is_checked(choice[i], choice[j])
    }
  }
}

// Whether the first request of the group at `at` can wait beside that of each other group.
spec fn first_suits_all(groups: Groups, choice: [GroupId], at: Int) -> Bool {
  every other_at, other in choice {
    other_at == at
      or (choice.get(at) is some(group)
        and groups.requests(group).first() is some(ours)
        and groups.requests(other).first() is some(theirs)
        and can_wait_together(groups.timeline(), ours, theirs)
        and can_wait_together(groups.timeline(), theirs, ours))
  }
}

spec fn request_count(groups: Groups, choice: [GroupId]) -> Int {
  choice.sum(group => groups.requests(group).size)
}

// The most choices that narrowing may try, for groups that have this many requests in all.
spec fn tree_size(request_count: Int) -> Int {
  claim result >= 1

  if request_count <= 0 { 1 } else { 1 + 2 * tree_size(request_count - 1) }
}

proof fn fewer_requests_take_under_half(fewer: Int, more: Int) {
  require 0 <= fewer < more
  claim 2 * tree_size(fewer) < tree_size(more)
}
