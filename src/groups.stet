// Picks one request from each of several groups, so that all of them could be waiting at once.
//
// A group may hold the requests of a million tasks, so it's kept as a binary tree. Each node knows
// what its requests have in common, and one test can then dismiss all of them.

import ./crowds
import ./deadlocks { can_all_wait, can_wait_together }
import ./guards { Guards }
import ./locks { Access, Hold, Link, Request, Step, TaskId }
import ./occasions { Occasions }
import ./roster { CrowdId, Roster }
import ./schedule { Schedule, suits }
import ./timeline { Timeline }

pub type GroupId = Size

// In a group of up to this many requests, it's quickest just to try each one.
const few_requests = 16

type Group {
  crowd: CrowdId,
  guards: Frozen<Guards>,
  occasions: Frozen<Occasions>?,
  size: Int,
  members: Members,

  // The group of just its first request.
  first: GroupId,
  requests: ProofOnly<List<Request>>,
}

type Members = request_by(TaskId, Access) | halves(GroupId, GroupId)

pub type Groups {
  groups: List<Group> = [],
  roster: Roster,

  // It's none if there were no starts or joins, and so are each group's occasions.
  schedule: Schedule?,

  // The same requests turn up in many groups, which share what was built for them.
  group_unions: Map<(GroupId, GroupId), GroupId> = Map(),
}
  // What a group says of its requests is true of each.
  claim every group in @groups {
    group.crowd < @roster.count() and every request in group.requests {
      group.guards.are_held_by(request.held) and @roster.includes(group.crowd, request.task)
    }
  }

  claim every group in @groups {
    if group.occasions is some(occasions) {
      every request in group.requests { occasions.include(request, @timeline()) }
    }
  }
  claim suits(@schedule, @timeline())

  // A group is one request, which it describes exactly, or else two earlier groups.
  claim every group in @groups { group.size == group.requests.size and group.size > 0 }
  claim every group in @groups {
    group.first < @groups.size
      and @groups[group.first].size == 1
      and @groups[group.first].requests[0] == group.requests[0]
  }
  claim every group in @groups {
    if group.members is :request_by(task, wait) {
      group.size == 1
        and group.requests[0].task == task
        and group.requests[0].wait() == wait
        and group.guards.are_all_of(group.requests[0].held)
        and @roster.crowd(group.crowd).is_only(task, @timeline())
        and if @schedule is not none {
          group.occasions is some(occasions) and occasions.are_only(group.requests[0], @timeline())
        }
    }
  }
  claim every id, group in @groups {
    if group.members is :halves(left, right) {
      left < id
        and right < id
        and group.requests == @groups[left].requests + @groups[right].requests
    }
  }

  // What's shared is what would have been built.
  claim every (left, right), id in @group_unions {
    id < @groups.size and @groups[id].members == :halves(left, right)
  }

// The roster has each task whose requests will be added.
pub fn Groups.new(take roster: Roster, take schedule: Schedule?) -> Groups {
  proved require suits(schedule, roster.timeline)
  claim identical(result.timeline(), roster.timeline)
  claim every task: TaskId { result.knows(task) == roster.has(task) }

  Groups { roster, schedule }
}

// Adds a group of one request.
pub fn Groups.add(edit self, request: Request) -> GroupId {
  proved require @knows(request.task)
  claim @extends(old self) and result < @count() and @requests(result) == [request]

  crowd = @roster.only(request.task)
  guards = Frozen.of(Guards.of(request.held))
  @groups.push(Group {
    crowd,
    guards,
    occasions: if @schedule is some(schedule) {
      Frozen.of(Occasions.of(request, schedule))
    } else {
      none
    },
    size: 1,
    members: :request_by(request.task, request.wait()),
    first: @groups.size,
    requests: proof_only([request]),
  })

  @groups.size - 1
}

// Joins groups into a group of all their requests. Picking is quickest if they're in order of
// task, since neighbors then ran at about the same time.
// allow(deep-input): each call about halves the list, or parts one task from the rest.
pub fn Groups.add_union(edit self, parts: [GroupId]) -> GroupId {
  require parts.size > 0
  decreases parts.size
  proved require every part in parts { part < @count() }
  claim terminates
  claim @extends(old self) and result < @count()
  claim every request: Request {
    @requests(result).has(request) == any part in parts { (old self).requests(part).has(request) }
  }

  if parts.size == 1 { return parts[0] }
  middle = @middle_of(parts)
  left = @add_union(parts[..middle])
  right = @add_union(parts[middle..])
  if @group_unions.get((left, right)) is some(known) { return known }

  crowd = @roster.join(@groups[left].crowd, @groups[right].crowd)
  guards = common_guards(@groups[left].guards, @groups[right].guards)
  occasions = @joint_occasions(left, right)
  size = @groups[left].size.checked_add(@groups[right].size)
    else panic("each request of a group was stored")
  first = @groups[left].first
  requests: ProofOnly<List<Request>> = proof_only(@requests(left) + @requests(right))
  @group_unions[(left, right)] = @groups.size
  @groups.push(Group {
    crowd,
    guards,
    occasions,
    size,
    members: :halves(left, right),
    first,
    requests,
  })

  @groups.size - 1
}

// The nearest place to the middle that's between two tasks, if there's any. Each task's requests
// then make one group, and can be dismissed together.
fn Groups.middle_of(self, parts: [GroupId]) -> Size {
  proved require parts.size > 1 and every part in parts { part < @count() }
  claim 0 < result < parts.size

  for margin in reverse 1..=parts.size / 2 {
    for at in [margin, parts.size - margin] {
      if @groups[parts[at - 1]].crowd != @groups[parts[at]].crowd { return at }
    }
  }

  parts.size / 2
}

fn Groups.joint_occasions(self, left: GroupId, right: GroupId) -> Frozen<Occasions>? {
  proved require left < @count() and right < @count()
  claim if result is some(occasions) {
    every request in @requests(left) + @requests(right) { occasions.include(request, @timeline()) }
  }

  schedule = try @schedule
  Frozen.of((try @groups[left].occasions).union(try @groups[right].occasions, schedule))
}

fn common_guards(a: Frozen<Guards>, b: Frozen<Guards>) -> Frozen<Guards> {
  claim every held: List<Hold> {
    if a.are_held_by(held) or b.are_held_by(held) { result.are_held_by(held) }
  }

  if a == b { a } else { Frozen.of(a.common_with(b)) }
}

// Narrows each group to one request, or returns none if no such requests could all be waiting.
// A search adds one group at a time, so those before the last must have passed this already.
pub fn Groups.pick(self, groups: [GroupId]) -> List<GroupId>? {
  proved require groups.size > 0 and every group in groups { group < @count() }
  proved require @are_checked(groups, groups.size - 1)
  claim if result is some(picked) { @is_pick_from(picked, groups) }
  claim every chosen: List<Request> {
    if @can_choose(chosen, groups) { result is not none }
  }

  last = groups.size - 1

  // If two groups alone have no pick, finding that out first saves trying all the others' requests.
  for at, earlier in groups[..last] {
    prove every chosen: List<Request> {
      if @can_choose(chosen, groups) {
        @can_choose([chosen[at], chosen[last]], [earlier, groups[last]])
      }
    }

    _ = try @narrow([earlier, groups[last]], 1)
  }

  @narrow(groups, last)
}

// Halves the groups until their first requests could all be waiting. Only the one at `unchecked`
// may be apart from another.
fn Groups.narrow(self, groups: [GroupId], unchecked: Size) -> List<GroupId>? {
  proved require unchecked < groups.size and every group in groups { group < @count() }
  proved require @are_checked(groups, unchecked)
  claim terminates
  claim if result is some(picked) { @is_pick_from(picked, groups) }
  claim every chosen: List<Request> {
    if @can_choose(chosen, groups) { result is not none }
  }

  var pending: List<(List<GroupId>, Size)> = [(copy groups, unchecked)]
  while pending.pop() is some((choice, changed)) {
    decreases pending.sum(entry => tree_size(@request_count(entry.0)))
    invariant every entry in pending {
      @are_within(entry.0, groups) and entry.1 < groups.size and @are_checked(entry.0, entry.1)
    }

    invariant every chosen: List<Request> {
      if @can_choose(chosen, groups) {
        any entry in pending { @can_choose(chosen, entry.0) }
      }
    }

    if @is_apart_from_any(choice, changed) or @lacks_a_partner(choice, changed) { continue }
    at = @next_to_halve(choice) else return choice.map(group => @groups[group].first)
    (left, right) = @halve(choice, at)
    pending.push((right, at))
    pending.push((left, at))
  }

  none
}

// The two choices in which the group at `at` gives way to one of its halves.
fn Groups.halve(self, choice: [GroupId], at: Size) -> (List<GroupId>, List<GroupId>) {
  proved require every group in choice { group < @count() }
  proved require at < choice.size and @requests(choice[at]).size > 1 and @are_checked(choice, -1)
  claim @are_within(result.0, choice) and @are_checked(result.0, at)
  claim @are_within(result.1, choice) and @are_checked(result.1, at)
  claim every chosen: List<Request> {
    if @can_choose(chosen, choice) {
      @can_choose(chosen, result.0) or @can_choose(chosen, result.1)
    }
  }

  claim tree_size(@request_count(result.0)) + tree_size(@request_count(result.1))
    < tree_size(@request_count(choice))

  :halves(left, right) = @groups[choice[at]].members else never
  var with_left = copy choice, with_right = copy choice
  with_left[at] = left
  with_right[at] = right
  proof fewer_requests_take_under_half(@request_count(with_left), @request_count(choice))
  proof fewer_requests_take_under_half(@request_count(with_right), @request_count(choice))
  (with_left, with_right)
}

// One of two groups whose first requests are apart, or none if no two are. Halving any other group
// would only repeat the same failure for each of its parts.
fn Groups.next_to_halve(self, choice: [GroupId]) -> Size? {
  proved require (every group in choice { group < @count() }) and @are_checked(choice, -1)
  claim if result is some(at) {
    at < choice.size and @requests(choice[at]).size > 1
  } else {
    every at in 0..choice.size { @first_suits_all(choice, at) }
  }

  // Taking the smallest settles one group before the next, starting with the one that has least
  // choice.
  var smallest: (Size, Size)? = none
  for at, group in choice {
    invariant if smallest is some((best, rival)) {
      max(best, rival) < choice.size and @requests(choice[best]).size > 1
    } else {
      every done in 0..at {
        @requests(choice[done]).size == 1 or @first_suits_all(choice, done)
      }
    }

    size = @groups[group].size
    if size == 1 or smallest is some((best, _)) and @groups[choice[best]].size <= size { continue }
    if @find_rival(choice, at) is some(rival) { smallest = (at, rival) }
  }

  (at, rival) = try smallest
  if @groups[choice[at]].size <= few_requests and @only_task(choice[at]) is none { return at }
  if @is_to_blame(choice[rival], choice[at]) and not @is_to_blame(choice[at], choice[rival]) {
    rival
  } else {
    at
  }
}

// Another group whose first request is apart from that of the one at `at`.
fn Groups.find_rival(self, choice: [GroupId], at: Size) -> Size? {
  proved require at < choice.size and every group in choice { group < @count() }
  claim if result is some(rival) { rival < choice.size } else { @first_suits_all(choice, at) }

  first = @groups[choice[at]].first
  for rival, other in choice {
    if rival != at and @are_apart(first, @groups[other].first) { return rival }
  }

  none
}

// Whether the group can be halved, and its first request would suit no part of the other.
fn Groups.is_to_blame(self, group: GroupId, other: GroupId) -> Bool {
  proved require group < @count() and other < @count()
  claim if result { @requests(group).size > 1 }

  @groups[group].size > 1 and @are_apart(@groups[group].first, other)
}

// Whether the group at `at` is down to one task, and some other has no request to wait beside it.
// That might otherwise be found again for each choice from the rest.
fn Groups.lacks_a_partner(self, choice: [GroupId], at: Size) -> Bool {
  proved require at < choice.size and every group in choice { group < @count() }
  claim if result {
    every chosen: List<Request> { not @can_choose(chosen, choice) }
  }

  if @only_task(choice[at]) is none { return false }
  for other_at, other in choice {
    if other_at != at
        and @groups[other].size > few_requests
        and not @has_partner(other, [choice[at]]) {
      return true
    }
  }

  false
}

// Whether the group has a request that's apart from none of the others.
// allow(deep-input): each call takes one of the group's halves.
pub fn Groups.has_partner(self, group: GroupId, others: [GroupId]) -> Bool {
  decreases group
  proved require group < @count() and every other in others { other < @count() }
  claim terminates
  claim result or every request in @requests(group) {
    any other in others {
      every theirs in @requests(other) { not can_wait_together(@timeline(), request, theirs) }
    }
  }

  if others.any(other => @are_apart(group, other)) { return false }
  :halves(left, right) = @groups[group].members else return true
  @has_partner(left, others) or @has_partner(right, others)
}

// Adds the tasks that made the group's requests, until there are `enough`.
// allow(deep-input): each call takes one of the group's halves.
pub fn Groups.add_tasks(self, group: GroupId, edit tasks: Set<TaskId>, enough: Size) {
  decreases group
  proved require group < @count()
  claim terminates
  claim tasks.has_all(old tasks) and tasks.size >= old tasks.size
  claim tasks.size >= enough or every request in @requests(group) { tasks.has(request.task) }

  if tasks.size >= enough { return }
  if @only_task(group) is some(task) {
    tasks.add(task)
    return
  }

  :halves(left, right) = @groups[group].members else never
  @add_tasks(left, edit tasks, enough)
  @add_tasks(right, edit tasks, enough)
}

// The task that made all of the group's requests, if just one did.
pub fn Groups.only_task(self, group: GroupId) -> TaskId? {
  proved require group < @count()
  claim if result is some(task) {
    every request in @requests(group) { request.task == task }
  } else {
    @requests(group).size > 1
  }

  @roster.crowd(@groups[group].crowd).only_task
}

fn Groups.is_apart_from_any(self, choice: [GroupId], at: Size) -> Bool {
  proved require at < choice.size and every group in choice { group < @count() }
  claim if result {
    every chosen: List<Request> { not @can_choose(chosen, choice) }
  }

  claim if not result and @are_checked(choice, at) { @are_checked(choice, -1) }

  for other_at, other in choice {
    if other_at != at and @are_apart(choice[at], other) { return true }
  }

  false
}

pub fn Groups.are_apart(self, first: GroupId, second: GroupId) -> Bool {
  proved require first < @count() and second < @count()
  claim if result {
    every a in @requests(first) {
      every b in @requests(second) { not can_wait_together(@timeline(), a, b) }
    }
  }

  claim result or (@is_checked(first, second) and @is_checked(second, first))

  a = @groups[first]
  b = @groups[second]
  prove every ours in a.requests {
    every theirs in b.requests {
      if a.guards.exclude(b.guards)
          or @roster.crowd(a.crowd).is_apart_from(@roster.crowd(b.crowd)) {
        not can_wait_together(@timeline(), ours, theirs)
      }
    }
  } by {
    guards.exclusion_follows_the_rule(a.guards, b.guards, ours.held, theirs.held)
    crowds.apartness_follows_the_rule(
      @roster.crowd(a.crowd),
      @roster.crowd(b.crowd),
      ours.task,
      theirs.task,
      @timeline(),
    )
  }

  proof {
    ours = a.requests[0]
    theirs = b.requests[0]
    guards.exclusion_follows_the_rule(a.guards, b.guards, ours.held, theirs.held)
    crowds.apartness_follows_the_rule(
      @roster.crowd(a.crowd),
      @roster.crowd(b.crowd),
      ours.task,
      theirs.task,
      @timeline(),
    )
    deadlocks.waiting_together_is_mutual(@timeline(), ours, theirs)
  }

  a.guards.exclude(b.guards)
    or @roster.crowd(a.crowd).is_apart_from(@roster.crowd(b.crowd))
    or @are_kept_apart(first, second)
}

fn Groups.are_kept_apart(self, first: GroupId, second: GroupId) -> Bool {
  proved require first < @count() and second < @count()
  claim if result {
    every a in @requests(first) {
      every b in @requests(second) { deadlocks.are_kept_apart(@timeline(), a, b) }
    }
  }

  claim if not result and @requests(first).size == 1 and @requests(second).size == 1 {
    a = @requests(first)[0]
    b = @requests(second)[0]
    a.task == b.task or not deadlocks.are_kept_apart(@timeline(), a, b)
  }

  @schedule is some(schedule)
    and @groups[first].occasions is some(ours)
    and @groups[second].occasions is some(theirs)
    and ours.is_apart_from(theirs, schedule)
}

pub fn Groups.count(self) -> Size { @groups.size }

// The number of its requests.
pub fn Groups.size(self, group: GroupId) -> Int {
  proved require group < @count()

  @groups[group].size
}

// It's none for a group of one request.
pub fn Groups.halves(self, group: GroupId) -> (GroupId, GroupId)? {
  proved require group < @count()
  claim if result is some((left, right)) {
    max(left, right) < group and @requests(group) == @requests(left) + @requests(right)
  } else {
    @requests(group).size == 1
  }

  :halves(left, right) = @groups[group].members else return none
  (left, right)
}

// The group of just its first request.
pub fn Groups.first(self, group: GroupId) -> GroupId {
  proved require group < @count()
  claim result < @count() and @requests(result).size == 1

  @groups[group].first
}

// What the group's first request waits for.
pub fn Groups.wait(self, group: GroupId) -> Access {
  proved require group < @count()
  claim @requests(group).size > 0 and result == @requests(group)[0].wait()

  :request_by(_, wait) = @groups[@groups[group].first].members else never
  wait
}

// The task of the group's first request.
pub fn Groups.first_task(self, group: GroupId) -> TaskId {
  proved require group < @count()
  claim @requests(group).size > 0 and result == @requests(group)[0].task

  :request_by(task, _) = @groups[@groups[group].first].members else never
  task
}

// The link, as made by a group's first request.
pub fn Groups.step(self, group: GroupId, link: Link) -> Step {
  proved require group < @count()
  claim result.link == link
    and result.request == @requests(group)[0]
    and result.task == result.request.task

  Step { task: @first_task(group), link, request: proof_only(@requests(group)[0]) }
}

pub spec fn Groups.timeline(self) -> Timeline { @roster.timeline }

pub spec fn Groups.knows(self, task: TaskId) -> Bool { @roster.has(task) }

pub spec fn Groups.requests(self, group: Int) -> [Request] {
  if @groups.get(group) is some(it) { it.requests } else { [] }
}

// Whether each earlier group is as it was.
pub spec fn Groups.extends(self, earlier: Groups) -> Bool {
  identical(@timeline(), earlier.timeline())
    and (every task: TaskId { @knows(task) == earlier.knows(task) })
    and earlier.count() <= @count()
    and every group in 0..earlier.count() { @requests(group) == earlier.requests(group) }
}

// Whether these requests, one from each group, could all be waiting.
pub spec fn Groups.can_choose(self, chosen: [Request], groups: [GroupId]) -> Bool {
  chosen.size == groups.size
    and can_all_wait(@timeline(), chosen)
    and every at, group in groups { @requests(group).has(chosen[at]) }
}

// The same, where each request is given as a group of its own.
pub spec fn Groups.is_pick_from(self, picked: [GroupId], groups: [GroupId]) -> Bool {
  @are_within(picked, groups)
    and @are_checked(picked, -1)
    and every group in picked { @requests(group).size == 1 }
}

// Whether each part has only requests of the group at the same position.
pub spec fn Groups.are_within(self, parts: [GroupId], groups: [GroupId]) -> Bool {
  parts.size == groups.size and every at, part in parts {
    part < @count() and every request in @requests(part) { @requests(groups[at]).has(request) }
  }
}

// Whether every two groups are checked, leaving out the one at `unchecked`, which is -1 for none.
pub spec fn Groups.are_checked(self, groups: [GroupId], unchecked: Int) -> Bool {
  every i in 0..groups.size {
    every j in 0..groups.size {
      i == j or i == unchecked or j == unchecked or @is_checked(groups[i], groups[j])
    }
  }
}

// Two groups of one request each have to be able to wait together. Larger ones are checked again as
// they're halved.
pub spec fn Groups.is_checked(self, a: GroupId, b: GroupId) -> Bool {
  @requests(a).size != 1
    or @requests(b).size != 1
    or can_wait_together(@timeline(), @requests(a)[0], @requests(b)[0])
}

// Whether the first request of the group at `at` can wait beside that of each other group.
spec fn Groups.first_suits_all(self, choice: [GroupId], at: Int) -> Bool {
  every other_at, other in choice {
    other_at == at
      or (choice.get(at) is some(group)
        and @requests(group).first() is some(ours)
        and @requests(other).first() is some(theirs)
        and can_wait_together(@timeline(), ours, theirs)
        and can_wait_together(@timeline(), theirs, ours))
  }
}

spec fn Groups.request_count(self, groups: [GroupId]) -> Int {
  groups.sum(group => @requests(group).size)
}

// The most choices that narrowing may try, for groups that have this many requests in all.
spec fn tree_size(request_count: Int) -> Int {
  claim result >= 1

  if request_count <= 0 { 1 } else { 1 + 2 * tree_size(request_count - 1) }
}

proof fn fewer_requests_take_under_half(fewer: Int, more: Int) {
  require 0 <= fewer < more
  claim 2 * tree_size(fewer) < tree_size(more)
}
