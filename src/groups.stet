// Picks one request from each of several groups, so that all of them could be waiting at once.
//
// A group may hold the requests of a million tasks, so it's kept as a binary tree. Each node knows
// what its requests have in common, and one test can then dismiss all of them.

import ./crowds { Crowd }

import ./guards { Guards }
import ./locks { Hold, Request, TaskId }
import ./timeline { Timeline }

pub type GroupId = Size
type CrowdId = Size

type Group {
  crowd: CrowdId,
  guards: Frozen<Guards>,
  size: Int,
  members: Members,
  requests: ProofOnly<List<Request>>,
}

type Members = request_by(TaskId) | halves(GroupId, GroupId)

pub type Groups {
  groups: List<Group> = [],
  crowds: List<Crowd> = [],

  // The same requests and tasks turn up in many groups, which share what was built for them.
  group_unions: Map<(GroupId, GroupId), GroupId> = Map(),
  crowd_unions: Map<(CrowdId, CrowdId), CrowdId> = Map(),
  task_crowds: Map<TaskId, CrowdId> = Map(),

  pub readonly timeline: ProofOnly<Timeline>,
}
  // What a group says of its requests is true of each.
  claim every group in @groups {
    group.crowd < @crowds.size and every request in group.requests {
      group.guards.are_held_by(request.held)
        and @crowds[group.crowd].includes(request.task, @timeline)
    }
  }

  // A group is one request, which it describes exactly, or else two earlier groups.
  claim every group in @groups { group.size == group.requests.size and group.size > 0 }
  claim every group in @groups {
    if group.members is :request_by(task) {
      group.size == 1
        and group.requests[0].task == task
        and group.guards.are_all_of(group.requests[0].held)
        and @crowds[group.crowd].is_only(task, @timeline)
    }
  }
  claim every id, group in @groups {
    if group.members is :halves(left, right) {
      left < id
        and right < id
        and group.requests == @groups[left].requests + @groups[right].requests
    }
  }

  // What's shared is what would have been built.
  claim every (left, right), id in @group_unions {
    id < @groups.size and @groups[id].members == :halves(left, right)
  }
  claim every (a, b), id in @crowd_unions {
    max(a, b) < id < @crowds.size
      and @crowds[id].stands_for(@crowds[a])
      and @crowds[id].stands_for(@crowds[b])
  }
  claim every task, id in @task_crowds {
    id < @crowds.size
      and @crowds[id].includes(task, @timeline)
      and @crowds[id].is_only(task, @timeline)
  }

pub fn Groups.new(timeline: ProofOnly<Timeline>) -> Groups {
  claim identical(result.timeline, timeline)

  Groups { timeline }
}

// Adds a group of one request.
pub fn Groups.add(edit self, request: Request, timeline: Timeline) -> GroupId {
  proved require identical(timeline, @timeline) and timeline.knows(request.task)
  claim @extends(old self) and result < @count() and @requests(result) == [request]

  if not @task_crowds.has(request.task) {
    @task_crowds[request.task] = @crowds.size
    @crowds.push(Crowd.of(request.task, timeline.lifetime(request.task)))
  }

  crowd = @task_crowds[request.task]
  guards = Frozen.of(Guards.of(request.held))
  @groups.push(Group {
    crowd,
    guards,
    size: 1,
    members: :request_by(request.task),
    requests: proof_only([request]),
  })

  @groups.size - 1
}

// Joins groups of one request into a group of them all. Picking is quickest if they're in order of
// task, since neighbors then ran at about the same time.
// allow(deep-input): each call halves the list.
pub fn Groups.add_union(edit self, parts: [GroupId]) -> GroupId {
  require parts.size > 0
  proved require every part in parts { part < @count() and @requests(part).size == 1 }
  claim terminates
  claim @extends(old self) and result < @count() and @requests(result).size == parts.size
  claim every at, part in parts { @requests(result)[at] == (old self).requests(part)[0] }

  if parts.size == 1 { return parts[0] }
  left = @add_union(parts[..parts.size / 2])
  right = @add_union(parts[parts.size / 2..])
  if @group_unions.get((left, right)) is some(known) { return known }

  crowd = @add_crowd_union(@groups[left].crowd, @groups[right].crowd)
  guards = common_guards(@groups[left].guards, @groups[right].guards)
  size = @groups[left].size + @groups[right].size
  requests: ProofOnly<List<Request>> = proof_only(@requests(left) + @requests(right))
  @group_unions[(left, right)] = @groups.size
  @groups.push(Group { crowd, guards, size, members: :halves(left, right), requests })
  @groups.size - 1
}

fn Groups.add_crowd_union(edit self, a: CrowdId, b: CrowdId) -> CrowdId {
  proved require a < @crowds.size and b < @crowds.size
  claim identical(@groups, old @groups)
    and identical(@timeline, old @timeline)
    and identical(@group_unions, old @group_unions)
  claim result < @crowds.size
    and @crowds[result].stands_for((old @crowds)[a])
    and @crowds[result].stands_for((old @crowds)[b])

  if a == b { return a }
  if @crowd_unions.get((a, b)) is some(known) { return known }
  @crowd_unions[(a, b)] = @crowds.size
  @crowds.push(@crowds[a].union(@crowds[b]))
  @crowds.size - 1
}

fn common_guards(a: Frozen<Guards>, b: Frozen<Guards>) -> Frozen<Guards> {
  claim every held: List<Hold> {
    if a.are_held_by(held) or b.are_held_by(held) { result.are_held_by(held) }
  }

  if a == b { a } else { Frozen.of(a.common_with(b)) }
}

// Returns the task of a request from each group, or none if no such requests could all be waiting.
// A search adds one group at a time, so those before the last must have passed this already.
pub fn Groups.pick(self, groups: [GroupId]) -> List<TaskId>? {
  last = groups.size - 1

  // If two groups alone have no pick, finding that out first saves trying all the others' requests.
  for earlier in groups[..last] { _ = try @narrow([earlier, groups[last]], 1) }
  @narrow(groups, last)
}

// Halves the groups until each is one request. Only the one at `unchecked` may be apart from
// another.
fn Groups.narrow(self, groups: [GroupId], unchecked: Size) -> List<TaskId>? {
  var pending: List<(List<GroupId>, Size)> = [(copy groups, unchecked)]
  while pending.pop() is some((choice, changed)) {
    if @is_apart_from_any(choice, changed) { continue }
    at = @smallest_to_halve(choice) else return choice.map(group => @task_of(group))
    :halves(left, right) = @groups[choice[at]].members else panic("it has several requests")
    for half in [right, left] {
      var narrower = copy choice
      narrower[at] = half
      pending.push((narrower, at))
    }
  }

  none
}

// Taking the smallest settles one group before the next, starting with the one that has least
// choice.
fn Groups.smallest_to_halve(self, choice: [GroupId]) -> Size? {
  var smallest: Size? = none
  for at, group in choice {
    size = @groups[group].size
    if size == 1 or smallest is some(best) and @groups[choice[best]].size <= size { continue }
    smallest = at
  }

  smallest
}

fn Groups.is_apart_from_any(self, choice: [GroupId], at: Size) -> Bool {
  for other_at, other in choice {
    if other_at != at and @are_apart(@groups[choice[at]], @groups[other]) { return true }
  }

  false
}

fn Groups.are_apart(self, a: Group, b: Group) -> Bool {
  a.guards.exclude(b.guards) or @crowds[a.crowd].is_apart_from(@crowds[b.crowd])
}

fn Groups.task_of(self, group: GroupId) -> TaskId {
  :request_by(task) = @groups[group].members else panic("it's a group of one request")
  task
}

pub spec fn Groups.count(self) -> Int { @groups.size }

pub spec fn Groups.requests(self, group: Int) -> [Request] {
  if @groups.get(group) is some(it) { it.requests } else { [] }
}

// Whether each earlier group is as it was.
pub spec fn Groups.extends(self, earlier: Groups) -> Bool {
  identical(@timeline, earlier.timeline)
    and earlier.count() <= @count()
    and every group in 0..earlier.count() { @requests(group) == earlier.requests(group) }
}
