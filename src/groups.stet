// Picks one request from each of several groups, so that all of them could be waiting at once.
//
// A group may hold the requests of a million tasks, so it's kept as a binary tree. Each node knows
// what its requests have in common, and one test can then dismiss all of them.

import ./crowds { Crowd }
import ./guards { Guards }
import ./locks { Request, TaskId }
import ./timeline { Timeline }

pub type GroupId = Size
type CrowdId = Size

type Group { crowd: CrowdId, guards: Frozen<Guards>, size: Int, members: Members }
type Members = request_by(TaskId) | halves(GroupId, GroupId)

pub type Groups {
  groups: List<Group> = [],
  crowds: List<Crowd> = [],

  // The same requests and tasks turn up in many groups, which share what was built for them.
  group_unions: Map<(GroupId, GroupId), GroupId> = Map(),
  crowd_unions: Map<(CrowdId, CrowdId), CrowdId> = Map(),
  task_crowds: Map<TaskId, CrowdId> = Map(),
}

pub fn Groups.new() -> Groups { Groups {} }

// Adds a group of one request.
pub fn Groups.add(edit self, request: Request, timeline: Timeline) -> GroupId {
  if not @task_crowds.has(request.task) {
    @task_crowds[request.task] = @crowds.size
    @crowds.push(Crowd.of(request.task, timeline.lifetime(request.task)))
  }

  crowd = @task_crowds[request.task]
  guards = Frozen.of(Guards.of(request.held))
  @groups.push(Group { crowd, guards, size: 1, members: :request_by(request.task) })
  @groups.size - 1
}

// Adds a group of all these groups' requests. Picking is quickest if they're in order of task,
// since neighbors then ran at about the same time.
// allow(deep-input): each call halves the list.
pub fn Groups.add_union(edit self, parts: [GroupId]) -> GroupId {
  require parts.size > 0
  claim terminates

  if parts.size == 1 { return parts[0] }
  left = @add_union(parts[..parts.size / 2])
  right = @add_union(parts[parts.size / 2..])
  if @group_unions.get((left, right)) is some(known) { return known }

  crowd = @add_crowd_union(@groups[left].crowd, @groups[right].crowd)
  guards = common_guards(@groups[left].guards, @groups[right].guards)
  size = @groups[left].size + @groups[right].size
  @group_unions[(left, right)] = @groups.size
  @groups.push(Group { crowd, guards, size, members: :halves(left, right) })
  @groups.size - 1
}

fn Groups.add_crowd_union(edit self, a: CrowdId, b: CrowdId) -> CrowdId {
  if a == b { return a }
  if @crowd_unions.get((a, b)) is some(known) { return known }
  @crowd_unions[(a, b)] = @crowds.size
  @crowds.push(@crowds[a].union(@crowds[b]))
  @crowds.size - 1
}

fn common_guards(a: Frozen<Guards>, b: Frozen<Guards>) -> Frozen<Guards> {
  if a == b { a } else { Frozen.of(a.common_with(b)) }
}

// Returns the task of a request from each group, or none if no such requests could all be waiting.
// A search adds one group at a time, so those before the last must have passed this already.
pub fn Groups.pick(self, groups: [GroupId]) -> List<TaskId>? {
  last = groups.size - 1

  // If two groups alone have no pick, finding that out first saves trying all the others' requests.
  for earlier in groups[..last] { _ = try @narrow([earlier, groups[last]], 1) }
  @narrow(groups, last)
}

// Halves the groups until each is one request. Only the one at `unchecked` may be apart from
// another.
fn Groups.narrow(self, groups: [GroupId], unchecked: Size) -> List<TaskId>? {
  var pending: List<(List<GroupId>, Size)> = [(copy groups, unchecked)]
  while pending.pop() is some((choice, changed)) {
    if @is_apart_from_any(choice, changed) { continue }
    at = @smallest_to_halve(choice) else return choice.map(group => @task_of(group))
    :halves(left, right) = @groups[choice[at]].members else panic("it has several requests")
    for half in [right, left] {
      var narrower = copy choice
      narrower[at] = half
      pending.push((narrower, at))
    }
  }

  none
}

// Taking the smallest settles one group before the next, starting with the one that has least
// choice.
fn Groups.smallest_to_halve(self, choice: [GroupId]) -> Size? {
  var smallest: Size? = none
  for at, group in choice {
    size = @groups[group].size
    if size == 1 or smallest is some(best) and @groups[choice[best]].size <= size { continue }
    smallest = at
  }

  smallest
}

fn Groups.is_apart_from_any(self, choice: [GroupId], at: Size) -> Bool {
  for other_at, other in choice {
    if other_at != at and @are_apart(@groups[choice[at]], @groups[other]) { return true }
  }

  false
}

fn Groups.are_apart(self, a: Group, b: Group) -> Bool {
  a.guards.exclude(b.guards) or @crowds[a.crowd].is_apart_from(@crowds[b.crowd])
}

fn Groups.task_of(self, group: GroupId) -> TaskId {
  :request_by(task) = @groups[group].members else panic("it's a group of one request")
  task
}
