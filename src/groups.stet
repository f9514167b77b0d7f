// Groups of requests, such as all those that made one link. picking.stet searches them.
//
// A group may hold the requests of a million tasks, so it's kept as a binary tree. Each node knows
// what its requests have in common, and one test can then dismiss all of them.

import ./crowds
import ./deadlocks { can_wait_together }
import ./guards { Guards }
import ./locks { Access, Hold, Link, Request, Step, TaskId }
import ./occasions { Occasions }
import ./roster { CrowdId, Roster }
import ./schedule { Schedule, suits }
import ./timeline { Timeline }

pub type GroupId = Size

type Group {
  crowd: CrowdId,
  guards: Frozen<Guards>,
  occasions: Frozen<Occasions>?,
  size: Int,
  members: Members,

  // The group of just its first request.
  first: GroupId,
  requests: ProofOnly<List<Request>>,
}

type Members = request_by(TaskId, Access) | halves(GroupId, GroupId)

pub type Groups {
  groups: List<Group> = [],
  roster: Roster,

  // It's none if there were no starts or joins, and so are each group's occasions.
  schedule: Schedule?,

  // The same requests turn up in many groups, which share what was built for them.
  group_unions: Map<(GroupId, GroupId), GroupId> = Map(),
}
  // What a group says of its requests is true of each.
  claim every group in @groups {
    group.crowd < @roster.count() and every request in group.requests {
      group.guards.are_held_by(request.held) and @roster.includes(group.crowd, request.task)
    }
  }

  claim every group in @groups {
    if group.occasions is some(occasions) {
      every request in group.requests { occasions.include(request, @timeline()) }
    }
  }
  claim suits(@schedule, @timeline())

  // A group is one request, which it describes exactly, or else two earlier groups.
  claim every group in @groups { group.size == group.requests.size and group.size > 0 }
  claim every group in @groups {
    group.first < @groups.size
      and @groups[group.first].size == 1
      and @groups[group.first].requests[0] == group.requests[0]
  }
  claim every group in @groups {
    if group.members is :request_by(task, wait) {
      group.size == 1
        and group.requests[0].task == task
        and group.requests[0].wait() == wait
        and group.guards.are_all_of(group.requests[0].held)
        and @roster.crowd(group.crowd).is_only(task, @timeline())
        and if @schedule is not none {
          group.occasions is some(occasions) and occasions.are_only(group.requests[0], @timeline())
        }
    }
  }
  claim every id, group in @groups {
    if group.members is :halves(left, right) {
      left < id
        and right < id
        and group.requests == @groups[left].requests + @groups[right].requests
    }
  }

  // What's shared is what would have been built.
  claim every (left, right), id in @group_unions {
    id < @groups.size and @groups[id].members == :halves(left, right)
  }

// The roster has each task whose requests will be added.
pub fn Groups.new(take roster: Roster, take schedule: Schedule?) -> Groups {
  proved require suits(schedule, roster.timeline)
  claim identical(result.timeline(), roster.timeline)
  claim every task: TaskId { result.knows(task) == roster.has(task) }

  Groups { roster, schedule }
}

// Adds a group of one request.
pub fn Groups.add(edit self, request: Request) -> GroupId {
  proved require @knows(request.task)
  claim @extends(old self) and result < @count() and @requests(result) == [request]

  crowd = @roster.only(request.task)
  guards = Frozen.of(Guards.of(request.held))
  @groups.push(Group {
    crowd,
    guards,
    occasions: if @schedule is some(schedule) {
      Frozen.of(Occasions.of(request, schedule))
    } else {
      none
    },
    size: 1,
    members: :request_by(request.task, request.wait()),
    first: @groups.size,
    requests: proof_only([request]),
  })

  @groups.size - 1
}

// Joins groups into a group of all their requests. Picking is quickest if they're in order of
// task, since neighbors then ran at about the same time.
// allow(deep-input): each call about halves the list, or parts one task from the rest.
pub fn Groups.add_union(edit self, parts: [GroupId]) -> GroupId {
  require parts.size > 0
  decreases parts.size
  proved require every part in parts { part < @count() }
  claim terminates
  claim @extends(old self) and result < @count()
  claim every request: Request {
    @requests(result).has(request) == any part in parts { (old self).requests(part).has(request) }
  }

  if parts.size == 1 { return parts[0] }
  middle = @middle_of(parts)
  left = @add_union(parts[..middle])
  right = @add_union(parts[middle..])
  if @group_unions.get((left, right)) is some(known) { return known }

  crowd = @roster.join(@groups[left].crowd, @groups[right].crowd)
  guards = common_guards(@groups[left].guards, @groups[right].guards)
  occasions = @joint_occasions(left, right)
  size = @groups[left].size.checked_add(@groups[right].size)
    else panic("each request of a group was stored")
  first = @groups[left].first
  requests: ProofOnly<List<Request>> = proof_only(@requests(left) + @requests(right))
  @group_unions[(left, right)] = @groups.size
  @groups.push(Group {
    crowd,
    guards,
    occasions,
    size,
    members: :halves(left, right),
    first,
    requests,
  })

  @groups.size - 1
}

// The nearest place to the middle that's between two tasks, if there's any. Each task's requests
// then make one group, and can be dismissed together.
fn Groups.middle_of(self, parts: [GroupId]) -> Size {
  proved require parts.size > 1 and every part in parts { part < @count() }
  claim 0 < result < parts.size

  for margin in reverse 1..=parts.size / 2 {
    for at in [margin, parts.size - margin] {
      if @groups[parts[at - 1]].crowd != @groups[parts[at]].crowd { return at }
    }
  }

  parts.size / 2
}

fn Groups.joint_occasions(self, left: GroupId, right: GroupId) -> Frozen<Occasions>? {
  proved require left < @count() and right < @count()
  claim if result is some(occasions) {
    every request in @requests(left) + @requests(right) { occasions.include(request, @timeline()) }
  }

  schedule = try @schedule
  Frozen.of((try @groups[left].occasions).union(try @groups[right].occasions, schedule))
}

fn common_guards(a: Frozen<Guards>, b: Frozen<Guards>) -> Frozen<Guards> {
  claim every held: List<Hold> {
    if a.are_held_by(held) or b.are_held_by(held) { result.are_held_by(held) }
  }

  if a == b { a } else { Frozen.of(a.common_with(b)) }
}

// Adds the tasks that made the group's requests, until there are `enough`.
// allow(deep-input): each call takes one of the group's halves.
pub fn Groups.add_tasks(self, group: GroupId, edit tasks: Set<TaskId>, enough: Size) {
  decreases group
  proved require group < @count()
  claim terminates
  claim tasks.has_all(old tasks) and tasks.size >= old tasks.size
  claim tasks.size >= enough or every request in @requests(group) { tasks.has(request.task) }

  if tasks.size >= enough { return }
  if @only_task(group) is some(task) {
    tasks.add(task)
    return
  }

  :halves(left, right) = @groups[group].members else never
  @add_tasks(left, edit tasks, enough)
  @add_tasks(right, edit tasks, enough)
}

// The task that made all of the group's requests, if just one did.
pub fn Groups.only_task(self, group: GroupId) -> TaskId? {
  proved require group < @count()
  claim if result is some(task) {
    every request in @requests(group) { request.task == task }
  } else {
    @requests(group).size > 1
  }

  @roster.crowd(@groups[group].crowd).only_task
}

// Whether no request of one group can wait beside any of the other. For two single requests the
// answer is exact, and for larger groups, false only means that their halves have to be asked.
pub fn Groups.are_apart(self, first: GroupId, second: GroupId) -> Bool {
  proved require first < @count() and second < @count()
  claim if result {
    every a in @requests(first) {
      every b in @requests(second) { not can_wait_together(@timeline(), a, b) }
    }
  }

  claim result or (@is_checked(first, second) and @is_checked(second, first))

  proof guards_and_crowds_follow_the_rules(self, first, second)
  a = @groups[first]
  b = @groups[second]
  a.guards.exclude(b.guards)
    or @roster.crowd(a.crowd).is_apart_from(@roster.crowd(b.crowd))
    or @are_kept_apart(first, second)
}

fn Groups.are_kept_apart(self, first: GroupId, second: GroupId) -> Bool {
  proved require first < @count() and second < @count()
  claim if result {
    every a in @requests(first) {
      every b in @requests(second) { deadlocks.are_kept_apart(@timeline(), a, b) }
    }
  }

  claim if not result and @requests(first).size == 1 and @requests(second).size == 1 {
    a = @requests(first)[0]
    b = @requests(second)[0]
    a.task == b.task or not deadlocks.are_kept_apart(@timeline(), a, b)
  }

  @schedule is some(schedule)
    and @groups[first].occasions is some(ours)
    and @groups[second].occasions is some(theirs)
    and ours.is_apart_from(theirs, schedule)
}

pub fn Groups.count(self) -> Size { @groups.size }

// The number of its requests.
pub fn Groups.size(self, group: GroupId) -> Int {
  proved require group < @count()
  claim result == @requests(group).size and result > 0

  @groups[group].size
}

// It's none for a group of one request.
pub fn Groups.halves(self, group: GroupId) -> (GroupId, GroupId)? {
  proved require group < @count()
  claim if result is some((left, right)) {
    max(left, right) < group and @requests(group) == @requests(left) + @requests(right)
  } else {
    @requests(group).size == 1
  }

  :halves(left, right) = @groups[group].members else return none
  (left, right)
}

// The group of just its first request.
pub fn Groups.first(self, group: GroupId) -> GroupId {
  proved require group < @count()
  claim result < @count()
    and @requests(result).size == 1
    and @requests(result)[0] == @requests(group)[0]

  @groups[group].first
}

// What the group's first request waits for.
pub fn Groups.wait(self, group: GroupId) -> Access {
  proved require group < @count()
  claim @requests(group).size > 0 and result == @requests(group)[0].wait()

  :request_by(_, wait) = @groups[@groups[group].first].members else never
  wait
}

// The task of the group's first request.
pub fn Groups.first_task(self, group: GroupId) -> TaskId {
  proved require group < @count()
  claim @requests(group).size > 0 and result == @requests(group)[0].task

  :request_by(task, _) = @groups[@groups[group].first].members else never
  task
}

// The link, as made by a group's first request.
pub fn Groups.step(self, group: GroupId, link: Link) -> Step {
  proved require group < @count()
  claim result.link == link
    and result.request == @requests(group)[0]
    and result.task == result.request.task

  Step { task: @first_task(group), link, request: proof_only(@requests(group)[0]) }
}

pub spec fn Groups.timeline(self) -> Timeline { @roster.timeline }

pub spec fn Groups.knows(self, task: TaskId) -> Bool { @roster.has(task) }

pub spec fn Groups.requests(self, group: Int) -> [Request] {
  if @groups.get(group) is some(it) { it.requests } else { [] }
}

// Whether each earlier group is as it was.
pub spec fn Groups.extends(self, earlier: Groups) -> Bool {
  identical(@timeline(), earlier.timeline())
    and (every task: TaskId { @knows(task) == earlier.knows(task) })
    and earlier.count() <= @count()
    and every group in 0..earlier.count() { @requests(group) == earlier.requests(group) }
}

// Two groups of one request each have to be able to wait together. Larger ones are checked again as
// they're halved.
pub spec fn Groups.is_checked(self, a: GroupId, b: GroupId) -> Bool {
  @requests(a).size != 1
    or @requests(b).size != 1
    or can_wait_together(@timeline(), @requests(a)[0], @requests(b)[0])
}

// What two groups' guards and crowds say holds for all their requests. If each is a single request,
// only starts and joins could say more.
proof fn guards_and_crowds_follow_the_rules(groups: Groups, first: GroupId, second: GroupId) {
  require first < groups.count() and second < groups.count()

  spec a = groups.groups[first]
  spec b = groups.groups[second]
  spec timeline = groups.timeline()
  spec are_apart = a.guards.exclude(b.guards)
    or groups.roster.crowd(a.crowd).is_apart_from(groups.roster.crowd(b.crowd))
  claim every ours in a.requests {
    every theirs in b.requests {
      (if are_apart { not can_wait_together(timeline, ours, theirs) })
        and if not are_apart and a.size == 1 and b.size == 1 {
          ours.task != theirs.task
            and (deadlocks.are_kept_apart(timeline, ours, theirs)
              or (can_wait_together(timeline, ours, theirs)
                and can_wait_together(timeline, theirs, ours)))
        }
    }
  } by {
    guards.exclusion_follows_the_rule(a.guards, b.guards, ours.held, theirs.held)
    crowds.apartness_follows_the_rule(
      groups.roster.crowd(a.crowd),
      groups.roster.crowd(b.crowd),
      ours.task,
      theirs.task,
      timeline,
    )
  }
}
