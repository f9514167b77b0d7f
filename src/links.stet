// The links that lie on some cycle of locks, each with the group of requests that made it.

part proofs/links

import ./deadlocks {
  are_kept_apart, can_all_be_reached, can_wait_together, is_deadlock, is_recorded, never_descends,
  ran_in_turn, share_a_guard, stays_in_one_component,
}
import ./groups { GroupId, Groups }
import ./guards { Guards }
import ./locks { Hold, Link, LockId, Request, Step, TaskId }
import ./lone_requests { find_lone_requests }
import ./loners { are_loners, find_loners }
import ./roster { Roster }
import ./schedule { Schedule, suits }
import ./timeline { Timeline }

// Links are numbered in the order that they were first seen.
pub type LinkId = Size

// What one rule leaves out can let another leave out more. Stopping costs time later, but changes
// no answer.
const most_rounds = 3

pub type Links {
  pub readonly groups: Groups,
  entries: List<Entry>,

  // The links in which each lock is held, and those in which it's wanted.
  pub readonly outgoing: List<List<LinkId>>,
  pub readonly incoming: List<List<LinkId>>,

  // The links in which each lock is held shared, which are all that a queued writer can wait for.
  pub readonly reading: List<List<LinkId>>,

  pub readonly requests: ProofOnly<Set<Request>>,
}
  // Each request in a link's group was recorded, and made that link.
  claim every entry in @entries {
    entry.group < @groups.count() and every request in @groups.requests(entry.group) {
      @requests.has(request) and request.makes(entry.link)
    }
  }
  claim @incoming.size == @outgoing.size and @reading.size == @outgoing.size
  claim every entry in @entries {
    max(entry.link.held.lock, entry.link.wanted.lock) < @outgoing.size and entry.link.is_valid()
  }
  claim every lock, ids in @outgoing {
    ids.size <= @entries.size
      and every id in ids { id < @entries.size and @entries[id].link.held.lock == lock }
  }
  claim every lock, ids in @incoming {
    ids.size <= @entries.size
      and every id in ids { id < @entries.size and @entries[id].link.wanted.lock == lock }
  }
  claim every id, entry in @entries {
    @outgoing[entry.link.held.lock].has(id) and @incoming[entry.link.wanted.lock].has(id)
  }
  claim every ids in @reading {
    ids.size <= @entries.size and every id in ids { id < @entries.size }
  }
  claim every id, entry in @entries {
    entry.link.held.mode is :exclusive or @reading[entry.link.held.lock].has(id)
  }

// A link is dropped once it's known to be in no suspect.
type Entry { link: Link, group: GroupId, is_dropped: Bool = false }

// Locks that lie on a cycle together have the same number in `components`.
pub fn Links.of(requests: Set<Request>, timeline: Timeline, components: [u32]) -> Links {
  proved require every request in requests {
    timeline.knows(request.task) and timeline.makings.requests.has(request)
  }

  proved require never_descends(requests, components)
    and every component in components { component < components.size }
  claim identical(result.requests, requests) and identical(result.timeline(), timeline)
  claim result.outgoing.size == components.size

  // Nothing that a deadlock needs is left out.
  claim every cycle: List<Step> {
    if is_deadlock(cycle, requests, timeline) {
      every step in cycle { result.has(step) }
    }
  }

  schedule = Schedule.of(timeline)
  candidates = find_candidates(requests, components, timeline, schedule)
  tasks = Set.of(candidates.map(request => request.task).sorted())
  var groups = Groups.new(Roster.of(tasks, timeline), schedule)
  sightings = find_sightings(candidates, components, edit groups)
  spec singles = groups
  var links = Links {
    groups,
    entries: [],
    outgoing: List.filled(components.size, []),
    incoming: List.filled(components.size, []),
    reading: List.filled(components.size, []),
    requests: proof_only(requests),
  }

  for link, by_task in sightings {
    invariant links.groups.extends(singles)
      and links.outgoing.size == components.size
      and identical(links.requests, requests)
    invariant every done, its_sightings in sightings {
      _rest.has(done)
        or every (_, part) in its_sightings { links.lists(done, singles.requests(part)[0]) }
    }

    // The link is one that a recorded request made, so its locks are known.
    spec first = singles.requests(by_task[0].1)[0]
    prove requests.has(first) and first.makes(link) and first.is_valid(components.size)
    links.add(link, by_task.sorted().map(((_, part)) => part))
  }

  prove every cycle: List<Step> {
    if are_candidates(cycle, candidates, components) {
      every step in cycle { links.has(step) }
    }
  } by {
    prove every step in cycle { links.has(step) } by {
      sighted_step_is_kept(step, components, sightings, singles, links)
    }
  }

  links
}

// The requests that may be part of a deadlock.
fn find_candidates(
  requests: Set<Request>,
  components: [u32],
  timeline: Timeline,
  schedule: Schedule?,
) -> List<read Request> {
  // Borrowing from the schedule too would make `Links.of` copy it.
  from requests, components, timeline
  proved require every request in requests {
    timeline.knows(request.task) and timeline.makings.requests.has(request)
  }

  proved require never_descends(requests, components) and suits(schedule, timeline)
  claim every request in result { requests.has(request) }
  claim every cycle: List<Step> {
    if is_deadlock(cycle, requests, timeline) { are_candidates(cycle, result, components) }
  }

  // A deadlock has two holders, unless it's just a repeated read and a queued writer. So holders
  // are first judged among themselves, or one writer that ran beside them all would keep them all
  // in.
  cyclic = on_cycles(requests, components)
  spec nested = cyclic
  rereads = cyclic.filter(request => request.is_reread())
  holders = without_isolated(cyclic, components, timeline, schedule)
  waiters = holders.filter(request => not request.is_reread()) + rereads
  writers = queued_between(waiters, requests)
  spec kept_holders = holders
  spec kept_waiters = waiters
  spec kept_writers = writers
  candidates = if writers.is_empty() {
    holders
  } else {
    without_isolated(waiters + writers, components, timeline, schedule)
  }

  prove every cycle: List<Step> {
    if is_deadlock(cycle, requests, timeline) { are_candidates(cycle, candidates, components) }
  } by {
    deadlocks.deadlock_stays_level(cycle, requests, timeline, components)
    prove every step in cycle { step.link.is_queued() or nested.has(step.request) }
    prove every at, step in cycle {
      step.link.is_queued()
        or deadlocks.holder_after(cycle, at) == at
        or kept_holders.has(step.request)
    } by {
      deadlocks.leads_to_a_holder(cycle, at)
    }

    prove every at, step in cycle { step.link.is_queued() or kept_waiters.has(step.request) } by {
      deadlocks.leads_to_a_holder(cycle, at)

      // A holder that only waits for itself, by way of a writer, is reading again.
      prove deadlocks.holder_after(cycle, at) != at
        or step.link.is_queued()
        or step.request.is_reread()
    }

    prove every at, step in cycle {
      not step.link.is_queued() or kept_writers.has(step.request)
    } by {
      reader = cycle[deadlocks.before(cycle, at)]
      holder = cycle[deadlocks.after(cycle, at)]
      prove deadlocks.is_held_up_by(reader.link, step.link)
        and deadlocks.is_held_up_by(step.link, holder.link)
    }

    prove every at, step in cycle { candidates.has(step.request) } by {
      // It can wait beside the next step, so it isn't isolated.
      other = cycle[deadlocks.after(cycle, at)]
      prove can_wait_together(timeline, step.request, other.request)
    }
  }

  candidates
}

// Leaves out some requests that can't wait beside any other in their component.
fn without_isolated(
  take requests: List<read Request>,
  components: [u32],
  timeline: Timeline,
  schedule: Schedule?,
) -> List<read Request> {
  from requests, components, timeline
  proved require suits(schedule, timeline)
  proved require every request in requests {
    request.wanted.lock < components.size
      and timeline.knows(request.task)
      and timeline.makings.requests.has(request)
  }

  claim every request in result { (old requests).has(request) }
  claim every request in old requests {
    result.has(request) or is_isolated(request, old requests, components, timeline)
  }

  for _ in 0..most_rounds {
    invariant every request in requests { (old requests).has(request) }
    invariant every request in old requests {
      requests.has(request) or is_isolated(request, old requests, components, timeline)
    }

    count = requests.size
    spec earlier = requests
    requests = after_each_rule(requests, components, timeline, schedule)
    proof isolation_carries_over(old requests, earlier, components, timeline)
    if requests.size == count { break }
  }

  requests
}

// One round of that.
fn after_each_rule(
  take requests: List<read Request>,
  components: [u32],
  timeline: Timeline,
  schedule: Schedule?,
) -> List<read Request> {
  from requests, components, timeline
  proved require suits(schedule, timeline)
  proved require every request in requests {
    request.wanted.lock < components.size
      and timeline.knows(request.task)
      and timeline.makings.requests.has(request)
  }

  claim every request in result { (old requests).has(request) }
  claim every request in old requests {
    result.has(request) or is_isolated(request, old requests, components, timeline)
  }

  kept = without_globally_guarded(without_loners(requests, components, timeline), components)
  if schedule is some(known) { without_lone_requests(kept, components, known) } else { kept }
}

// Adds a group for each request, and lists those that made each link, with their tasks.
fn find_sightings(
  requests: [read Request],
  components: [u32],
  edit groups: Groups,
) -> Map<Link, List<(Int, GroupId)>> {
  proved require every request in requests {
    groups.knows(request.task) and request.is_valid(components.size)
  }

  claim groups.extends(old groups) and are_sightings_in(result, requests, groups)
  claim every request in requests {
    are_all_sighted(request, request.obstacles().size, components, result, groups)
  }

  var sightings = Map<Link, List<(Int, GroupId)>>()
  for at, request in requests {
    invariant groups.extends(old groups) and are_sightings_in(sightings, requests, groups)
    invariant every done in requests[..at] {
      are_all_sighted(done, done.obstacles().size, components, sightings, groups)
    }

    group = groups.add(request)
    for held_at, held in request.obstacles() {
      invariant are_sightings_in(sightings, requests, groups)
      invariant every done in requests[..at] {
        are_all_sighted(done, done.obstacles().size, components, sightings, groups)
      }

      invariant are_all_sighted(request, held_at, components, sightings, groups)

      if components[held.lock] != components[request.wanted.lock] { continue }
      sightings.get_or_insert(Link { held, wanted: request.wanted }, []).push((request.task, group))
    }
  }

  sightings
}

fn Links.add(edit self, link: Link, parts: [GroupId]) {
  proved require parts.size > 0
    and max(link.held.lock, link.wanted.lock) < @outgoing.size
    and link.is_valid()
  proved require every part in parts {
    part < @groups.count()
      and @groups.requests(part).size == 1
      and @requests.has(@groups.requests(part)[0])
      and @groups.requests(part)[0].makes(link)
  }

  claim @groups.extends(old @groups)
    and @outgoing.size == old @outgoing.size
    and identical(@requests, old @requests)

  claim every part in parts { @lists(link, (old @groups).requests(part)[0]) }
  claim every other: Link, request: Request {
    if (old self).lists(other, request) { @lists(other, request) }
  }

  @outgoing[link.held.lock].push(@entries.size)
  @incoming[link.wanted.lock].push(@entries.size)
  if link.held.mode is :shared { @reading[link.held.lock].push(@entries.size) }
  @entries.push(Entry { link, group: @groups.add_union(parts) })
}

// The nested acquisitions that lie on a cycle of locks.
fn on_cycles(requests: Set<Request>, components: [u32]) -> List<read Request> {
  proved require every request in requests { request.is_valid(components.size) }
  claim every request in result { requests.has(request) }
  claim every request in requests {
    if not request.is_queued
        and any held in request.held { components[held.lock] == components[request.wanted.lock] } {
      result.has(request)
    }
  }

  var kept = List<read Request>()
  for request in requests {
    if request.is_queued { continue }
    component = components[request.wanted.lock]
    if request.held.any(held => components[held.lock] == component) { kept.push(request) }
  }

  kept
}

// The writers that are queued for a lock which one of `nested` wants shared, and one holds shared.
fn queued_between(nested: [read Request], requests: Set<Request>) -> List<read Request> {
  claim every request in result { requests.has(request) }
  claim every request in requests {
    lock = request.wanted.lock
    if request.is_queued
        and (any reader in nested { reader.wanted.lock == lock and reader.wanted.mode is :shared })
        and any holder in nested {
          any hold in holder.held { hold.lock == lock and hold.mode is :shared }
        } {
      result.has(request)
    }
  }

  var wanted = Set<LockId>(), held = Set<LockId>()
  for at, request in nested {
    invariant every done in nested[..at] {
      (done.wanted.mode is :exclusive or wanted.has(done.wanted.lock))
        and has_reads(held, done.held)
    }

    if request.wanted.mode is :shared { wanted.add(request.wanted.lock) }
    for held_at, hold in request.held {
      invariant every done in nested[..at] { has_reads(held, done.held) }
      invariant has_reads(held, request.held[..held_at])

      if hold.mode is :shared { held.add(hold.lock) }
    }
  }

  var writers = List<read Request>()
  for request in requests {
    invariant every done in requests {
      _rest.has(done)
        or writers.has(done)
        or not (done.is_queued and wanted.has(done.wanted.lock) and held.has(done.wanted.lock))
    }

    lock = request.wanted.lock
    if request.is_queued and wanted.has(lock) and held.has(lock) { writers.push(request) }
  }

  writers
}

// Leaves out each request whose task ran in turn with all the others in its component. Such a task
// may close countless cycles, and the search might only come to it at the end of each.
fn without_loners(
  take requests: List<read Request>,
  components: [u32],
  timeline: Timeline,
) -> List<read Request> {
  proved require every request in requests {
    request.wanted.lock < components.size and timeline.knows(request.task)
  }

  claim every request in result { requests.has(request) }
  claim every request in requests {
    result.has(request) or every other in requests {
      components[other.wanted.lock] != components[request.wanted.lock]
        or other.task == request.task
        or ran_in_turn(timeline, request.task, other.task)
    }
  }

  // A few tasks with many runs may make any number of components, so each team is judged once.
  var by_team = Map<List<TaskId>, Set<TaskId>>(), loners = Map<u32, Set<TaskId>>()
  teams = tasks_by_component(requests, components)
  for component, tasks in teams {
    invariant every team, found in by_team { are_loners(found, team, timeline) }
    invariant every done, done_tasks in teams {
      _rest.has(done)
        or (loners.get(done) is some(found) and are_loners(found, done_tasks.keys(), timeline))
    }

    team = tasks.keys().sorted()
    loners[component] = by_team.get_or_insert_by(team, () => find_loners(team, timeline))
  }

  requests.retain(request => not loners[components[request.wanted.lock]].has(request.task))
  requests
}

// The same of each request that starts and joins keep apart from all the others in its component.
fn without_lone_requests(
  take requests: List<read Request>,
  components: [u32],
  schedule: Schedule,
) -> List<read Request> {
  from requests
  proved require every request in requests {
    request.wanted.lock < components.size and schedule.timeline.makings.requests.has(request)
  }

  claim every request in result { requests.has(request) }
  claim every request in requests {
    result.has(request) or is_lone_in_component(request, requests, components, schedule.timeline)
  }

  var lone = Set<Request>()
  for component, team in requests.group_by(request => components.get(request.wanted.lock)) {
    invariant every request in lone {
      is_lone_in_component(request, requests, components, schedule.timeline)
    }

    prove every request in team {
      requests.has(request) and components.get(request.wanted.lock) == component
    }

    prove every request in requests {
      components.get(request.wanted.lock) != component or team.has(request)
    }

    for request in find_lone_requests(team, schedule) {
      invariant every found in lone {
        is_lone_in_component(found, requests, components, schedule.timeline)
      }

      lone.add(request)
    }
  }

  requests.retain(request => not lone.has(request))
  requests
}

fn tasks_by_component(requests: [read Request], components: [u32]) -> Map<u32, Set<TaskId>> {
  proved require every request in requests { request.wanted.lock < components.size }
  claim are_tasks_of(result, requests, components)
  claim every request in requests {
    result.get(components[request.wanted.lock]) is some(tasks) and tasks.has(request.task)
  }

  var tasks = Map<u32, Set<TaskId>>()
  for at, request in requests {
    invariant are_tasks_of(tasks, requests, components)
    invariant every done in requests[..at] {
      tasks.get(components[done.wanted.lock]) is some(its_tasks) and its_tasks.has(done.task)
    }

    tasks.get_or_insert(components[request.wanted.lock], Set()).add(request.task)
  }

  tasks
}

// Leaves out each request that a guard keeps apart from all the others in its component. Code under
// one big lock may nest the rest in every order, and the search would try each pair of its links.
fn without_globally_guarded(
  take requests: List<read Request>,
  components: [u32],
) -> List<read Request> {
  proved require every request in requests { request.wanted.lock < components.size }
  claim every request in result { requests.has(request) }
  claim every request in requests {
    result.has(request) or every other in requests {
      components[other.wanted.lock] != components[request.wanted.lock]
        or share_a_guard(request.held, other.held)
    }
  }

  var common = Map<u32, Guards>()
  for at, request in requests {
    invariant every done in requests[..at] {
      common.get(components[done.wanted.lock]) is some(shared) and shared.are_held_by(done.held)
    }

    own = Guards.of(request.held)
    edit so_far = common.get_or_insert(components[request.wanted.lock], own)
    so_far = so_far.common_with(own)
  }

  requests.retain(request => not is_guarded_by(request, common[components[request.wanted.lock]]))
  requests
}

fn is_guarded_by(request: Request, common: Guards) -> Bool {
  claim every held: List<Hold> {
    if result and common.are_held_by(held) { share_a_guard(request.held, held) }
  }

  Guards.of(request.held).exclude(common)
}

pub fn Links.count(self) -> Size { @entries.size }

pub fn Links.link(self, id: LinkId) -> Link {
  proved require id < @count()

  @entries[id].link
}

// Sorts some links into lists, by a key of each.
pub fn Links.by_key<K: Key + Plain>(
  self,
  ids: [LinkId],
  key: pure fn(Link) -> K,
) -> Map<K, List<LinkId>> {
  proved require every id in ids { id < @count() }
  claim every id in ids {
    result.get(key(@link(id))) is some(listed) and listed.has(id)
  }

  claim every _, listed in result {
    listed.size > 0 and every id in listed { ids.has(id) }
  }

  var lists = Map<K, List<LinkId>>()
  for at, id in ids {
    invariant every done in ids[..at] {
      lists.get(key(@link(done))) is some(listed) and listed.has(done)
    }

    invariant every _, listed in lists {
      listed.size > 0 and every one in listed { ids.has(one) }
    }

    lists.get_or_insert(key(@link(id)), []).push(id)
  }

  lists
}

// The group of the requests that made the link.
pub fn Links.group(self, id: LinkId) -> GroupId {
  proved require id < @count()
  claim result < @groups.count()

  @entries[id].group
}

pub fn Links.join_groups(edit self, parts: [GroupId]) -> GroupId {
  proved require parts.size > 0 and every part in parts { part < @groups.count() }
  claim @extends(old self) and result < @groups.count()
  claim every part in parts {
    every request in (old @groups).requests(part) { @groups.requests(result).has(request) }
  }

  @groups.add_union(parts.sorted_by(part => @groups.first_task(part)))
}

// Drops each other link, so that no path is given tasks if it ends with one.
pub fn Links.keep_only(edit self, is_kept: [Bool]) {
  proved require is_kept.size == @count()
  claim identical(self, Links { ..old self, entries: @entries }) and @count() == (old self).count()
  claim every id in 0..@count() { @link(id) == (old self).link(id) }
  claim every id: LinkId, step: Step {
    if (old self).stands_for(id, step) and is_kept[id] { @stands_for(id, step) }
  }

  for id, kept in is_kept { @entries[id].is_dropped = not kept }
}

// The link, as made by the first of its tasks.
pub fn Links.first_step(self, id: LinkId) -> Step {
  proved require id < @count()
  claim result.link == @link(id) and is_recorded(result, @requests)

  @groups.step(@entries[id].group, @link(id))
}

// The tasks that made these links, or else `enough` of them.
pub fn Links.tasks(self, ids: [LinkId], enough: Size) -> Set<TaskId> {
  proved require every id in ids { id < @count() }
  claim result.size >= enough or every id in ids {
    every step: Step { not @stands_for(id, step) or result.has(step.request.task) }
  }

  var tasks = Set<TaskId>()
  for at, id in ids {
    invariant tasks.size >= enough or every done in ids[..at] {
      every request in @groups.requests(@entries[done].group) { tasks.has(request.task) }
    }

    @groups.add_tasks(@entries[id].group, edit tasks, enough)
  }

  tasks
}

// Gives each link of a path a task, so that all of them could be waiting at once, if that can be
// done. It must have been done for the path without its last link.
pub fn Links.with_tasks(self, path: [LinkId]) -> List<Step>? {
  proved require path.size > 0
    and (every id in path { id < @count() })
    and @is_checked(path[..path.size - 1])
  claim if result is some(steps) { @is_checked(path) and @gives_tasks(steps, path) }

  claim every cycle: List<Step> {
    if @leads_into(path, cycle) and can_all_be_reached(@timeline(), cycle) { result is not none }
  }

  if @entries[path[path.size - 1]].is_dropped { return none }
  groups = path.map(id => @entries[id].group)
  prove every cycle: List<Step> {
    if @leads_into(path, cycle) and can_all_be_reached(@timeline(), cycle) {
      @groups.can_choose(cycle[..path.size].map(step => step.request), groups)
    }
  }

  picked = try @groups.pick(groups)
  List.filled_by(path.size, at => @groups.step(picked[at], @link(path[at])))
}

pub spec fn Links.timeline(self) -> Timeline { @groups.timeline() }

// Whether the steps are the path's links, as made by recorded requests that could all be waiting.
pub spec fn Links.gives_tasks(self, steps: [Step], path: [LinkId]) -> Bool {
  steps.size == path.size and can_all_be_reached(@timeline(), steps) and every at, step in steps {
    path[at] < @count() and step.link == @link(path[at]) and is_recorded(step, @requests)
  }
}

// What `with_tasks` relies on, of a path for which it has found tasks.
pub spec fn Links.is_checked(self, path: [LinkId]) -> Bool {
  every i in 0..path.size {
    path[i] < @count() and every j in 0..path.size {
      i == j
        or (path[j] < @count()
          and @groups.is_checked(@entries[path[i]].group, @entries[path[j]].group))
    }
  }
}

pub spec fn Links.has(self, step: Step) -> Bool {
  any id in 0..@count() { @stands_for(id, step) }
}

// Whether it's the same but for some more groups.
pub spec fn Links.extends(self, earlier: Links) -> Bool {
  @groups.extends(earlier.groups)
    and identical(@entries, earlier.entries)
    and identical(@requests, earlier.requests)
}

// Whether it's a ring, and could deadlock.
pub spec fn Links.is_ring(self, cycle: [Step]) -> Bool { deadlocks.is_ring(cycle, @timeline()) }

// Whether the step is that link, as made by one of the requests in its group.
pub spec fn Links.stands_for(self, id: Int, step: Step) -> Bool {
  0 <= id < @count()
    and not @entries[id].is_dropped
    and @entries[id].link == step.link
    and @groups.requests(@entries[id].group).has(step.request)
}

// Whether the cycle starts with the path's links.
pub spec fn Links.leads_into(self, path: [LinkId], cycle: [Step]) -> Bool {
  path.size <= cycle.size and every at, id in path { @stands_for(id, cycle[at]) }
}
