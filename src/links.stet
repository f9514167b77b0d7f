// The table that the search works from: each link that the candidates made on a cycle of locks,
// with the group of requests that made it.

part proofs/links

import ./candidates { are_candidates, find_candidates }
import ./deadlocks { can_all_be_reached, is_deadlock, is_recorded, never_descends }
import ./groups { GroupId, Groups }
import ./locks { Link, Request, Step, TaskId }
import ./picking { can_choose, pick }
import ./roster { Roster }
import ./schedule { Schedule }
import ./timeline { Timeline }

// Links are numbered in the order that they were first seen.
pub type LinkId = Size

pub type Links {
  pub readonly groups: Groups,
  entries: List<Entry>,

  // The links in which each lock is held, and those in which it's wanted.
  pub readonly outgoing: List<List<LinkId>>,
  pub readonly incoming: List<List<LinkId>>,

  // The links in which each lock is held shared, which are all that a queued writer can wait for.
  pub readonly reading: List<List<LinkId>>,

  pub readonly requests: ProofOnly<Set<Request>>,
}
  // Each request in a link's group was recorded, and made that link.
  claim every entry in @entries {
    entry.group < @groups.count() and every request in @groups.requests(entry.group) {
      @requests.has(request) and request.makes(entry.link)
    }
  }
  claim @incoming.size == @outgoing.size and @reading.size == @outgoing.size
  claim every entry in @entries {
    max(entry.link.held.lock, entry.link.wanted.lock) < @outgoing.size and entry.link.is_valid()
  }
  claim every lock, ids in @outgoing {
    ids.size <= @entries.size
      and every id in ids { id < @entries.size and @entries[id].link.held.lock == lock }
  }
  claim every lock, ids in @incoming {
    ids.size <= @entries.size
      and every id in ids { id < @entries.size and @entries[id].link.wanted.lock == lock }
  }
  claim every id, entry in @entries {
    @outgoing[entry.link.held.lock].has(id) and @incoming[entry.link.wanted.lock].has(id)
  }
  claim every ids in @reading {
    ids.size <= @entries.size and every id in ids { id < @entries.size }
  }
  claim every id, entry in @entries {
    entry.link.held.mode is :exclusive or @reading[entry.link.held.lock].has(id)
  }

// A link is dropped once it's known to be in no suspect.
type Entry { link: Link, group: GroupId, is_dropped: Bool = false }

// Locks that lie on a cycle together have the same number in `components`.
pub fn Links.of(requests: Set<Request>, timeline: Timeline, components: [u32]) -> Links {
  proved require every request in requests {
    timeline.knows(request.task) and timeline.makings.requests.has(request)
  }

  proved require never_descends(requests, components)
    and every component in components { component < components.size }
  claim identical(result.requests, requests) and identical(result.timeline(), timeline)
  claim result.outgoing.size == components.size

  // Nothing that a deadlock needs is left out.
  claim every cycle: List<Step> {
    if is_deadlock(cycle, requests, timeline) {
      every step in cycle { result.has(step) }
    }
  }

  schedule = Schedule.of(timeline)
  candidates = find_candidates(requests, components, timeline, schedule)
  tasks = Set.of(candidates.map(request => request.task).sorted())
  var groups = Groups.new(Roster.of(tasks, timeline), schedule)
  sightings = find_sightings(candidates, components, edit groups)
  spec singles = groups
  var links = Links {
    groups,
    entries: [],
    outgoing: List.filled(components.size, []),
    incoming: List.filled(components.size, []),
    reading: List.filled(components.size, []),
    requests: proof_only(requests),
  }

  for link, by_task in sightings {
    invariant links.groups.extends(singles)
      and links.outgoing.size == components.size
      and identical(links.requests, requests)
    invariant every done, its_sightings in sightings {
      _rest.has(done)
        or every (_, part) in its_sightings { links.lists(done, singles.requests(part)[0]) }
    }

    // The link is one that a recorded request made, so its locks are known.
    spec first = singles.requests(by_task[0].1)[0]
    prove requests.has(first) and first.makes(link) and first.is_valid(components.size)
    links.add(link, by_task.sorted().map(((_, part)) => part))
  }

  prove every cycle: List<Step> {
    if are_candidates(cycle, candidates, components) {
      every step in cycle { links.has(step) }
    }
  } by {
    prove every step in cycle { links.has(step) } by {
      sighted_step_is_kept(step, components, sightings, singles, links)
    }
  }

  links
}

// Adds a group for each request, and lists those that made each link, with their tasks.
fn find_sightings(
  requests: [read Request],
  components: [u32],
  edit groups: Groups,
) -> Map<Link, List<(Int, GroupId)>> {
  proved require every request in requests {
    groups.knows(request.task) and request.is_valid(components.size)
  }

  claim groups.extends(old groups) and are_sightings_in(result, requests, groups)
  claim every request in requests {
    are_all_sighted(request, request.links().size, components, result, groups)
  }

  var sightings = Map<Link, List<(Int, GroupId)>>()
  for at, request in requests {
    invariant groups.extends(old groups) and are_sightings_in(sightings, requests, groups)
    invariant every done in requests[..at] {
      are_all_sighted(done, done.links().size, components, sightings, groups)
    }

    group = groups.add(request)
    for link_at, link in request.links() {
      invariant are_sightings_in(sightings, requests, groups)
      invariant every done in requests[..at] {
        are_all_sighted(done, done.links().size, components, sightings, groups)
      }

      invariant are_all_sighted(request, link_at, components, sightings, groups)

      if components[link.held.lock] != components[link.wanted.lock] { continue }
      sightings.get_or_insert(link, []).push((request.task, group))
    }
  }

  sightings
}

fn Links.add(edit self, link: Link, parts: [GroupId]) {
  proved require parts.size > 0
    and max(link.held.lock, link.wanted.lock) < @outgoing.size
    and link.is_valid()
  proved require every part in parts {
    part < @groups.count()
      and @groups.requests(part).size == 1
      and @requests.has(@groups.requests(part)[0])
      and @groups.requests(part)[0].makes(link)
  }

  claim @groups.extends(old @groups)
    and @outgoing.size == old @outgoing.size
    and identical(@requests, old @requests)

  claim every part in parts { @lists(link, (old @groups).requests(part)[0]) }
  claim every other: Link, request: Request {
    if (old self).lists(other, request) { @lists(other, request) }
  }

  @outgoing[link.held.lock].push(@entries.size)
  @incoming[link.wanted.lock].push(@entries.size)
  if link.held.mode is :shared { @reading[link.held.lock].push(@entries.size) }
  @entries.push(Entry { link, group: @groups.add_union(parts) })
}

pub fn Links.count(self) -> Size { @entries.size }

pub fn Links.link(self, id: LinkId) -> Link {
  proved require id < @count()

  @entries[id].link
}

// Sorts some links into lists, by a key of each.
pub fn Links.by_key<K: Key + Plain>(
  self,
  ids: [LinkId],
  key: pure fn(Link) -> K,
) -> Map<K, List<LinkId>> {
  proved require every id in ids { id < @count() }
  claim every id in ids {
    result.get(key(@link(id))) is some(listed) and listed.has(id)
  }

  claim every _, listed in result {
    listed.size > 0 and every id in listed { ids.has(id) }
  }

  var lists = Map<K, List<LinkId>>()
  for at, id in ids {
    invariant every done in ids[..at] {
      lists.get(key(@link(done))) is some(listed) and listed.has(done)
    }

    invariant every _, listed in lists {
      listed.size > 0 and every one in listed { ids.has(one) }
    }

    lists.get_or_insert(key(@link(id)), []).push(id)
  }

  lists
}

// The group of the requests that made the link.
pub fn Links.group(self, id: LinkId) -> GroupId {
  proved require id < @count()
  claim result < @groups.count()

  @entries[id].group
}

pub fn Links.join_groups(edit self, parts: [GroupId]) -> GroupId {
  proved require parts.size > 0 and every part in parts { part < @groups.count() }
  claim @extends(old self) and result < @groups.count()
  claim every part in parts {
    every request in (old @groups).requests(part) { @groups.requests(result).has(request) }
  }

  @groups.add_union(parts.sorted_by(part => @groups.first_task(part)))
}

// Drops each other link, so that no path is given tasks if it ends with one.
pub fn Links.keep_only(edit self, is_kept: [Bool]) {
  proved require is_kept.size == @count()
  claim identical(self, Links { ..old self, entries: @entries }) and @count() == (old self).count()
  claim every id in 0..@count() { @link(id) == (old self).link(id) }
  claim every id: LinkId, step: Step {
    if (old self).stands_for(id, step) and is_kept[id] { @stands_for(id, step) }
  }

  for id, kept in is_kept { @entries[id].is_dropped = not kept }
}

// The link, as made by the first of its tasks.
pub fn Links.first_step(self, id: LinkId) -> Step {
  proved require id < @count()
  claim result.link == @link(id) and is_recorded(result, @requests)

  @groups.step(@entries[id].group, @link(id))
}

// The tasks that made these links, or else `enough` of them.
pub fn Links.tasks(self, ids: [LinkId], enough: Size) -> Set<TaskId> {
  proved require every id in ids { id < @count() }
  claim result.size >= enough or every id in ids {
    every step: Step { not @stands_for(id, step) or result.has(step.request.task) }
  }

  var tasks = Set<TaskId>()
  for at, id in ids {
    invariant tasks.size >= enough or every done in ids[..at] {
      every request in @groups.requests(@entries[done].group) { tasks.has(request.task) }
    }

    @groups.add_tasks(@entries[id].group, edit tasks, enough)
  }

  tasks
}

// Gives each link of a path a task, so that all of them could be waiting at once, if that can be
// done. It must have been done for the path without its last link.
pub fn Links.with_tasks(self, path: [LinkId]) -> List<Step>? {
  proved require path.size > 0
    and (every id in path { id < @count() })
    and @is_checked(path[..path.size - 1])
  claim if result is some(steps) { @is_checked(path) and @gives_tasks(steps, path) }

  claim every cycle: List<Step> {
    if @leads_into(path, cycle) and can_all_be_reached(@timeline(), cycle) { result is not none }
  }

  if @entries[path[path.size - 1]].is_dropped { return none }
  groups = path.map(id => @entries[id].group)
  prove every cycle: List<Step> {
    if @leads_into(path, cycle) and can_all_be_reached(@timeline(), cycle) {
      can_choose(@groups, cycle[..path.size].map(step => step.request), groups)
    }
  }

  picked = try pick(@groups, groups)
  List.filled_by(path.size, at => @groups.step(picked[at], @link(path[at])))
}

pub spec fn Links.timeline(self) -> Timeline { @groups.timeline() }

// Whether the steps are the path's links, as made by recorded requests that could all be waiting.
pub spec fn Links.gives_tasks(self, steps: [Step], path: [LinkId]) -> Bool {
  steps.size == path.size and can_all_be_reached(@timeline(), steps) and every at, step in steps {
    path[at] < @count() and step.link == @link(path[at]) and is_recorded(step, @requests)
  }
}

// What `with_tasks` relies on, of a path for which it has found tasks.
pub spec fn Links.is_checked(self, path: [LinkId]) -> Bool {
  every i in 0..path.size {
    path[i] < @count() and every j in 0..path.size {
      i == j
        or (path[j] < @count()
          and @groups.is_checked(@entries[path[i]].group, @entries[path[j]].group))
    }
  }
}

pub spec fn Links.has(self, step: Step) -> Bool {
  any id in 0..@count() { @stands_for(id, step) }
}

// Whether it's the same but for some more groups.
pub spec fn Links.extends(self, earlier: Links) -> Bool {
  @groups.extends(earlier.groups)
    and identical(@entries, earlier.entries)
    and identical(@requests, earlier.requests)
}

// Whether it's a ring, and could deadlock.
pub spec fn Links.is_ring(self, cycle: [Step]) -> Bool { deadlocks.is_ring(cycle, @timeline()) }

// Whether the step is that link, as made by one of the requests in its group.
pub spec fn Links.stands_for(self, id: Int, step: Step) -> Bool {
  0 <= id < @count()
    and not @entries[id].is_dropped
    and @entries[id].link == step.link
    and @groups.requests(@entries[id].group).has(step.request)
}

// Whether the cycle starts with the path's links.
pub spec fn Links.leads_into(self, path: [LinkId], cycle: [Step]) -> Bool {
  path.size <= cycle.size and every at, id in path { @stands_for(id, cycle[at]) }
}
