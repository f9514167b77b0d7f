// The links that lie on some cycle of locks, each with the group of requests that made it.

import ./deadlocks { can_all_be_reached, is_recorded }
import ./groups { GroupId, Groups }
import ./guards { Guards }
import ./locks { Link, Request, Step, TaskId }
import ./timeline { Timeline }

// Links are numbered in the order that they were first seen.
pub type LinkId = Size

pub type Links {
  groups: Groups,
  entries: List<Entry>,

  // The links in which each lock is held, and those in which it's wanted.
  pub readonly outgoing: List<List<LinkId>>,
  pub readonly incoming: List<List<LinkId>>,

  // No suspect is longer than this.
  pub readonly length_bound: Size,

  pub readonly requests: ProofOnly<Set<Request>>,
}
  // Each request in a link's group was recorded, and made that link.
  claim every entry in @entries {
    entry.group < @groups.count() and every request in @groups.requests(entry.group) {
      @requests.has(request) and request.makes(entry.link)
    }
  }
  claim @incoming.size == @outgoing.size
  claim every entry in @entries {
    max(entry.link.held.lock, entry.link.wanted.lock) < @outgoing.size
      and not entry.link.held.covers(entry.link.wanted)
  }
  claim every lock, ids in @outgoing {
    ids.size <= @entries.size
      and every id in ids { id < @entries.size and @entries[id].link.held.lock == lock }
  }
  claim every lock, ids in @incoming {
    ids.size <= @entries.size
      and every id in ids { id < @entries.size and @entries[id].link.wanted.lock == lock }
  }
  claim every id, entry in @entries {
    @outgoing[entry.link.held.lock].has(id) and @incoming[entry.link.wanted.lock].has(id)
  }

type Entry { link: Link, group: GroupId }

// Locks that lie on a cycle together have the same number in `components`.
pub fn Links.of(requests: Set<Request>, timeline: Timeline, components: [u32]) -> Links {
  proved require every request in requests {
    timeline.knows(request.task) and request.is_valid(components.size)
  }

  claim identical(result.requests, requests) and identical(result.timeline(), timeline)

  candidates = without_globally_guarded(on_cycles(requests, components), components)
  var groups = Groups.new(proof_only(timeline))
  sightings = find_sightings(candidates, components, timeline, edit groups)
  spec singles = groups
  var links = Links {
    groups,
    entries: [],
    outgoing: List.filled(components.size, []),
    incoming: List.filled(components.size, []),
    length_bound: length_bound(candidates, components),
    requests: proof_only(requests),
  }

  for link, by_task in sightings {
    invariant links.groups.extends(singles)
      and links.outgoing.size == components.size
      and identical(links.requests, requests)

    links.add(link, by_task.sorted().map(((_, part)) => part))
  }

  links
}

// Adds a group for each request, and lists those that made each link, with their tasks.
fn find_sightings(
  requests: [read Request],
  components: [u32],
  timeline: Timeline,
  edit groups: Groups,
) -> Map<Link, List<(Int, GroupId)>> {
  proved require identical(timeline, groups.timeline)
  proved require every request in requests {
    timeline.knows(request.task) and request.is_valid(components.size)
  }

  claim groups.extends(old groups) and are_sightings_in(result, requests, groups)

  var sightings = Map<Link, List<(Int, GroupId)>>()
  for request in requests {
    invariant groups.extends(old groups) and are_sightings_in(sightings, requests, groups)

    group = groups.add(request, timeline)
    for held in request.held {
      invariant are_sightings_in(sightings, requests, groups)

      if components[held.lock] != components[request.wanted.lock] { continue }
      sightings.get_or_insert(Link { held, wanted: request.wanted }, []).push((request.task, group))
    }
  }

  sightings
}

fn Links.add(edit self, link: Link, parts: [GroupId]) {
  proved require parts.size > 0
    and max(link.held.lock, link.wanted.lock) < @outgoing.size
    and not link.held.covers(link.wanted)
  proved require every part in parts {
    part < @groups.count()
      and @groups.requests(part).size == 1
      and @requests.has(@groups.requests(part)[0])
      and @groups.requests(part)[0].makes(link)
  }

  claim @groups.extends(old @groups)
    and @outgoing.size == old @outgoing.size
    and identical(@requests, old @requests)
    and @length_bound == old @length_bound

  @outgoing[link.held.lock].push(@entries.size)
  @incoming[link.wanted.lock].push(@entries.size)
  @entries.push(Entry { link, group: @groups.add_union(parts) })
}

fn on_cycles(requests: Set<Request>, components: [u32]) -> List<read Request> {
  claim every request in result { requests.has(request) }

  var kept = List<read Request>()
  for request in requests {
    component = components[request.wanted.lock]
    if request.held.any(held => components[held.lock] == component) { kept.push(request) }
  }

  kept
}

// Leaves out each request that a guard keeps apart from all the others in its component. Code under
// one big lock may nest the rest in every order, and the search would try each pair of its links.
fn without_globally_guarded(
  take requests: List<read Request>,
  components: [u32],
) -> List<read Request> {
  claim every request in result { requests.has(request) }

  var common = Map<u32, Guards>()
  for request in requests {
    guards = Guards.of(request.held)
    edit so_far = common.get_or_insert(components[request.wanted.lock], guards)
    so_far = so_far.common_with(guards)
  }

  requests.retain(
    request => not Guards.of(request.held).exclude(common[components[request.wanted.lock]])
  )
  requests
}

// A suspect stays in one component, and each of its links needs a task of its own. Each needs a
// lock of its own too, except that two upgrades make do with one.
fn length_bound(requests: [read Request], components: [u32]) -> Size {
  var lock_counts = List.filled(components.size, 0), tasks = Map<u32, Set<TaskId>>()
  for component in components { lock_counts[component] += 1 }
  for request in requests {
    tasks.get_or_insert(components[request.wanted.lock], Set()).add(request.task)
  }

  var bound: Size = 0
  for component, its_tasks in tasks {
    bound = max(bound, min(its_tasks.size, max(lock_counts[component], 2)))
  }

  bound
}

pub fn Links.count(self) -> Size { @entries.size }

pub fn Links.link(self, id: LinkId) -> Link {
  proved require id < @count()

  @entries[id].link
}

// Gives each link of a path a task, so that all of them could be waiting at once, if that can be
// done. It must have been done for the path without its last link.
pub fn Links.with_tasks(self, path: [LinkId]) -> List<Step>? {
  proved require path.size > 0
    and (every id in path { id < @count() })
    and @is_checked(path[..path.size - 1])
  claim if result is some(steps) { @is_checked(path) and @gives_tasks(steps, path) }

  picked = try @groups.pick(path.map(id => @entries[id].group))
  List.filled_by(path.size, at => @groups.step(picked[at], @link(path[at])))
}

pub spec fn Links.timeline(self) -> Timeline { @groups.timeline }

// Whether the steps are the path's links, as made by recorded requests that could all be waiting.
pub spec fn Links.gives_tasks(self, steps: [Step], path: [LinkId]) -> Bool {
  steps.size == path.size and can_all_be_reached(@timeline(), steps) and every at, step in steps {
    path[at] < @count() and step.link == @link(path[at]) and is_recorded(step, @requests)
  }
}

// What `with_tasks` relies on, of a path for which it has found tasks.
pub spec fn Links.is_checked(self, path: [LinkId]) -> Bool {
  every i in 0..path.size {
    path[i] < @count() and every j in 0..path.size {
      i == j
        or (path[j] < @count()
          and @groups.is_checked(@entries[path[i]].group, @entries[path[j]].group))
    }
  }
}

// Whether each link is listed with some groups, and each of those is one request that made it.
spec fn are_sightings_in(
  sightings: Map<Link, List<(Int, GroupId)>>,
  requests: [read Request],
  groups: Groups,
) -> Bool {
  every link, by_task in sightings {
    by_task.size > 0 and every (_, part) in by_task {
      part < groups.count()
        and groups.requests(part).size == 1
        and requests.has(groups.requests(part)[0])
        and groups.requests(part)[0].makes(link)
    }
  }
}
