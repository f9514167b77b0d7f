// The links that lie on some cycle of locks, each with the group of requests that made it.

import ./groups { GroupId, Groups }
import ./guards { Guards }
import ./locks { Link, Request, Step, TaskId }
import ./timeline { Timeline }

// Links are numbered in the order that they were first seen.
pub type LinkId = Size

pub type Links {
  groups: Groups,
  entries: List<Entry>,

  // The links in which each lock is held, and those in which it's wanted.
  pub readonly outgoing: List<List<LinkId>>,
  pub readonly incoming: List<List<LinkId>>,

  // No suspect is longer than this.
  pub readonly length_bound: Int,
}

type Entry { link: Link, group: GroupId }

// Locks that lie on a cycle together have the same number in `components`.
pub fn Links.of(requests: Set<Request>, timeline: Timeline, components: [u32]) -> Links {
  candidates = without_globally_guarded(on_cycles(requests, components), components)
  var links = Links {
    groups: Groups.new(proof_only(timeline)),
    entries: [],
    outgoing: List.filled(components.size, []),
    incoming: List.filled(components.size, []),
    length_bound: length_bound(candidates, components),
  }

  var sightings = Map<Link, List<(Int, GroupId)>>()
  for request in candidates {
    group = links.groups.add(request, timeline)
    for held in request.held {
      if components[held.lock] != components[request.wanted.lock] { continue }
      sightings.get_or_insert(Link { held, wanted: request.wanted }, []).push((request.task, group))
    }
  }

  for link, by_task in sightings {
    links.outgoing[link.held.lock].push(links.entries.size)
    links.incoming[link.wanted.lock].push(links.entries.size)
    group = links.groups.add_union(by_task.sorted().map(((_, part)) => part))
    links.entries.push(Entry { link, group })
  }

  links
}

fn on_cycles(requests: Set<Request>, components: [u32]) -> List<read Request> {
  var kept = List<read Request>()
  for request in requests {
    component = components[request.wanted.lock]
    if request.held.any(held => components[held.lock] == component) { kept.push(request) }
  }

  kept
}

// Leaves out each request that a guard keeps apart from all the others in its component. Code under
// one big lock may nest the rest in every order, and the search would try each pair of its links.
fn without_globally_guarded(
  take requests: List<read Request>,
  components: [u32],
) -> List<read Request> {
  var common = Map<u32, Guards>()
  for request in requests {
    guards = Guards.of(request.held)
    edit so_far = common.get_or_insert(components[request.wanted.lock], guards)
    so_far = so_far.common_with(guards)
  }

  requests.retain(
    request => not Guards.of(request.held).exclude(common[components[request.wanted.lock]])
  )
  requests
}

// A suspect stays in one component, and each of its links needs a task of its own. Each needs a
// lock of its own too, except that two upgrades make do with one.
fn length_bound(requests: [read Request], components: [u32]) -> Int {
  var lock_counts = List.filled(components.size, 0), tasks = Map<u32, Set<TaskId>>()
  for component in components { lock_counts[component] += 1 }
  for request in requests {
    tasks.get_or_insert(components[request.wanted.lock], Set()).add(request.task)
  }

  var bound = 0
  for component, its_tasks in tasks {
    bound = max(bound, min(its_tasks.size, max(lock_counts[component], 2)))
  }

  bound
}

pub fn Links.link(self, id: LinkId) -> Link { @entries[id].link }

// Gives each link of a path a task, so that all of them could be waiting at once, if that can be
// done. It must have been done for the path without its last link.
pub fn Links.with_tasks(self, path: [LinkId]) -> List<Step>? {
  picked = try @groups.pick(path.map(id => @entries[id].group))
  List.filled_by(path.size, at => Step { task: @groups.task_of(picked[at]), link: @link(path[at]) })
}
