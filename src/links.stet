// The links that lie on some cycle of locks, each with the group of requests that made it.

import ./groups { GroupId, Groups }
import ./locks { Link, Request, Step }
import ./timeline { Timeline }

// Links are numbered in the order that they were first seen.
pub type LinkId = Size

pub type Links {
  groups: Groups,
  entries: List<Entry>,

  // The links in which each lock is held, and those in which it's wanted.
  pub readonly outgoing: List<List<LinkId>>,
  pub readonly incoming: List<List<LinkId>>,
}

type Entry { link: Link, group: GroupId }

// Locks that lie on a cycle together have the same number in `components`.
pub fn Links.of(requests: Set<Request>, timeline: Timeline, components: [u32]) -> Links {
  var links = Links {
    groups: Groups.new(),
    entries: [],
    outgoing: List.filled(components.size, []),
    incoming: List.filled(components.size, []),
  }

  var sightings = Map<Link, List<(Int, GroupId)>>()
  for request in requests {
    on_cycles =
      request.held.filter(held => components[held.lock] == components[request.wanted.lock])
    if on_cycles.is_empty() { continue }
    group = links.groups.add(request, timeline)
    for held in on_cycles {
      sightings.get_or_insert(Link { held, wanted: request.wanted }, []).push((request.task, group))
    }
  }

  for link, by_task in sightings {
    links.outgoing[link.held.lock].push(links.entries.size)
    links.incoming[link.wanted.lock].push(links.entries.size)
    group = links.groups.add_union(by_task.sorted().map(((_, part)) => part))
    links.entries.push(Entry { link, group })
  }

  links
}

pub fn Links.link(self, id: LinkId) -> Link { @entries[id].link }

// Gives each link of a path a task, so that all of them could be waiting at once, if that can be
// done. It must have been done for the path without its last link.
pub fn Links.with_tasks(self, path: [LinkId]) -> List<Step>? {
  tasks = try @groups.pick(path.map(id => @entries[id].group))
  List.filled_by(path.size, at => Step { task: tasks[at], link: @link(path[at]) })
}
