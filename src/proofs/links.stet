// Why no link or request that a deadlock needs is left out.

part of links

// Whether the steps are made by these requests, within one component, and each by another task.
spec fn are_candidates(cycle: [Step], requests: [read Request], components: [u32]) -> Bool {
  cycle.size > 0
    and stays_in_one_component(cycle, components)
    and cycle.all_distinct(step => step.request.task)
    and every step in cycle { requests.has(step.request) and step.request.makes(step.link) }
}

// Whether each of these components and tasks is that of a request.
spec fn are_tasks_of(
  tasks: Map<u32, Set<TaskId>>,
  requests: [read Request],
  components: [u32],
) -> Bool {
  every component, its_tasks in tasks {
    components.has(component) and every task in its_tasks {
      any request in requests { request.task == task }
    }
  }
}

// Whether each link is listed with some groups, and each of those is one request that made it.
spec fn are_sightings_in(
  sightings: Map<Link, List<(Int, GroupId)>>,
  requests: [read Request],
  groups: Groups,
) -> Bool {
  every link, by_task in sightings {
    by_task.size > 0 and every (_, part) in by_task {
      part < groups.count()
        and groups.requests(part).size == 1
        and requests.has(groups.requests(part)[0])
        and groups.requests(part)[0].makes(link)
    }
  }
}

// Whether each link that the request makes within a component, by its first `count` holds, is
// listed with it.
spec fn are_all_sighted(
  request: Request,
  count: Int,
  components: [u32],
  sightings: Map<Link, List<(Int, GroupId)>>,
  groups: Groups,
) -> Bool {
  every at, held in request.obstacles() {
    if at < count and components.get(held.lock) == components.get(request.wanted.lock) {
      sightings.get(Link { held, wanted: request.wanted }) is some(by_task)
        and any (_, part) in by_task { groups.requests(part) == [request] }
    }
  }
}

spec fn has_reads(locks: Set<LockId>, holds: [Hold]) -> Bool {
  every hold in holds { hold.mode is :exclusive or locks.has(hold.lock) }
}

spec fn Links.lists(self, link: Link, request: Request) -> Bool {
  any entry in @entries {
    not entry.is_dropped and entry.link == link and @groups.requests(entry.group).has(request)
  }
}

proof fn sighted_step_is_kept(
  step: Step,
  components: [u32],
  sightings: Map<Link, List<(Int, GroupId)>>,
  singles: Groups,
  links: Links,
) {
  require step.request.makes(step.link)
  require components.get(step.link.held.lock) == components.get(step.link.wanted.lock)
  require are_all_sighted(
    step.request,
    step.request.obstacles().size,
    components,
    sightings,
    singles,
  )
  require every link, by_task in sightings {
    every (_, part) in by_task {
      singles.requests(part).size == 1 and links.lists(link, singles.requests(part)[0])
    }
  }

  claim links.has(step)

  prove step.link == Link { held: step.link.held, wanted: step.request.wanted }
  prove step.request.obstacles().has(step.link.held)
  prove sightings.get(step.link) is some(by_task)
    and any (_, part) in by_task { singles.requests(part) == [step.request] }
  prove links.lists(step.link, step.request)
}

spec fn is_lone_in_component(
  request: Request,
  requests: [read Request],
  components: [u32],
  timeline: Timeline,
) -> Bool {
  every other in requests {
    components.get(other.wanted.lock) != components.get(request.wanted.lock)
      or other == request
      or are_kept_apart(timeline, request, other)
  }
}

spec fn is_isolated(
  request: Request,
  requests: [read Request],
  components: [u32],
  timeline: Timeline,
) -> Bool {
  every other in requests {
    components.get(other.wanted.lock) != components.get(request.wanted.lock)
      or not can_wait_together(timeline, request, other)
  }
}

// A request that's isolated among those that were kept can't wait beside the others either.
proof fn isolation_carries_over(
  all: [read Request],
  kept: [read Request],
  components: [u32],
  timeline: Timeline,
) {
  require every request in all {
    kept.has(request) or is_isolated(request, all, components, timeline)
  }

  claim every request in all {
    if is_isolated(request, kept, components, timeline) {
      is_isolated(request, all, components, timeline)
    }
  }

  // Each of the others is isolated, and the rules hold both ways.
  prove every a in all {
    every b in all {
      can_wait_together(timeline, a, b) == can_wait_together(timeline, b, a)
    }
  } by {
    deadlocks.waiting_together_is_mutual(timeline, a, b)
  }
}
