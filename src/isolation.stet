// Leaves out the requests that can't wait beside any other in their component.

import ./deadlocks { are_kept_apart, can_wait_together, ran_in_turn, share_a_guard }
import ./guards { Guards }
import ./locks { Hold, Request, TaskId }
import ./lone_requests { find_lone_requests }
import ./loners { are_loners, find_loners }
import ./schedule { Schedule, suits }
import ./timeline { Timeline }

// What one rule leaves out can let another leave out more. Stopping costs time later, but changes
// no answer.
const most_rounds = 3

// Leaves out some requests that can't wait beside any other in their component.
pub fn without_isolated(
  take requests: List<read Request>,
  components: [u32],
  timeline: Timeline,
  schedule: Schedule?,
) -> List<read Request> {
  from requests, components, timeline
  proved require suits(schedule, timeline)
  proved require every request in requests {
    request.wanted.lock < components.size
      and timeline.knows(request.task)
      and timeline.makings.requests.has(request)
  }

  claim every request in result { (old requests).has(request) }
  claim every request in old requests {
    result.has(request) or is_isolated(request, old requests, components, timeline)
  }

  for _ in 0..most_rounds {
    invariant every request in requests { (old requests).has(request) }
    invariant every request in old requests {
      requests.has(request) or is_isolated(request, old requests, components, timeline)
    }

    count = requests.size
    spec earlier = requests
    requests = after_each_rule(requests, components, timeline, schedule)
    proof isolation_carries_over(old requests, earlier, components, timeline)
    if requests.size == count { break }
  }

  requests
}

// One round of that.
fn after_each_rule(
  take requests: List<read Request>,
  components: [u32],
  timeline: Timeline,
  schedule: Schedule?,
) -> List<read Request> {
  from requests, components, timeline
  proved require suits(schedule, timeline)
  proved require every request in requests {
    request.wanted.lock < components.size
      and timeline.knows(request.task)
      and timeline.makings.requests.has(request)
  }

  claim every request in result { (old requests).has(request) }
  claim every request in old requests {
    result.has(request) or is_isolated(request, old requests, components, timeline)
  }

  kept = without_globally_guarded(without_loners(requests, components, timeline), components)
  if schedule is some(known) { without_lone_requests(kept, components, known) } else { kept }
}

// Leaves out each request whose task ran in turn with all the others in its component. Such a task
// may close countless cycles, and the search might only come to it at the end of each.
fn without_loners(
  take requests: List<read Request>,
  components: [u32],
  timeline: Timeline,
) -> List<read Request> {
  proved require every request in requests {
    request.wanted.lock < components.size and timeline.knows(request.task)
  }

  claim every request in result { requests.has(request) }
  claim every request in requests {
    result.has(request) or every other in requests {
      components[other.wanted.lock] != components[request.wanted.lock]
        or other.task == request.task
        or ran_in_turn(timeline, request.task, other.task)
    }
  }

  // A few tasks with many runs may make any number of components, so each team is judged once.
  var by_team = Map<List<TaskId>, Set<TaskId>>(), loners = Map<u32, Set<TaskId>>()
  teams = tasks_by_component(requests, components)
  for component, tasks in teams {
    invariant every team, found in by_team { are_loners(found, team, timeline) }
    invariant every done, done_tasks in teams {
      _rest.has(done)
        or (loners.get(done) is some(found) and are_loners(found, done_tasks.keys(), timeline))
    }

    team = tasks.keys().sorted()
    loners[component] = by_team.get_or_insert_by(team, () => find_loners(team, timeline))
  }

  requests.retain(request => not loners[components[request.wanted.lock]].has(request.task))
  requests
}

// The same of each request that starts and joins keep apart from all the others in its component.
fn without_lone_requests(
  take requests: List<read Request>,
  components: [u32],
  schedule: Schedule,
) -> List<read Request> {
  from requests
  proved require every request in requests {
    request.wanted.lock < components.size and schedule.timeline.makings.requests.has(request)
  }

  claim every request in result { requests.has(request) }
  claim every request in requests {
    result.has(request) or is_lone_in_component(request, requests, components, schedule.timeline)
  }

  var lone = Set<Request>()
  for component, team in requests.group_by(request => components.get(request.wanted.lock)) {
    invariant every request in lone {
      is_lone_in_component(request, requests, components, schedule.timeline)
    }

    prove every request in team {
      requests.has(request) and components.get(request.wanted.lock) == component
    }

    prove every request in requests {
      components.get(request.wanted.lock) != component or team.has(request)
    }

    for request in find_lone_requests(team, schedule) {
      invariant every found in lone {
        is_lone_in_component(found, requests, components, schedule.timeline)
      }

      lone.add(request)
    }
  }

  requests.retain(request => not lone.has(request))
  requests
}

fn tasks_by_component(requests: [read Request], components: [u32]) -> Map<u32, Set<TaskId>> {
  proved require every request in requests { request.wanted.lock < components.size }
  claim are_tasks_of(result, requests, components)
  claim every request in requests {
    result.get(components[request.wanted.lock]) is some(tasks) and tasks.has(request.task)
  }

  var tasks = Map<u32, Set<TaskId>>()
  for at, request in requests {
    invariant are_tasks_of(tasks, requests, components)
    invariant every done in requests[..at] {
      tasks.get(components[done.wanted.lock]) is some(its_tasks) and its_tasks.has(done.task)
    }

    tasks.get_or_insert(components[request.wanted.lock], Set()).add(request.task)
  }

  tasks
}

// Leaves out each request that a guard keeps apart from all the others in its component. Code under
// one big lock may nest the rest in every order, and the search would try each pair of its links.
fn without_globally_guarded(
  take requests: List<read Request>,
  components: [u32],
) -> List<read Request> {
  proved require every request in requests { request.wanted.lock < components.size }
  claim every request in result { requests.has(request) }
  claim every request in requests {
    result.has(request) or every other in requests {
      components[other.wanted.lock] != components[request.wanted.lock]
        or share_a_guard(request.held, other.held)
    }
  }

  var common = Map<u32, Guards>()
  for at, request in requests {
    invariant every done in requests[..at] {
      common.get(components[done.wanted.lock]) is some(shared) and shared.are_held_by(done.held)
    }

    own = Guards.of(request.held)
    edit so_far = common.get_or_insert(components[request.wanted.lock], own)
    so_far = so_far.common_with(own)
  }

  requests.retain(request => not is_guarded_by(request, common[components[request.wanted.lock]]))
  requests
}

fn is_guarded_by(request: Request, common: Guards) -> Bool {
  claim every held: List<Hold> {
    if result and common.are_held_by(held) { share_a_guard(request.held, held) }
  }

  Guards.of(request.held).exclude(common)
}

// Whether each of these components and tasks is that of a request.
spec fn are_tasks_of(
  tasks: Map<u32, Set<TaskId>>,
  requests: [read Request],
  components: [u32],
) -> Bool {
  every component, its_tasks in tasks {
    components.has(component) and every task in its_tasks {
      any request in requests { request.task == task }
    }
  }
}

spec fn is_lone_in_component(
  request: Request,
  requests: [read Request],
  components: [u32],
  timeline: Timeline,
) -> Bool {
  every other in requests {
    components.get(other.wanted.lock) != components.get(request.wanted.lock)
      or other == request
      or are_kept_apart(timeline, request, other)
  }
}

pub spec fn is_isolated(
  request: Request,
  requests: [read Request],
  components: [u32],
  timeline: Timeline,
) -> Bool {
  every other in requests {
    components.get(other.wanted.lock) != components.get(request.wanted.lock)
      or not can_wait_together(timeline, request, other)
  }
}

// A request that's isolated among those that were kept can't wait beside the others either.
proof fn isolation_carries_over(
  all: [read Request],
  kept: [read Request],
  components: [u32],
  timeline: Timeline,
) {
  require every request in all {
    kept.has(request) or is_isolated(request, all, components, timeline)
  }

  claim every request in all {
    if is_isolated(request, kept, components, timeline) {
      is_isolated(request, all, components, timeline)
    }
  }

  // Each of the others is isolated, and the rules hold both ways.
  prove every a in all {
    every b in all {
      can_wait_together(timeline, a, b) == can_wait_together(timeline, b, a)
    }
  } by {
    deadlocks.waiting_together_is_mutual(timeline, a, b)
  }
}
