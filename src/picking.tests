import ./locks { Hold, Link, TaskId }
import ./roster { Roster }
import ./timeline { Timeline }

// Tasks 0 and 1 overlap, as do 1 and 2, and 2 and 3. Tasks 4 and 5 run throughout.
fn staggered() -> Timeline {
  var timeline = Timeline.new()
  for task in 0..4 {
    timeline.begin(task)
    if task > 0 { timeline.finish(task - 1) }
  }

  for task in 4..6 { timeline.see(task) }
  timeline
}

const any_hold = Hold { lock: 99, mode: :exclusive, site: 0 }
const any_link = Link { held: any_hold, wanted: any_hold }

// Picks from groups of requests, each of which is a task and the lock that it holds.
fn picked(requests: [List<(Int, Int)>]) -> List<TaskId>? {
  var groups = Groups.new(Roster.of(Set.of([0, 1, 2, 3, 4, 5]), staggered()), none)
  var path = List<GroupId>(), tasks = List<TaskId>()
  for group in requests {
    parts = group.map(((task, lock)) => {
      held = Hold { lock, mode: :exclusive, site: 0 }
      groups.add(Request { task, held: [held], wanted: Hold { ..held, lock: 99 } })
    })

    path.push(groups.add_union(parts))
    tasks = (try pick(groups, path)).map(picked => groups.step(picked, any_link).task)
  }

  tasks
}

test "the picked tasks are different, even if that takes a second try" {
  expect picked([[(4, 1), (5, 1)], [(4, 2), (4, 3)]]) == [5, 4]
  expect picked([[(4, 1), (5, 1)], [(4, 2), (5, 2)], [(4, 3), (5, 3)]]) is none
}

test "every two of the picked tasks overlap" {
  expect picked([[(0, 1), (3, 1)], [(2, 2)]]) == [3, 2]
  expect picked([[(0, 1)], [(1, 2)], [(2, 3)]]) is none
}

test "one unguarded request is found among guarded ones" {
  expect picked([[(0, 7), (1, 7), (2, 1), (3, 7)], [(4, 7), (5, 7)]]) == [2, 4]
  expect picked([[(0, 7), (1, 7), (2, 7), (3, 7)], [(4, 7), (5, 7)]]) is none
}
