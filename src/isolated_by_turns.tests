// In each run, "(" and a digit begins that task, and ")" and a digit finishes it.
fn isolated(runs: [Str]) -> List<TaskId> {
  var timeline = Timeline.new(), tasks = List<TaskId>()
  for run in runs {
    for event in run.words() {
      task = TaskId(event[1] - '0')
      tasks.push_unique(task)
      if event[0] == '(' { timeline.begin(task) } else { timeline.finish(task) }
    }

    timeline.next_run()
  }

  find_isolated_tasks(tasks, timeline).keys()
}

test "an isolated task overlaps no other, in any run" {
  expect isolated(["(0 )0 (1 (2 )2 (3 )3 )1 (4"]) == [0, 4]
  expect isolated(["(0 )0 (1 )1 (2 )2", "(2 )2 (1 (0"]) == [2]
}

test "an isolated task has met each of the others" {
  expect isolated(["(0 )0 (1 )1", "(0 )0 (2 )2"]) == [0]
  expect isolated(["(0 )0", "(2 )2 (1 )1 (0 )0"]) == [0, 2, 1]
}
