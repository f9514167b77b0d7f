fn Timeline.overlap(self, a: TaskId, b: TaskId) -> Bool {
  @lifetime(a)[@run].overlaps(@lifetime(b)[@run])
}

test "two tasks overlap unless one finished before the other began" {
  var timeline = Timeline.new()
  timeline.begin(0)
  timeline.begin(1)
  timeline.finish(0)
  timeline.begin(2)
  expect timeline.overlap(0, 1) and timeline.overlap(1, 2)
  expect not timeline.overlap(0, 2) and not timeline.overlap(2, 0)
}

test "a task with no begin was running from the start" {
  var timeline = Timeline.new()
  timeline.finish(0)
  timeline.see(1)
  expect timeline.overlap(0, 1)
}

test "each run starts with no task begun or finished" {
  var timeline = Timeline.new()
  timeline.finish(0)
  expect timeline.has_begun(0) and timeline.has_finished(0)
  timeline.next_run()
  expect not timeline.has_begun(0) and not timeline.has_finished(0)
}

test "a task's time moves on only with its own starts and joins, and is 0 in a new run" {
  var timeline = Timeline.new()
  timeline.start(0, 1)
  timeline.start(0, 2)
  timeline.join(3, 2)
  expect [0, 1, 3, 4].map(task => timeline.now(task).time) == [2, 1, 3, 0]
  timeline.next_run()
  expect timeline.now(0) == Making { run: 1, time: 0 }
}
