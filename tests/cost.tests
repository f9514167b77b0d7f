// Traces whose verdict is plain, but that a careless search would take hours over. A test here
// fails by running out of time, so don't give it more.

import nearmiss { Recorder }

fn nest(edit recorder: Recorder, task: Str, locks: [Int]) {
  for lock in locks { recorder.acquire(task, "l{lock}", "here") }
  for lock in reverse locks { recorder.release(task, "l{lock}") }
}

// Between them, the workers nest every pair of locks, always in ascending order.
fn work_in_order(edit recorder: Recorder, workers: [Text], lock_count: Size) {
  for worker in workers { recorder.begin(worker) }
  for outer in 0..lock_count {
    for inner in outer + 1..lock_count {
      nest(edit recorder, workers[outer % workers.size], [outer, inner])
    }
  }

  for worker in workers { recorder.finish(worker) }
}

test "a task that breaks the order after the workers have finished is dismissed at any length" {
  var recorder = Recorder.new()
  work_in_order(edit recorder, List.filled_by(12, n => "worker {n}"), lock_count: 60)
  recorder.begin("shutdown")
  nest(edit recorder, "shutdown", [59, 0])
  expect recorder.analyze(max_length: 60) is :all_dismissed(_)
}
