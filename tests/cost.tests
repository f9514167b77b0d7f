// Traces whose verdict is plain, but that a careless search would take hours over. A test here
// fails by running out of time, so don't give it more.

import nearmiss { Mode, Recorder }
import random { Rng }
import ./nesting { names, nest }

// Between them, the workers nest every pair of locks, always in ascending order.
fn work_in_order(edit recorder: Recorder, workers: [Text], lock_count: Size) {
  locks = names("lock", lock_count)
  for worker in workers { recorder.begin(worker) }
  for at, outer in locks {
    for inner in locks[at + 1..] {
      nest(edit recorder, workers[at % workers.size], [outer, inner])
    }
  }

  for worker in workers { recorder.finish(worker) }
}

test "a task that breaks the order after the workers have finished is dismissed at any length" {
  var recorder = Recorder.new()
  work_in_order(edit recorder, names("worker", 12), lock_count: 60)
  recorder.begin("shutdown")
  nest(edit recorder, "shutdown", ["lock 59", "lock 0"])
  expect recorder.analyze(max_length: 60) is :all_dismissed(_)
}

test "that task is dismissed too if a writer that may be queued ran beside it" {
  var recorder = Recorder.new(prefers_writers: true)
  nest(edit recorder, "flusher", ["lock 0"])
  nest(edit recorder, "reader", ["lock 0", "lock 1"], mode: :shared)
  work_in_order(edit recorder, names("worker", 12), lock_count: 60)
  recorder.finish("reader")
  recorder.begin("shutdown")
  nest(edit recorder, "shutdown", ["lock 59", "lock 0"], mode: :shared)
  expect recorder.analyze(max_length: 60) is :all_dismissed(_)
}

test "a task that breaks the order before it starts the workers and after it joins them is dismissed too" {
  var recorder = Recorder.new(prefers_writers: each(false, true))
  workers = names("worker", 12)
  for _ in 0..2 {
    nest(edit recorder, "main", ["lock 59", "lock 0"], mode: each(Mode.all))
    for worker in workers { recorder.start("main", worker) }
    work_in_order(edit recorder, workers, lock_count: 60)
    for worker in workers { recorder.join("main", worker) }
    nest(edit recorder, "main", ["lock 58", "lock 1"])
    recorder.next_run()
  }

  expect recorder.analyze(max_length: 60) is :all_dismissed(_)
}

test "if each task is joined before the next is started, the shortest search settles it" (
  seed: u64,
) {
  var rng = random.new(seed), recorder = Recorder.new()
  var tasks = List.filled_by(rng.between(2, 12), n => ("t{n}", rng.below(5), rng.below(5)))
  for _ in 0..rng.between(1, 4) {
    rng.shuffle(edit tasks)
    for (task, outer, inner) in tasks {
      recorder.start("main", task)
      nest(edit recorder, task, ["lock {outer}", "lock {inner}"])
      recorder.join("main", task)
    }

    recorder.next_run()
  }

  expect recorder.analyze(max_length: 2) is :all_dismissed(_) | :order(_)
}

// The task begins, nests some pairs of locks in any order, and finishes.
fn take_a_turn(edit recorder: Recorder, edit rng: Rng, task: Str, lock_count: Size) {
  recorder.begin(task)
  for _ in 0..rng.between(1, 3) {
    nest(edit recorder, task, ["lock {rng.below(lock_count)}", "lock {rng.below(lock_count)}"])
  }

  recorder.finish(task)
}

test "tasks that ran alone are dismissed at any length, whenever they ran" (seed: u64) {
  var rng = random.new(seed), recorder = Recorder.new()

  // Step 0 is the workers', and each of the others is one task's.
  var steps = List.filled_by(rng.between(2, 5), n => n)
  keeps_names = rng.chance(0.5)
  for run in 0..rng.between(1, 3) {
    rng.shuffle(edit steps)
    for step in steps {
      if step == 0 {
        workers = List.filled_by(16, n => if keeps_names { "w{n}" } else { "w{n} of run {run}" })
        work_in_order(edit recorder, workers, lock_count: 36)
      } else {
        take_a_turn(edit recorder, edit rng, "t{step}", lock_count: 36)
      }
    }

    recorder.next_run()
  }

  expect recorder.analyze(max_length: 36) is :all_dismissed(_) | :order(_)
}

test "if all the tasks take turns, the shortest search settles it" (seed: u64) {
  var rng = random.new(seed), recorder = Recorder.new()
  var tasks = List.filled_by(rng.between(2, 12), n => "t{n}")
  run_count = rng.between(1, 4)

  // They all meet in one run, and any may miss the others.
  full_run = rng.below(run_count)
  for run in 0..run_count {
    rng.shuffle(edit tasks)
    for task in tasks {
      if run == full_run or rng.chance(0.7) {
        take_a_turn(edit recorder, edit rng, task, lock_count: 5)
      }
    }

    recorder.next_run()
  }

  expect recorder.analyze(max_length: 2) is :all_dismissed(_) | :order(_)
}
