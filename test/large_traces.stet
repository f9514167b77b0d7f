// Runs traces far larger than the tests', each of a shape that could make the analysis blow up.

import nearmiss { Cycle, Recorder, Verdict }
import random
import tasks { Limits }
import ../tests/nesting { names, nest }
import ./helpers { check, timed }

fn main() {
  timed("10 million events that follow one order", many_events)
  timed("200,000 tasks that run one after another", tasks_in_turn)
  timed("200,000 tasks that take turns in two different orders", tasks_in_any_order)
  timed("200,000 tasks that run two at a time", tasks_in_pairs)
  timed("40 runs of tasks in pairs, among others that never finish", pairs_among_others)
  timed("a ring of 1,000 philosophers", long_ring)
  timed("500 locks nested in every order", every_order)
  timed("500 locks nested in every order, under one guard", every_order_guarded)
  timed("1,000 locks held at once", deep_nesting)
  timed("1,000 runs of 64 tasks", many_runs)
  timed("long histories of several shapes", long_histories)
  timed("50,000 tasks that read twice, and 50,000 that write", readers_and_writers)
  timed("a reader, and writers at 200,000 sites", many_writer_sites)
  timed("200,000 readers and writers that take turns in any order", readers_and_writers_in_turn)
  timed("a ring of 500 readers, with a writer for each lock", ring_of_readers)
}

fn many_events() {
  workers = names("task", 8)
  locks = names("lock", 1000)
  var recorder = Recorder.new(), rng = random.new(1)
  for at in 1..locks.size { nest(edit recorder, workers[0], [locks[at - 1], locks[at]]) }
  for _ in 0..2_500_000 {
    inner = 1 + rng.below(locks.size - 1)
    nest(edit recorder, workers[rng.below(workers.size)], [locks[rng.below(inner)], locks[inner]])
  }

  check(recorder.analyze(max_length: 4) == :order(locks))
}

fn tasks_in_turn() {
  var recorder = Recorder.new()
  for at, task in names("task", 200_000) {
    recorder.begin(task)
    nest(edit recorder, task, if at % 2 == 0 { ["a", "b"] } else { ["b", "a"] })
    recorder.finish(task)
  }

  check(recorder.analyze(max_length: 4) is :all_dismissed(_))

  // One pair that overlaps is found among them all.
  for task in ["x", "y"] { recorder.begin(task) }
  nest(edit recorder, "x", ["a", "b"])
  nest(edit recorder, "y", ["b", "a"])
  check(recorder.analyze(max_length: 4) is :suspects([cycle]) and tasks_of(cycle) == ["x", "y"])
}

fn tasks_in_any_order() {
  var recorder = Recorder.new(), rng = random.new(1), order = List.filled_by(200_000, n => n)
  for _ in 0..2 {
    for number in order {
      task = "task {number}"
      recorder.begin(task)
      nest(edit recorder, task, if number % 2 == 0 { ["a", "b"] } else { ["b", "a"] })
      recorder.finish(task)
    }

    recorder.next_run()
    rng.shuffle(edit order)
  }

  check(recorder.analyze(max_length: 4) is :all_dismissed(_))
}

fn tasks_in_pairs() {
  var recorder = Recorder.new()
  for at in 0..100_000 { run_pair(edit recorder, at) }
  check(recorder.analyze(max_length: 4) is :all_dismissed(_))
}

// If the pairs were summed up along with their neighbors, they couldn't be dismissed in bulk.
fn pairs_among_others() {
  var recorder = Recorder.new()
  for _ in 0..40 {
    nest(edit recorder, "contrary", ["y", "x"])
    for at in 0..10_000 {
      nest(edit recorder, "other {at}", ["x", "y"])
      run_pair(edit recorder, at)
    }

    recorder.next_run()
  }

  check(recorder.analyze(max_length: 4) is :suspects([cycle]) and tasks_of(cycle).has("contrary"))
}

// Two tasks overlap, so neither is alone. They have the same habit, and the next two the opposite.
fn run_pair(edit recorder: Recorder, at: Int) {
  pair = names("task {at}", 2)
  for task in pair { recorder.begin(task) }
  for task in pair {
    nest(edit recorder, task, if at % 2 == 0 { ["a", "b"] } else { ["b", "a"] })
    recorder.finish(task)
  }
}

fn long_ring() {
  philosophers = names("philosopher", 1000)
  forks = names("fork", philosophers.size)
  var recorder = Recorder.new()
  for at, philosopher in philosophers {
    nest(edit recorder, philosopher, [forks[at], forks[(at + 1) % forks.size]])
  }

  check(recorder.analyze(max_length: 999) is :inconclusive(rest) and rest.length_needed == 1000)
  check(recorder.analyze(max_length: 1000) is :suspects([ring]) and tasks_of(ring) == philosophers)
}

fn every_order() {
  check(all_pairs(500, []).analyze(max_length: 2) is :suspects(all) and all.size == 500 * 499 / 2)
}

fn every_order_guarded() {
  check(all_pairs(500, ["guard"]).analyze(max_length: 500) is :all_dismissed(_))
}

// Each pair of locks is nested one way by one task, and the other way by another.
fn all_pairs(count: Size, guards: [Text]) -> Recorder {
  locks = names("lock", count)
  var recorder = Recorder.new()
  for at, low in locks {
    for high in locks[at + 1..] {
      nest(edit recorder, "up", guards + [low, high])
      nest(edit recorder, "down", guards + [high, low])
    }
  }

  recorder
}

fn deep_nesting() {
  locks = names("lock", 1000)
  var recorder = Recorder.new()
  nest(edit recorder, "task", locks)
  check(recorder.analyze(max_length: 4) == :order(locks))
}

// In each run, each task nests one pair of locks, in either order.
fn many_runs() {
  workers = names("task", 64)
  locks = names("lock", 100)
  var recorder = Recorder.new(), rng = random.new(1)
  for _ in 0..1000 {
    for worker in workers {
      nest(edit recorder, worker, [locks[rng.below(100)], locks[rng.below(100)]])
    }

    recorder.next_run()
  }

  check(analyze_within(recorder, memory: 200 << 20) is :suspects(_))
}

// However the runs are made up, the analysis takes memory in proportion to their events.
fn long_histories() {
  var rng = random.new(1)
  for _ in 0..12 {
    task_count = rng.between(20, 200)
    locks = names("lock", rng.between(20, 200))
    absence_rate = [0.0, 0.1, 0.5][rng.below(3)]
    most_at_once = [2, 8, task_count][rng.below(3)]
    var recorder = Recorder.new(), workers = names("task", task_count), event_count = 0
    for _ in 0..rng.between(10_000, 30_000) / task_count {
      if rng.chance(0.5) { rng.shuffle(edit workers) }
      var running = Deque<Text>()
      for worker in workers {
        if rng.chance(absence_rate) { continue }
        if running.size == most_at_once and running.pop_front() is some(done) {
          recorder.finish(done)
        }

        recorder.begin(worker)
        running.push_back(worker)
        nest(edit recorder, worker, [locks[rng.below(locks.size)], locks[rng.below(locks.size)]])
        event_count += 5
      }

      recorder.next_run()
    }

    check(analyze_within(recorder, memory: 500 * event_count) is :suspects(_))
  }
}

fn readers_and_writers() {
  var recorder = Recorder.new(prefers_writers: true)
  for task in names("reader", 50_000) { nest(edit recorder, task, ["rw", "rw"], mode: :shared) }
  for task in names("writer", 50_000) { nest(edit recorder, task, ["rw"]) }
  check(
    recorder.analyze(max_length: 4) is :suspects([cycle])
      and tasks_of(cycle) == ["reader 0", "writer 0"]
  )
}

fn many_writer_sites() {
  var recorder = Recorder.new(prefers_writers: true)
  nest(edit recorder, "reader", ["rw", "rw"], mode: :shared)
  for site in names("site", 200_000) {
    recorder.acquire("writer", "rw", site)
    recorder.release("writer", "rw")
  }

  for max_length in [2, 4] {
    check(recorder.analyze(max_length) is :suspects(all) and all.size == 200_000)
  }
}

fn readers_and_writers_in_turn() {
  var recorder = Recorder.new(prefers_writers: true), rng = random.new(1)
  var order = List.filled_by(200_000, n => n)
  for _ in 0..2 {
    for number in order {
      task = "task {number}"
      recorder.begin(task)
      nest(
        edit recorder,
        task,
        ["rw", "rw"],
        mode: if number % 2 == 0 { :shared } else { :exclusive },
      )
      recorder.finish(task)
    }

    recorder.next_run()
    rng.shuffle(edit order)
  }

  check(recorder.analyze(max_length: 4) is :all_dismissed(_))
}

fn ring_of_readers() {
  locks = names("lock", 500)
  var recorder = Recorder.new(prefers_writers: true)
  for at, lock in locks {
    nest(edit recorder, "reader {at}", [lock, locks[(at + 1) % locks.size]], mode: :shared)
    nest(edit recorder, "writer {at}", [lock])
  }

  check(recorder.analyze(max_length: 999) is :inconclusive(rest) and rest.length_needed == 1000)
  check(recorder.analyze(max_length: 1000) is :suspects([ring]) and ring.participants.size == 1000)
}

fn analyze_within(recorder: Recorder, memory: Int) -> Verdict {
  tasks.isolated(limits: Limits { memory }, () => recorder.analyze(max_length: 2))
}

fn tasks_of(cycle: Cycle) -> List<Text> { cycle.participants.map(one => one.task) }
