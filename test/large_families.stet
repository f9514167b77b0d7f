// Runs large traces of tasks that start and join each other, in shapes that could make the analysis
// blow up.

import nearmiss { Recorder, Verdict }
import random
import tasks { Limits }
import ../tests/nesting { names, nest }
import ./helpers { check, timed }

fn main() {
  timed("100,000 workers, each joined before the next is started", joined_in_turn)
  timed("the same workers, in two different orders", joined_in_any_order)
  timed("100,000 workers, each joined after the next is started", joined_late)
  timed("two waves of 50,000 workers", () => waves(50_000, helpers: 0))
  timed("two waves of 25,000 workers, each with two helpers", () => waves(25_000, helpers: 2))
  timed("100,000 workers, joined 4 at a time", joined_in_batches)
  timed("100,000 jobs that finish in any order, 10,000 at once", jobs_in_any_order)
  timed("100,000 tasks, each of which starts or joins its neighbor", chains)
  timed("two trees of 65,535 tasks", trees)
  timed("50,000 tasks that join the one that joined 50,000 others", gate)
  timed("a task that breaks the order between each two of 50,000 waves", between_waves)
  timed("1,000 runs of 64 workers", many_runs_of_workers)
}

// Runs a worker whose habit is the opposite in each `wave` to the one before.
fn work(edit recorder: Recorder, task: Str, wave: Int) {
  nest(edit recorder, task, if wave % 2 == 0 { ["a", "b"] } else { ["b", "a"] })
}

fn judged(recorder: Recorder) -> Verdict {
  tasks.isolated(limits: Limits { memory: 500 << 20 }, () => recorder.analyze(max_length: 4))
}

fn check_dismissed(recorder: Recorder) { check(judged(recorder) is :all_dismissed(_)) }

fn joined_in_turn() {
  var recorder = Recorder.new()
  for at, worker in names("worker", 100_000) {
    recorder.start("main", worker)
    work(edit recorder, worker, at)
    recorder.join("main", worker)
  }

  check_dismissed(recorder)
}

fn joined_in_any_order() {
  var recorder = Recorder.new(), rng = random.new(1), order = List.filled_by(100_000, n => n)
  for _ in 0..2 {
    for number in order {
      worker = "worker {number}"
      recorder.start("main", worker)
      work(edit recorder, worker, number)
      recorder.join("main", worker)
    }

    recorder.next_run()
    rng.shuffle(edit order)
  }

  check_dismissed(recorder)
}

fn joined_late() {
  workers = names("worker", 100_000)
  var recorder = Recorder.new()
  for at, worker in workers {
    recorder.start("main", worker)
    if at > 0 { recorder.join("main", workers[at - 1]) }
    work(edit recorder, worker, at)
  }

  check(judged(recorder) is :suspects([_]))
}

// The workers of a wave are all started, and then joined in any order.
fn run_wave(edit recorder: Recorder, wave: Int, size: Size, helpers: Size = 0) {
  var workers = names("worker {wave}", size), rng = random.new(1)
  for worker in workers { recorder.start("main", worker) }
  for worker in workers {
    for helper in names(worker, helpers) {
      recorder.start(worker, helper)
      work(edit recorder, helper, wave)
      recorder.join(worker, helper)
    }

    work(edit recorder, worker, wave)
  }

  rng.shuffle(edit workers)
  for worker in workers { recorder.join("main", worker) }
}

fn waves(size: Size, helpers: Size) {
  var recorder = Recorder.new()
  for wave in 0..2 { run_wave(edit recorder, wave, size, helpers) }
  check_dismissed(recorder)
}

fn joined_in_batches() {
  var recorder = Recorder.new()
  for wave in 0..25_000 { run_wave(edit recorder, wave, size: 4) }
  check_dismissed(recorder)
}

// Each job is started after a different set of others have been joined.
fn jobs_in_any_order() {
  var recorder = Recorder.new(), rng = random.new(1), running = List<Text>()
  for job in names("job", 100_000) {
    recorder.start("main", job)
    work(edit recorder, job, 0)
    running.push(job)
    if running.size > 10_000 {
      recorder.join("main", running.swap_remove(rng.below(running.size)))
    }
  }

  for job in running { recorder.join("main", job) }
  work(edit recorder, "main", 1)
  check_dismissed(recorder)
}

fn chains() {
  workers = names("worker", 100_000)
  var starting = Recorder.new(), joining = Recorder.new()
  for at in 1..workers.size {
    starting.start(workers[at - 1], workers[at])
    work(edit starting, workers[at], at)
    joining.start("main", workers[at])
    joining.join(workers[at], workers[at - 1])
    work(edit joining, workers[at], at)
  }

  for at in reverse 1..workers.size { starting.join(workers[at - 1], workers[at]) }
  check_dismissed(starting)
  check_dismissed(joining)
}

fn trees() {
  var recorder = Recorder.new()
  for wave in 0..2 {
    nodes = names("node {wave}", 1 << 16)
    recorder.start("main", nodes[1])
    for at in 2..nodes.size { recorder.start(nodes[at / 2], nodes[at]) }
    for at in reverse 1..nodes.size {
      work(edit recorder, nodes[at], wave)
      recorder.join(if at > 1 { nodes[at / 2][..] } else { "main" }, nodes[at])
    }
  }

  check_dismissed(recorder)
}

// Meanwhile `main` joins others, so that it and the gate each know of many that the other doesn't.
fn gate() {
  var recorder = Recorder.new()
  for worker in names("early", 50_000) {
    recorder.start("main", worker)
    work(edit recorder, worker, 0)
    recorder.join("gate", worker)
    recorder.join("main", "beside {worker}")
  }

  for worker in names("late", 50_000) {
    recorder.start("main", worker)
    recorder.join(worker, "gate")
    work(edit recorder, worker, 1)
  }

  check_dismissed(recorder)
}

fn between_waves() {
  var recorder = Recorder.new()
  for wave in 0..50_000 {
    run_wave(edit recorder, 2 * wave, size: 2)
    work(edit recorder, "main", 1)
  }

  check_dismissed(recorder)
}

fn many_runs_of_workers() {
  var recorder = Recorder.new()
  for _ in 0..1000 {
    for wave in 0..2 { run_wave(edit recorder, wave, size: 32) }
    recorder.next_run()
  }

  check_dismissed(recorder)
}
