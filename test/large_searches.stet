// Runs ordinary traces in which there are countless ways to almost close a cycle.

import nearmiss { Recorder }
import random { Rng }
import ../tests/nesting { names, nest }
import ./helpers { check, timed }

fn main() {
  timed("3 tellers that hold a new lock for each of 10,800 orders", a_lock_for_each_order)
  timed("8 waves of 2,400 jobs, none of which has all four kinds", waves_of_three_kinds)
  timed("40 random programs whose waves are each one task short of a ring", short_handed_programs)
  timed("300 accounts that a guard lets be nested both ways, after a set-up", rebalancing)
  timed("100,000 tasks that take turns in any order, beside a guarded audit", audited_turns)
  timed("a suspect, beside a longer ring of 100,000 tasks in changing pairs", suspect_beside_pairs)
}

fn a_lock_for_each_order() {
  accounts = names("account", 10)
  var recorder = Recorder.new()
  for round in 0..40 {
    for teller in names("teller", 3) {
      for payer in accounts {
        for payee in accounts.filter(account => account != payer) {
          order = "order {round} by {teller} from {payer} to {payee}"
          recorder.acquire(teller, order, "order:1")
          nest(edit recorder, teller, [payer, payee], site: "bank")
          recorder.release(teller, order)
        }
      }
    }
  }

  nest(edit recorder, "audit", [accounts[0], accounts[1]], site: "audit")
  check(recorder.analyze(max_length: 4) is :suspects(all) and all.size == 350)
}

fn waves_of_three_kinds() {
  check(waves(has_a_stray: false).analyze(max_length: 4) is :all_dismissed(_))
  check(
    waves(has_a_stray: true).analyze(max_length: 4) is :suspects([ring])
      and ring.participants.size == 4
  )
}

// A stray is a job of the kind that the last wave leaves out.
fn waves(has_a_stray: Bool) -> Recorder {
  var recorder = Recorder.new()
  for wave in 0..8 {
    var kinds = List.filled_by(4 * 800, at => at % 4).filter(kind => kind != wave % 4)
    if has_a_stray and wave == 7 { kinds.push(wave % 4) }
    jobs = names("job {wave}", kinds.size)
    for job in jobs { recorder.start("main", job) }
    for at, kind in kinds {
      nest(edit recorder, jobs[at], ["l{kind}", "l{(kind + 1) % 4}"], site: "kind {kind}")
    }

    for job in jobs { recorder.join("main", job) }
  }

  recorder
}

// Why a wave can't close a ring of four locks.
type Shortage = kind_of_job | fourth_task | unguarded_task

// A task nests each of these locks of the ring with the next, once for each of its orders.
data Job { task: Text, kinds: List<Int>, order_count: Size, is_guarded: Bool = false }

fn short_handed_programs() {
  var rng = random.new(1)
  for _ in 0..40 {
    var plan = List.filled_by(rng.between(4, 8), wave => short_handed_wave(edit rng, wave))
    uses_joins = rng.chance(0.5)
    check(run_plan(plan, uses_joins, edit rng).analyze(max_length: 4) is :all_dismissed(_))

    plan[rng.below(plan.size)].push(Job { task: "stray", kinds: [0, 1, 2, 3], order_count: 1 })
    check(run_plan(plan, uses_joins, edit rng).analyze(max_length: 4) is :suspects([_]))
  }
}

fn short_handed_wave(edit rng: Rng, wave: Int) -> List<Job> {
  var kinds: List<Int> = [0, 1, 2, 3]
  size = rng.between(100, 300)
  match Shortage.all[rng.below(3)] {
    :kind_of_job => {
      _ = kinds.remove(rng.below(4))
      List.filled_by(3 * size, at => Job {
        task: "{wave}.{at}",
        kinds: [kinds[at % 3]],
        order_count: 1,
      })
    }
    :fourth_task => List.filled_by(3, at => Job { task: "{wave}.{at}", kinds, order_count: size })
    :unguarded_task => List.filled_by(4, at => Job {
      task: "{wave}.{at}",
      kinds,
      order_count: size,
      is_guarded: at < 2,
    })
  }
}

// Without joins, all the jobs are submitted first, in any order, and then begin and finish in
// waves.
fn run_plan(plan: [List<Job>], uses_joins: Bool, edit rng: Rng) -> Recorder {
  var recorder = Recorder.new()
  if not uses_joins {
    var submitted = plan.flat_map(jobs => jobs.map(job => job.task))
    rng.shuffle(edit submitted)
    for task in submitted { recorder.start("main", task) }
  }

  for jobs in plan {
    for job in jobs {
      if uses_joins { recorder.start("main", job.task) } else { recorder.begin(job.task) }
    }

    for job in jobs { run_job(edit recorder, job) }
    for job in jobs {
      if uses_joins { recorder.join("main", job.task) } else { recorder.finish(job.task) }
    }
  }

  recorder
}

fn run_job(edit recorder: Recorder, job: Job) {
  if job.is_guarded { recorder.acquire(job.task, "guard", "guard:1") }
  for order in names("order of {job.task}", job.order_count) {
    recorder.acquire(job.task, order, "order:1")
    for kind in job.kinds {
      nest(edit recorder, job.task, ["l{kind}", "l{(kind + 1) % 4}"], site: "kind {kind}")
    }

    recorder.release(job.task, order)
  }

  if job.is_guarded { recorder.release(job.task, "guard") }
}

fn rebalancing() {
  var set_up = Recorder.new(), loaded = Recorder.new(), late = Recorder.new()
  nest(edit set_up, "main", ["account 1", "account 0"], site: "init")
  work_and_rebalance(edit set_up)
  check(set_up.analyze(max_length: 4) is :all_dismissed(_))

  loaders = names("loader", 2)
  for loader in loaders { loaded.start("main", loader) }
  for loader in loaders {
    nest(edit loaded, loader, ["account 1", "account 0"], site: "load")
  }

  for loader in loaders { loaded.join("main", loader) }
  work_and_rebalance(edit loaded)
  check(loaded.analyze(max_length: 4) is :all_dismissed(_))

  // A suspect elsewhere calls for the whole search, which still has to leave the accounts out.
  for at in 0..4 {
    nest(edit loaded, "job {at}", ["l{at}", "l{(at + 1) % 4}"], site: "job")
  }

  check(loaded.analyze(max_length: 4) is :suspects([_]))

  work_and_rebalance(edit late)
  nest(edit late, "main", ["account 1", "account 0"], site: "init")
  check(late.analyze(max_length: 2) is :suspects([_]))
}

fn work_and_rebalance(edit recorder: Recorder) {
  accounts = names("account", 300)
  workers = names("worker", 4)
  var rng = random.new(1)
  for task in workers + ["rebalance"] { recorder.start("main", task) }
  for at, low in accounts {
    for high in accounts[at + 1..] {
      worker = workers[rng.below(workers.size)]
      recorder.acquire(worker, "g", "work:0", :shared)
      nest(edit recorder, worker, [low, high], site: "work")
      recorder.release(worker, "g")
      recorder.acquire("rebalance", "g", "re:0")
      nest(edit recorder, "rebalance", [high, low], site: "re")
      recorder.release("rebalance", "g")
    }
  }
}

// The jobs run in batches, and nest the neighboring locks of a ring while they hold `g` shared.
fn run_in_batches(edit recorder: Recorder, jobs: [Int], batch_size: Size, lock_count: Size) {
  for batch in jobs.chunks(batch_size) {
    for job in batch { recorder.begin("job {job}") }
    for job in batch {
      task = "job {job}"
      recorder.acquire(task, "g", "job:0", :shared)
      nest(edit recorder, task, ["l{job % lock_count}", "l{(job + 1) % lock_count}"], site: "job")
      recorder.release(task, "g")
      recorder.finish(task)
    }
  }
}

fn audited_turns() {
  var recorder = Recorder.new(), rng = random.new(1), jobs = List.filled_by(100_000, n => n)
  for _ in 0..2 {
    run_in_batches(edit recorder, jobs, batch_size: 1, lock_count: 3)
    recorder.acquire("audit", "g", "audit:0")
    nest(edit recorder, "audit", ["l0", "l1"], site: "audit")
    recorder.next_run()
    rng.shuffle(edit jobs)
  }

  check(recorder.analyze(max_length: 4) is :all_dismissed(_))
}

// A ring of five locks, which can only be dismissed pair by pair.
fn changing_pairs(job_count: Size) -> Recorder {
  var recorder = Recorder.new(), rng = random.new(1), jobs = List.filled_by(job_count, n => n)
  for _ in 0..2 {
    run_in_batches(edit recorder, jobs, batch_size: 2, lock_count: 5)
    recorder.next_run()
    rng.shuffle(edit jobs)
  }

  recorder
}

// The ring is dismissed if the verdict hangs on it, and otherwise it's soon left alone.
fn suspect_beside_pairs() {
  check(changing_pairs(2000).analyze(max_length: 4) is :all_dismissed(_))

  var recorder = changing_pairs(100_000)
  nest(edit recorder, "p", ["a", "b"], site: "x")
  nest(edit recorder, "q", ["b", "a"], site: "y")
  check(recorder.analyze(max_length: 4) is :suspects([_]))
}
