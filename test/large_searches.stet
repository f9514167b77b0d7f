// Runs ordinary traces in which there are countless ways to almost close a cycle.

import nearmiss { Recorder }
import ./large_traces { check, names, nest_at, timed }

fn main() {
  timed("3 tellers that hold a new lock for each of 10,800 orders", a_lock_for_each_order)
  timed("8 waves of 2,400 jobs, none of which has all four kinds", waves_of_three_kinds)
}

fn a_lock_for_each_order() {
  accounts = names("account", 10)
  var recorder = Recorder.new()
  for round in 0..40 {
    for teller in names("teller", 3) {
      for payer in accounts {
        for payee in accounts.filter(account => account != payer) {
          order = "order {round} by {teller} from {payer} to {payee}"
          recorder.acquire(teller, order, "order:1")
          nest_at(edit recorder, teller, payer, payee, "bank")
          recorder.release(teller, order)
        }
      }
    }
  }

  nest_at(edit recorder, "audit", accounts[0], accounts[1], "audit")
  check(recorder.analyze(max_length: 4) is :suspects(all) and all.size == 350)
}

fn waves_of_three_kinds() {
  check(waves(has_a_stray: false).analyze(max_length: 4) is :all_dismissed(_))
  check(
    waves(has_a_stray: true).analyze(max_length: 4) is :suspects([ring])
      and ring.participants.size == 4
  )
}

// A stray is a job of the kind that the last wave leaves out.
fn waves(has_a_stray: Bool) -> Recorder {
  var recorder = Recorder.new()
  for wave in 0..8 {
    var kinds = List.filled_by(4 * 800, at => at % 4).filter(kind => kind != wave % 4)
    if has_a_stray and wave == 7 { kinds.push(wave % 4) }
    jobs = names("job {wave}", kinds.size)
    for job in jobs { recorder.start("main", job) }
    for at, kind in kinds {
      nest_at(edit recorder, jobs[at], "l{kind}", "l{(kind + 1) % 4}", "kind {kind}")
    }

    for job in jobs { recorder.join("main", job) }
  }

  recorder
}
