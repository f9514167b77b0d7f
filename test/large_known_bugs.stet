// Runs analyses with many known suspects or many known bugs, which could make each other blow up.

import nearmiss { Mode, Recorder }
import ../tests/nesting { names, nest }
import ./helpers { check, timed }

fn main() {
  timed("one bug among 100 accounts", one_bug)
  timed("that bug, beside other cycles that share one account", cycles_that_share_an_account)
  timed("that bug, beside harmless code", harmless_code)
  timed("a copy of that bug for each of its 328,350 suspects", a_copy_for_each_suspect)
  timed("200,000 bugs, each with a writer's site of its own", a_bug_for_each_writer)
  timed("50,000 rings with the same bug, listed once for each", many_rings)
}

fn make_every_transfer(edit recorder: Recorder, teller: Str) {
  accounts = names("account", 100)
  for payer in accounts {
    for payee in accounts { nest(edit recorder, teller, [payer, payee], site: "bank") }
  }
}

fn bank() -> Recorder {
  var recorder = Recorder.new()
  for teller in names("teller", 8) { make_every_transfer(edit recorder, teller) }
  recorder
}

// Each pair of accounts is a suspect, and each three are one in each direction.
const bank_suspect_count = 100 * 99 / 2 + 100 * 99 * 98 / 3

fn one_bug() {
  known_bugs: List<List<Text>> = [["bank:1", "bank:2"]]
  var recorder = bank()
  check(recorder.analyze(max_length: 3, known_bugs) == :nothing_new(bank_suspect_count))

  nest(edit recorder, "audit", ["account 0", "account 1"], site: "audit")
  check(recorder.analyze(max_length: 3, known_bugs) is :suspects(new) and new.size == 1 + 98)
}

fn cycles_that_share_an_account() {
  known_bugs: List<List<Text>> = [["bank:1", "bank:2"], ["save:1", "save:2", "load:1", "load:2"]]
  var two_bugs = bank()
  nest(edit two_bugs, "save", ["account 0", "disk"], site: "save")
  nest(edit two_bugs, "load", ["disk", "account 0"], site: "load")
  check(two_bugs.analyze(max_length: 3, known_bugs) == :nothing_new(bank_suspect_count + 1))

  // These link the two bugs at a second account, and make a new suspect of four tasks.
  nest(edit two_bugs, "u", ["disk", "log"], site: "u")
  nest(edit two_bugs, "v", ["log", "account 1"], site: "v")
  check(
    two_bugs.analyze(max_length: 3, known_bugs) is :inconclusive(rest)
      and rest.example.participants.any(one => one.task == "v")
  )

  var upgraded = bank(), one_teller = bank()
  upgraded.acquire("new", "account 0", "upgrade:1", :shared)
  upgraded.acquire("new", "account 0", "upgrade:2")
  nest(edit one_teller, "teller 0", ["account 0", "disk"], site: "save")
  nest(edit one_teller, "teller 0", ["disk", "account 0"], site: "load")
  for recorder in [upgraded, one_teller] {
    check(recorder.analyze(max_length: 3, known_bugs[..1]) == :nothing_new(bank_suspect_count))
  }
}

fn harmless_code() {
  known_bugs: List<List<Text>> = [["bank:1", "bank:2"]]
  var loaded = Recorder.new()
  loaders = names("loader", 2)
  for loader in loaders { loaded.start("main", loader) }
  for loader in loaders {
    nest(edit loaded, loader, ["account 0", "account 1"], site: "load")
  }

  for loader in loaders { loaded.join("main", loader) }
  run_guarded_tellers(edit loaded)
  for recorder in [audited_bank(:exclusive, sets_up_first: true), loaded] {
    check(recorder.analyze(max_length: 3, known_bugs) == :nothing_new(bank_suspect_count))
  }

  for recorder in [
    audited_bank(:shared, sets_up_first: true),
    audited_bank(:exclusive, sets_up_first: false),
  ] {
    check(recorder.analyze(max_length: 3, known_bugs) is :suspects(new) and new.size == 99)
  }
}

fn audited_bank(audit_mode: Mode, sets_up_first: Bool) -> Recorder {
  var recorder = Recorder.new()
  if sets_up_first {
    nest(edit recorder, "main", ["account 0", "account 1"], site: "init")
  }

  run_guarded_tellers(edit recorder)
  recorder.start("main", "audit")
  recorder.acquire("audit", "g", "audit:0", audit_mode)
  nest(edit recorder, "audit", ["account 0", "account 1"], site: "audit")
  if not sets_up_first {
    nest(edit recorder, "main", ["account 0", "account 1"], site: "init")
  }

  recorder
}

fn run_guarded_tellers(edit recorder: Recorder) {
  for teller in names("teller", 8) {
    recorder.start("main", teller)
    recorder.acquire(teller, "g", "bank:0", :shared)
    make_every_transfer(edit recorder, teller)
    recorder.release(teller, "g")
  }
}

// The list that a user would get by setting aside each suspect of an earlier analysis.
fn bugs_of(recorder: Recorder, max_length: Int) -> List<List<Text>> {
  :suspects(cycles) = recorder.analyze(max_length) else panic("there are suspects")
  cycles.map(cycle => cycle.participants.flat_map(one => [one.holds.site, one.wants.site]))
}

fn a_copy_for_each_suspect() {
  recorder = bank()
  check(recorder.analyze(max_length: 3, bugs_of(recorder, 3)) == :nothing_new(bank_suspect_count))
}

fn a_bug_for_each_writer() {
  var recorder = Recorder.new(prefers_writers: true)
  for site in ["get:1", "get:2"] { recorder.acquire("reader", "rw", site, :shared) }
  for _ in 0..2 { recorder.release("reader", "rw") }
  for site in names("site", 200_000) {
    recorder.acquire("writer", "rw", site)
    recorder.release("writer", "rw")
  }

  known_bugs = bugs_of(recorder, 2)
  check(recorder.analyze(max_length: 2, known_bugs) == :nothing_new(200_000))
  check(recorder.analyze(max_length: 2, known_bugs[1..]) is :suspects([_]))
}

// Each ring has one suspect of two tasks, and one of three.
fn many_rings() {
  var recorder = Recorder.new()
  for ring in names("ring", 50_000) {
    locks = names(ring, 3)
    for at, task in names("task", 3) {
      nest(edit recorder, task, [locks[at], locks[(at + 1) % 3]], site: "bank")
    }

    nest(edit recorder, "task 1", [locks[1], locks[0]], site: "bank")
  }

  check(recorder.analyze(max_length: 2, bugs_of(recorder, 2)) == :nothing_new(50_000))
}
