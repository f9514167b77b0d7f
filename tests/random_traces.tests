// Compares the package with the model, on random traces that include impossible events.

import nearmiss { Acquisition, Cycle, Participant, Problem, Recorder }
import random { Rng }
import ./model { Action, Event, Model }

// Returns why the recorder refused the event, if it did.
fn record(edit recorder: Recorder, event: Event) -> Problem? {
  task = event.task
  {
    match event.action {
      :begin => recorder.begin(task)
      :finish => recorder.finish(task)
      :acquire(it) => recorder.acquire(task, it.lock, it.site, it.mode)
      :attempt(it, succeeded) => recorder.try_acquire(task, it.lock, it.site, succeeded, it.mode)
      :release(lock) => recorder.release(task, lock)
    }
  } catch error {
    return error.problem
  }

  none
}

// What a trace is drawn from. It varies, so that some are crowded and some have long cycles.
data Shape { tasks: Int, locks: Int, share_rate: F64, is_ring: Bool }

type Trace {
  shape: Shape,
  run: Int = 0,
  recorder: Recorder = Recorder.new(),
  model: Model = Model.new(),
}

fn Trace.step(edit self, task: Str, action: Action) {
  event = Event { run: @run, task, action }
  problem = @model.problem(event)
  expect record(edit @recorder, event) == problem
  if problem is none { @model.add(event) }
}

// A task takes a few locks, and usually lets go of all that it holds.
fn Trace.burst(edit self, edit rng: Rng) {
  task = "t{rng.below(@shape.tasks)}"
  if rng.chance(0.5) { @step(task, :begin) }

  var lock = rng.below(@shape.locks)
  for _ in 0..if rng.chance(0.7) { 2 } else { 4 } {
    lock = if @shape.is_ring { (lock + 1) % @shape.locks } else { rng.below(@shape.locks) }
    taken = Acquisition {
      lock: "l{lock}",
      mode: if rng.chance(@shape.share_rate) { :shared } else { :exclusive },
      site: "s{rng.below(2)}",
    }

    @step(task, if rng.chance(0.85) { :acquire(taken) } else { :attempt(taken, rng.chance(0.7)) })
    if rng.chance(0.1) { @step(task, :release("l{rng.below(@shape.locks)}")) }
  }

  if rng.chance(0.1) { return }
  for hold in @model.held(@run, task) { @step(task, :release(hold.lock)) }
  if rng.chance(0.2) { @step(task, :finish) }
}

fn random_trace(edit rng: Rng) -> Trace {
  shape = Shape {
    tasks: rng.between(2, 6),
    locks: rng.between(2, 5),
    share_rate: [0.0, 0.3, 0.7][rng.below(3)],
    is_ring: rng.chance(0.4),
  }

  var trace = Trace { shape }
  for _ in 0..rng.between(1, 14) {
    trace.burst(edit rng)
    if rng.chance(0.1) {
      trace.run += 1
      trace.recorder.next_run()
    }
  }

  trace
}

// A cycle without its tasks, the same wherever it starts.
fn habit(cycle: [Participant]) -> Text {
  links = cycle.map(one => "{one.holds} > {one.wants}")
  turns = List.filled_by(links.size, at => (links[at..] + links[..at]).join(", "))
  turns.sorted()[0]
}

fn expect_suspects(suspects: [Cycle], possible: [List<Participant>], max_length: Int) {
  wanted = possible.filter(cycle => {
    is_simple = Set.of(cycle.map(one => one.holds.lock)).size == cycle.size
    cycle.size <= max_length and (is_simple or cycle.size == 2)
  })

  found = suspects.map(suspect => habit(suspect.participants))
  expect found.sorted() == Set.of(wanted.map(cycle => habit(cycle))).keys().sorted()
  expect suspects.all(suspect => wanted.has(suspect.participants))
  expect suspects.map(suspect => suspect.participants.size).is_sorted()
}

fn expect_order(order: [Text], model: Model) {
  expect order.sorted() == model.locks().keys().sorted()
  for nesting in model.nestings() {
    held_at = order.find(nesting.holds.lock) else panic("it has every lock")
    expect order[held_at + 1..].has(nesting.wants.lock)
  }
}

fn expect_rules_out_an_order(cycle: Cycle, model: Model) {
  expect cycle.participants.size > 0
  for at, participant in cycle.participants {
    expect model.nestings().has(participant)
    expect participant.wants.lock
      == cycle.participants[(at + 1) % cycle.participants.size].holds.lock
  }
}

// Returns the verdict's kind, with the length of the longest suspect.
fn compare(trace: Trace, max_length: Int) -> Text {
  possible = trace.model.cycles()
  match trace.recorder.analyze(max_length) {
    :suspects(suspects) => {
      expect_suspects(suspects, possible, max_length)
      "suspects of {suspects[suspects.size - 1].participants.size}"
    }
    :order(order) => {
      expect possible.is_empty()
      expect_order(order, trace.model)
      "order"
    }
    :all_dismissed(example) => {
      expect possible.is_empty()
      expect_rules_out_an_order(example, trace.model)
      "all dismissed"
    }
    :inconclusive(unsearched) => {
      expect possible.all(cycle => cycle.size > max_length)
      expect_rules_out_an_order(unsearched.example, trace.model)
      expect unsearched.length_needed > max_length
      expect compare(trace, unsearched.length_needed) != "inconclusive"
      "inconclusive"
    }
  }
}

test "the package agrees with the model" (seed: u64) {
  var rng = random.new(seed)
  _ = compare(random_trace(edit rng), rng.between(2, 5))
}

test "random traces reach every verdict, and long cycles" {
  set_time_limit(120s)
  var rng = random.new(1), kinds = Set<Text>()
  for _ in 0..1500 {
    kinds.add(compare(random_trace(edit rng), rng.between(2, 5)))
  }

  expect kinds.has_all(Set.of(["order", "all dismissed", "inconclusive"]))
  expect kinds.has_all(Set.of(["suspects of 2", "suspects of 3", "suspects of 4", "suspects of 5"]))
}
