// Compares the package with the model, on random traces that include impossible events.

import nearmiss { Acquisition, Cycle, Mode, Participant, Problem, Recorder, Verdict }
import random { Rng }
import ./model { Action, Event, Model, is_known }

// Returns why the recorder refused the event, if it did.
fn record(edit recorder: Recorder, event: Event) -> Problem? {
  task = event.task
  {
    match event.action {
      :begin => recorder.begin(task)
      :finish => recorder.finish(task)
      :start(other) => recorder.start(task, other)
      :join(other) => recorder.join(task, other)
      :acquire(it) => recorder.acquire(task, it.lock, it.site, it.mode)
      :attempt(it, succeeded) => recorder.try_acquire(task, it.lock, it.site, succeeded, it.mode)
      :release(lock) => recorder.release(task, lock)
    }
  } catch error {
    expect error.task == task
    return error.problem
  }

  none
}

// What a trace is drawn from. It varies, so that some are crowded and some have long cycles.
data Shape { tasks: Int, locks: Int, share_rate: F64, is_ring: Bool }

type Trace { shape: Shape, run: Int = 0, recorder: Recorder, model: Model }

fn Trace.new(shape: Shape, prefers_writers: Bool) -> Trace {
  Trace { shape, recorder: Recorder.new(prefers_writers), model: Model.new(prefers_writers) }
}

fn Trace.step(edit self, task: Str, action: Action) {
  event = Event { run: @run, task, action }
  problem = @model.problem(event)
  expect record(edit @recorder, event) == problem
  if problem is none { @model.add(event) }
}

fn Trace.next_run(edit self) {
  @run += 1
  @recorder.next_run()
}

// A task takes a few locks, and usually lets go of all that it holds.
fn Trace.burst(edit self, edit rng: Rng) {
  task = "t{rng.below(@shape.tasks)}"
  if rng.chance(0.5) { @step(task, :begin) }

  var lock = rng.below(@shape.locks)
  for _ in 0..if rng.chance(0.7) { 2 } else { 4 } {
    lock = if @shape.is_ring { (lock + 1) % @shape.locks } else { rng.below(@shape.locks) }
    taken = Acquisition {
      lock: "l{lock}",
      mode: if rng.chance(@shape.share_rate) { :shared } else { :exclusive },
      site: "s{rng.below(2)}",
    }

    @step(task, if rng.chance(0.85) { :acquire(taken) } else { :attempt(taken, rng.chance(0.7)) })
    if rng.chance(0.1) { @step(task, :release("l{rng.below(@shape.locks)}")) }
  }

  if rng.chance(0.1) { return }
  for hold in @model.held(@run, task) { @step(task, :release(hold.lock)) }
  if rng.chance(0.2) { @step(task, :finish) }
}

fn random_trace(edit rng: Rng, prefers_writers: Bool) -> Trace {
  shape = Shape {
    tasks: rng.between(2, 6),
    locks: rng.between(2, 5),
    share_rate: [0.0, 0.3, 0.7][rng.below(3)],
    is_ring: rng.chance(0.4),
  }

  var trace = Trace.new(shape, prefers_writers)
  for _ in 0..rng.between(1, 14) {
    trace.burst(edit rng)
    if rng.chance(0.1) { trace.next_run() }
  }

  trace
}

// A task takes a neighboring lock of a ring in each mode, under each guard that's given a mode.
fn Trace.nest(edit self, task: Str, first: Int, modes: [Mode], guards: [Mode?]) {
  for at, guard in guards {
    mode = guard else continue
    @step(task, :acquire(Acquisition { lock: "g{at}", mode, site: "s" }))
  }

  for at, mode in modes {
    @step(task, :acquire(Acquisition { lock: "l{(first + at) % @shape.locks}", mode, site: "s" }))
  }

  for hold in @model.held(@run, task) { @step(task, :release(hold.lock)) }
}

// Dozens of tasks share a few habits over several runs. Nearly all are kept apart, by taking turns
// or by guards, so the verdict hangs on the one or two exceptions that a bulk dismissal could hide.
// If the locks prefer writers, a third of the tasks write one lock, and the rest nest two reads.
fn crowded_trace(edit rng: Rng, prefers_writers: Bool) -> Trace {
  shape = Shape {
    tasks: rng.between(12, 40),
    locks: if prefers_writers { rng.between(1, 2) } else { rng.between(2, 3) },
    share_rate: 0.0,
    is_ring: true,
  }

  exception_rate = [0.0, 1.0, 3.0][rng.below(3)] / F64(shape.tasks)
  is_guarded = rng.chance(0.5)
  takes_turns = not is_guarded or rng.chance(0.3)
  firsts = List.filled_by(shape.tasks, _ => rng.below(shape.locks))
  var trace = Trace.new(shape, prefers_writers), order = List.filled_by(shape.tasks, task => task)
  for _ in 0..rng.between(2, 4) {
    if rng.chance(0.3) { rng.shuffle(edit order) }
    absence_rate = [0.0, exception_rate, 0.5][rng.below(3)]
    var running = List<Text>()
    for number in order {
      if rng.chance(absence_rate) { continue }
      task = "t{number}"
      if takes_turns and not rng.chance(exception_rate) {
        for earlier in running { trace.step(earlier, :finish) }
        running.clear()
      }

      trace.step(task, :begin)
      running.push(task)
      guards = List.filled_by(if is_guarded { 2 } else { 0 }, at => {
        usual: Mode = if at == 1 and number % 2 == 0 { :shared } else { :exclusive }
        unusual: Mode? = if rng.chance(0.5) { none } else { Mode.shared }
        if rng.chance(exception_rate) { unusual } else { some(usual) }
      })

      modes: List<Mode> = if not prefers_writers {
        [:exclusive, :exclusive]
      } else if number % 3 == 0 {
        [:exclusive]
      } else {
        [:shared, :shared]
      }

      trace.nest(task, firsts[number], modes, guards)
    }

    trace.next_run()
  }

  trace
}

// A cycle without its tasks, the same wherever it starts.
fn habit(cycle: [Participant]) -> Text {
  links = cycle.map(one => "{one.holds} > {one.wants}")
  turns = List.filled_by(links.size, at => (links[at..] + links[..at]).join(", "))
  turns.sorted()[0]
}

fn expect_suspects(suspects: [Cycle], wanted: [List<Participant>]) {
  found = suspects.map(suspect => habit(suspect.participants))
  expect found.sorted() == Set.of(wanted.map(cycle => habit(cycle))).keys().sorted()
  expect suspects.all(suspect => wanted.has(suspect.participants))
  expect suspects.map(suspect => suspect.participants.size).is_sorted()
}

fn expect_order(order: [Text], model: Model) {
  expect order.sorted() == model.locks().keys().sorted()
  for nesting in model.nestings() {
    held_at = order.find(nesting.holds.lock) else panic("it has every lock")
    expect order[held_at + 1..].has(nesting.wants.lock)
  }
}

fn expect_rules_out_an_order(cycle: Cycle, model: Model) {
  expect cycle.participants.size > 0
  for at, participant in cycle.participants {
    expect model.nestings().has(participant)
    expect participant.wants.lock
      == cycle.participants[(at + 1) % cycle.participants.size].holds.lock
  }
}

// Returns the verdict's kind, with the longest suspect's length and number of queued writers.
fn compare(trace: Trace, max_length: Int) -> Text {
  model = trace.model
  match trace.recorder.analyze(max_length) {
    :suspects(suspects) => {
      expect_suspects(suspects, model.suspects(max_length))
      longest = suspects[suspects.size - 1].participants
      queued = longest.count(one => one.is_queued())
      "suspects of {longest.size}{if queued > 0 { ", {queued} queued" } else { "" }}"
    }
    :order(order) => {
      expect not model.has_cycle()
      expect_order(order, model)
      "order"
    }
    :all_dismissed(example) => {
      expect not model.has_cycle()
      expect_rules_out_an_order(example, model)
      "all dismissed"
    }
    :inconclusive(unsearched) => {
      expect not model.has_cycle(max_length)
      expect_rules_out_an_order(unsearched.example, model)
      expect unsearched.length_needed > max_length
      expect compare(trace, unsearched.length_needed) != "inconclusive"
      "inconclusive"
    }
    :nothing_new(_) => panic("no bug is known")
  }
}

test "the package agrees with the model" (seed: u64) {
  var rng = random.new(seed)
  _ = compare(random_trace(edit rng, prefers_writers: each(false, true)), rng.between(2, 5))
}

test "random traces reach every verdict, and long cycles" {
  set_time_limit(120s)
  var rng = random.new(1), kinds = Set<Text>()
  for _ in 0..1500 {
    kinds.add(compare(random_trace(edit rng, prefers_writers: false), rng.between(2, 5)))
  }

  expect kinds.has_all(Set.of(["order", "all dismissed", "inconclusive"]))
  expect kinds.has_all(Set.of(["suspects of 2", "suspects of 3", "suspects of 4", "suspects of 5"]))
}

test "the package agrees with the model on crowded traces" (seed: u64) {
  set_time_limit(120s)
  var rng = random.new(seed)
  _ = compare(crowded_trace(edit rng, prefers_writers: false), rng.between(2, 3))
}

test "crowded traces are often dismissed, and often not" {
  set_time_limit(120s)
  var rng = random.new(1), kinds = Map<Text, Int>()
  for _ in 0..300 {
    kinds.increment(compare(crowded_trace(edit rng, prefers_writers: false), 3))
  }

  expect kinds["all dismissed"] >= 100
  expect kinds["suspects of 2"] >= 50 and kinds["suspects of 3"] >= 5
}

// Each task has a few short habits on a ring of locks, so that long cycles need queued writers.
fn readers_and_writers(edit rng: Rng) -> Trace {
  shape = Shape {
    tasks: rng.between(3, 20),
    locks: rng.between(2, 4),
    share_rate: 0.8,
    is_ring: true,
  }

  var trace = Trace.new(shape, prefers_writers: true)
  for _ in 0..rng.between(4, 14) {
    modes: List<Mode> = if rng.chance(0.4) {
      [:exclusive]
    } else {
      List.filled_by(2, _ => if rng.chance(shape.share_rate) { Mode.shared } else { :exclusive })
    }

    guard: Mode? = if rng.chance(0.2) { Mode.all[rng.below(2)] } else { none }
    trace.nest("t{rng.below(shape.tasks)}", rng.below(shape.locks), modes, [guard])
  }

  trace
}

test "the package agrees with the model on cycles with up to three queued writers" {
  set_time_limit(120s)
  var rng = random.new(1), kinds = Set<Text>()
  for _ in 0..1500 {
    kinds.add(compare(random_trace(edit rng, prefers_writers: true), rng.between(2, 5)))
    kinds.add(compare(readers_and_writers(edit rng), rng.between(2, 6)))
  }

  expect kinds.has_all(Set.of(["order", "all dismissed", "inconclusive", "suspects of 3"]))
  for length, queued in [0, 0, 1, 1, 2, 2, 3] {
    expect queued == 0 or kinds.has("suspects of {length}, {queued} queued")
  }
}

test "the package agrees with the model on crowds of readers and writers" {
  set_time_limit(120s)
  var rng = random.new(1), kinds = Map<Text, Int>()
  for _ in 0..300 {
    kinds.increment(compare(crowded_trace(edit rng, prefers_writers: true), 4))
  }

  expect kinds["all dismissed"] >= 100 and kinds["suspects of 2, 1 queued"] >= 25
}

fn habits(seed: u64, prefers_writers: Bool, max_length: Int) -> Set<Text> {
  var rng = random.new(seed)
  verdict = random_trace(edit rng, prefers_writers).recorder.analyze(max_length)
  :suspects(cycles) = verdict else return Set()
  Set.of(cycles.map(cycle => habit(cycle.participants)))
}

test "saying that locks prefer writers loses no suspect" (seed: u64) {
  max_length = each(2, 5)
  expect habits(seed, prefers_writers: true, max_length)
    .has_all(habits(seed, prefers_writers: false, max_length))
}

// Any task starts or joins any other, between bursts and while it holds locks.
fn tangled_trace(edit rng: Rng, prefers_writers: Bool) -> Trace {
  shape = Shape {
    tasks: rng.between(2, 7),
    locks: rng.between(2, 4),
    share_rate: [0.0, 0.3, 0.7][rng.below(3)],
    is_ring: rng.chance(0.4),
  }

  var trace = Trace.new(shape, prefers_writers)
  for _ in 0..rng.between(4, 20) {
    trace.burst(edit rng)
    for _ in 0..rng.below(4) {
      other = "t{rng.below(shape.tasks)}"
      trace.step(
        "t{rng.below(shape.tasks)}",
        if rng.chance(0.7) { :start(other) } else { :join(other) },
      )
    }

    if rng.chance(0.15) { trace.next_run() }
  }

  trace
}

test "the package agrees with the model when tasks start and join each other" (seed: u64) {
  set_time_limit(120s)
  var rng = random.new(seed)
  _ = compare(tangled_trace(edit rng, prefers_writers: each(false, true)), rng.between(2, 4))
}

// The task goes through some phases. In each, it starts a few helpers that share a habit, and waits
// for them, either by itself or through a collector. A lone helper may have phases of its own.
fn Trace.raise(edit self, edit plan: Rng, edit luck: Rng, task: Str, depth: Int, slip_rate: F64) {
  for phase in 0..plan.between(2, 3) {
    habit = plan.below(@shape.locks)
    modes: List<Mode> = if plan.chance(@shape.share_rate) {
      [:shared, :shared]
    } else {
      [:exclusive, :exclusive]
    }

    if plan.chance(0.4) { @nest(task, plan.below(@shape.locks), modes, []) }

    var helpers = List.filled_by(plan.between(1, 4), at => "{task}.{phase}{at}")
    is_nested = helpers.size == 1 and depth > 0
    joiner = if plan.chance(0.3) { "{task}.{phase}c" } else { Text(task) }
    if not is_nested { helpers.retain(_ => not luck.chance(slip_rate)) }
    luck.shuffle(edit helpers)
    for helper in helpers {
      if not luck.chance(slip_rate) { @step(task, :start(helper)) }
    }

    for helper in helpers {
      if is_nested { @raise(edit plan, edit luck, helper, depth - 1, slip_rate) }
      @nest(helper, habit, modes, [])
    }

    if luck.chance(slip_rate) { @nest(task, luck.below(@shape.locks), modes, []) }
    luck.shuffle(edit helpers)
    for helper in helpers {
      if not luck.chance(slip_rate) { @step(joiner, :join(helper)) }
    }

    if joiner != task { @step(task, :join(joiner)) }
  }
}

// Dozens of tasks follow one plan over several runs. Nearly all their requests are kept apart, so
// the verdict hangs on the one or two slips that a bulk dismissal could hide.
fn family_trace(edit rng: Rng, prefers_writers: Bool) -> Trace {
  shape = Shape {
    tasks: 0,
    locks: rng.between(2, 3),
    share_rate: if prefers_writers { 0.5 } else { 0.0 },
    is_ring: true,
  }

  seed = rng.below(1 << 30)
  slip_rate = [0.0, 0.01, 0.05][rng.below(3)]
  var trace = Trace.new(shape, prefers_writers)
  for _ in 0..rng.between(1, 3) {
    var plan = random.new(u64(seed))
    trace.raise(edit plan, edit rng, "main", depth: 3, slip_rate)
    trace.next_run()
  }

  trace
}

test "the package agrees with the model on families of tasks, which are often dismissed and often not" {
  set_time_limit(120s)
  prefers_writers = each(false, true)
  var rng = random.new(1), kinds = Map<Text, Int>()
  for _ in 0..400 {
    kinds.increment(compare(family_trace(edit rng, prefers_writers), 3))
  }

  expect kinds["all dismissed"] >= 50 and kinds["suspects of 2"] >= 25
}

fn tangled_habits(seed: u64, prefers_writers: Bool) -> Set<Text> {
  var rng = random.new(seed)
  verdict = tangled_trace(edit rng, prefers_writers).recorder.analyze(max_length: 4)
  :suspects(cycles) = verdict else return Set()
  Set.of(cycles.map(cycle => habit(cycle.participants)))
}

test "preferring writers loses no suspect among tasks that start and join each other" (seed: u64) {
  set_time_limit(120s)
  expect tangled_habits(seed, prefers_writers: true)
    .has_all(tangled_habits(seed, prefers_writers: false))
}

// Tasks nest locks around a ring, and then any two, in a few functions with sites of their own.
fn trace_of_functions(edit rng: Rng, prefers_writers: Bool) -> Trace {
  shape = Shape {
    tasks: rng.between(3, 5),
    locks: rng.between(3, 4),
    share_rate: [0.0, 0.5][rng.below(2)],
    is_ring: true,
  }

  var trace = Trace.new(shape, prefers_writers)

  // No lock is shared between modules, though their functions may be.
  for module in 0..rng.between(1, 3) {
    usual = rng.below(3)
    for at in 0..shape.locks + rng.below(4) {
      task = "t{rng.below(shape.tasks)}"
      function = if rng.chance(0.85) { usual } else { rng.below(3) }
      first = at % shape.locks
      second = if at < shape.locks { (at + 1) % shape.locks } else { rng.below(shape.locks) }
      for line, lock in [first, second] {
        mode: Mode = if rng.chance(shape.share_rate) { :shared } else { :exclusive }
        taken = Acquisition { lock: "m{module}.l{lock}", mode, site: "f{function}:{line}" }
        trace.step(task, :acquire(taken))
      }

      for hold in trace.model.held(trace.run, task) { trace.step(task, :release(hold.lock)) }
    }
  }

  trace
}

// Each bug has most of the sites of some functions. No trace has the last function.
fn random_bugs(edit rng: Rng) -> List<List<Text>> {
  List.filled_by(rng.below(4), _ => {
    functions = ["f0", "f1", "f2", "f3"].filter(_ => rng.chance(0.6))
    var sites = functions.flat_map(it => ["{it}:0", "{it}:1"]).filter(_ => rng.chance(0.95))
    rng.shuffle(edit sites)
    sites
  })
}

// Returns the verdict's kind, and whether a pass left longer known suspects unsearched.
fn compare_known(trace: Trace, max_length: Int, known_bugs: [List<Text>]) -> Text {
  plain = trace.recorder.analyze(max_length)
  verdict = trace.recorder.analyze(max_length, known_bugs)
  found = trace.model.suspects(max_length)
  used = known_bugs.filter(bug => found.any(suspect => is_known(suspect, [bug])))
  expect verdict == trace.recorder.analyze(max_length, used)
  if used.is_empty() {
    expect verdict == plain
    return "none known"
  }

  new = found.filter(suspect => not is_known(suspect, known_bugs))
  match verdict {
    :suspects(suspects) => {
      expect not new.is_empty()
      expect_suspects(suspects, new)
      expect plain is :suspects(all)
        and suspects == all.filter(it => not is_known(it.participants, known_bugs))
      "some new"
    }
    :nothing_new(count) => {
      of_any_length = trace.model.suspects(Int.max_value())
      expect of_any_length.all(suspect => is_known(suspect, known_bugs))
      expect count == Set.of(found.map(suspect => habit(suspect))).size
      if of_any_length.size > found.size { "longer ones known" } else { "nothing new" }
    }
    :inconclusive(unsearched) => {
      expect new.is_empty() and unsearched.length_needed > max_length
      expect_rules_out_an_order(unsearched.example, trace.model)
      settled = compare_known(trace, unsearched.length_needed, known_bugs)
      expect not settled.starts_with("inconclusive")
      "inconclusive, then {settled}"
    }
    :order(_) | :all_dismissed(_) => panic("there's a suspect")
  }
}

test "the package agrees with the model on which suspects are new" (seed: u64) {
  var rng = random.new(seed)
  trace = trace_of_functions(edit rng, prefers_writers: each(false, true))
  _ = compare_known(trace, rng.between(2, 4), random_bugs(edit rng))
}

test "random known bugs reach every verdict, and hide no longer suspect that's new" {
  set_time_limit(120s)
  prefers_writers = each(false, true)
  var rng = random.new(1), kinds = Map<Text, Int>()
  for _ in 0..3000 {
    trace = trace_of_functions(edit rng, prefers_writers)
    kinds.increment(compare_known(trace, rng.between(2, 3), random_bugs(edit rng)))
  }

  for kind in ["none known", "some new", "nothing new", "longer ones known"] {
    expect kinds[kind] >= 10
  }

  expect kinds["inconclusive, then some new"] >= 10
    and kinds["inconclusive, then nothing new"] >= 10
}

// The same trace, in which those acquisitions were attempts, and so never waited.
fn without_waits(trace: Trace, positions: [Int], prefers_writers: Bool) -> Recorder {
  var recorder = Recorder.new(prefers_writers), run = 0
  for at, event in trace.model.events {
    for _ in run..event.run { recorder.next_run() }
    run = event.run
    action: Action = match event.action {
      :acquire(taken) if positions.has(at) => :attempt(taken, true)
      else => event.action
    }

    expect record(edit recorder, Event { ..event, action }) is none
  }

  recorder
}

// A verdict without its tasks and examples. An order counts as every cycle's being dismissed.
fn gist(verdict: Verdict) -> Text {
  match verdict {
    :order(_) | :all_dismissed(_) => "all is well"
    :suspects(cycles) => "{cycles.map(cycle => habit(cycle.participants)).sorted()}"
    :inconclusive(rest) => "it needs {rest.length_needed}"
    :nothing_new(count) => "{count} known"
  }
}

// Tasks nest locks around a ring, and each of the rules keeps some pairs of them apart.
fn trace_of_mixed_rules(edit rng: Rng, prefers_writers: Bool) -> Trace {
  shape = Shape {
    tasks: rng.between(3, 8),
    locks: rng.between(2, 4),
    share_rate: [0.0, 0.6][rng.below(2)],
    is_ring: true,
  }

  var trace = Trace.new(shape, prefers_writers)
  for _ in 0..rng.between(4, 14) {
    task = "t{rng.below(shape.tasks)}"
    if rng.chance(0.5) { trace.step("t0", :start(task)) } else { trace.step(task, :begin) }
    modes =
      List.filled_by(2, _ => if rng.chance(shape.share_rate) { Mode.shared } else { :exclusive })
    guard: Mode? = if rng.chance(0.6) { Mode.all[rng.below(2)] } else { none }
    trace.nest(task, rng.below(shape.locks), modes, [guard])
    if rng.chance(0.15) { trace.step(task, :finish) }
    if rng.chance(0.15) { trace.step("t0", :join(task)) }
  }

  trace
}

test "requests that are dismissed beside all that they could wait for change no verdict" {
  set_time_limit(120s)
  prefers_writers = each(false, true)
  var rng = random.new(1)
  for round in 0..1200 {
    trace = match round % 4 {
      0 => tangled_trace(edit rng, prefers_writers)
      1 => trace_of_functions(edit rng, prefers_writers)
      else => trace_of_mixed_rules(edit rng, prefers_writers)
    }

    left_out = trace.model.harmless_requests().filter(_ => rng.chance(0.7)).flat_map(it => it)
    known_bugs = random_bugs(edit rng) + [["s0"]]
    max_length = rng.between(2, 3)
    expect gist(trace.recorder.analyze(max_length, known_bugs))
      == gist(without_waits(trace, left_out, prefers_writers).analyze(max_length, known_bugs))
  }
}

test "the package agrees with the model when the rules are mixed" (seed: u64) {
  var rng = random.new(seed)
  _ = compare(trace_of_mixed_rules(edit rng, prefers_writers: each(false, true)), rng.between(2, 4))
}
