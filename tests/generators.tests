// Draws random traces of several kinds, each aimed at a different way of going wrong.

import nearmiss { Acquisition, Mode }
import random { Rng }
import ./traces { Trace }

// What a trace is drawn from. It varies, so that some are crowded and some have long cycles.
data Shape { tasks: Int, locks: Int, share_rate: F64, is_ring: Bool }

pub fn random_trace(edit rng: Rng, prefers_writers: Bool) -> Trace {
  shape = Shape {
    tasks: rng.between(2, 6),
    locks: rng.between(2, 5),
    share_rate: [0.0, 0.3, 0.7][rng.below(3)],
    is_ring: rng.chance(0.4),
  }

  var trace = Trace.new(prefers_writers)
  for _ in 0..rng.between(1, 14) {
    burst(edit trace, shape, edit rng)
    if rng.chance(0.1) { trace.next_run() }
  }

  trace
}

// Dozens of tasks share a few habits over several runs. Nearly all are kept apart, by taking turns
// or by guards, so the verdict hangs on the one or two exceptions that a bulk dismissal could hide.
// If the locks prefer writers, a third of the tasks write one lock, and the rest nest two reads.
pub fn crowded_trace(edit rng: Rng, prefers_writers: Bool) -> Trace {
  shape = Shape {
    tasks: rng.between(12, 40),
    locks: if prefers_writers { rng.between(1, 2) } else { rng.between(2, 3) },
    share_rate: 0.0,
    is_ring: true,
  }

  exception_rate = [0.0, 1.0, 3.0][rng.below(3)] / F64(shape.tasks)
  is_guarded = rng.chance(0.5)
  takes_turns = not is_guarded or rng.chance(0.3)
  firsts = List.filled_by(shape.tasks, _ => rng.below(shape.locks))
  var trace = Trace.new(prefers_writers), order = List.filled_by(shape.tasks, task => task)
  for _ in 0..rng.between(2, 4) {
    if rng.chance(0.3) { rng.shuffle(edit order) }
    absence_rate = [0.0, exception_rate, 0.5][rng.below(3)]
    var running = List<Text>()
    for number in order {
      if rng.chance(absence_rate) { continue }
      task = "t{number}"
      if takes_turns and not rng.chance(exception_rate) {
        for earlier in running { trace.step(earlier, :finish) }
        running.clear()
      }

      trace.step(task, :begin)
      running.push(task)
      guards = List.filled_by(if is_guarded { 2 } else { 0 }, at => {
        usual: Mode = if at == 1 and number % 2 == 0 { :shared } else { :exclusive }
        unusual: Mode? = if rng.chance(0.5) { none } else { Mode.shared }
        if rng.chance(exception_rate) { unusual } else { some(usual) }
      })

      modes: List<Mode> = if not prefers_writers {
        [:exclusive, :exclusive]
      } else if number % 3 == 0 {
        [:exclusive]
      } else {
        [:shared, :shared]
      }

      take_neighbors(edit trace, shape, task, firsts[number], modes, guards)
    }

    trace.next_run()
  }

  trace
}

// Each task has a few short habits on a ring of locks, so that long cycles need queued writers.
pub fn readers_and_writers(edit rng: Rng) -> Trace {
  shape = Shape {
    tasks: rng.between(3, 20),
    locks: rng.between(2, 4),
    share_rate: 0.8,
    is_ring: true,
  }

  var trace = Trace.new(prefers_writers: true)
  for _ in 0..rng.between(4, 14) {
    modes: List<Mode> = if rng.chance(0.4) {
      [:exclusive]
    } else {
      List.filled_by(2, _ => if rng.chance(shape.share_rate) { Mode.shared } else { :exclusive })
    }

    guard: Mode? = if rng.chance(0.2) { Mode.all[rng.below(2)] } else { none }
    take_neighbors(edit trace, shape, "t{rng.below(shape.tasks)}", rng.below(shape.locks), modes, [
      guard,
    ])
  }

  trace
}

// Any task starts or joins any other, between bursts and while it holds locks.
pub fn tangled_trace(edit rng: Rng, prefers_writers: Bool) -> Trace {
  shape = Shape {
    tasks: rng.between(2, 7),
    locks: rng.between(2, 4),
    share_rate: [0.0, 0.3, 0.7][rng.below(3)],
    is_ring: rng.chance(0.4),
  }

  var trace = Trace.new(prefers_writers)
  for _ in 0..rng.between(4, 20) {
    burst(edit trace, shape, edit rng)
    for _ in 0..rng.below(4) {
      other = "t{rng.below(shape.tasks)}"
      trace.step(
        "t{rng.below(shape.tasks)}",
        if rng.chance(0.7) { :start(other) } else { :join(other) },
      )
    }

    if rng.chance(0.15) { trace.next_run() }
  }

  trace
}

// Dozens of tasks follow one plan over several runs. Nearly all their requests are kept apart, so
// the verdict hangs on the one or two slips that a bulk dismissal could hide.
pub fn family_trace(edit rng: Rng, prefers_writers: Bool) -> Trace {
  shape = Shape {
    tasks: 0,
    locks: rng.between(2, 3),
    share_rate: if prefers_writers { 0.5 } else { 0.0 },
    is_ring: true,
  }

  seed = rng.below(1 << 30)
  slip_rate = [0.0, 0.01, 0.05][rng.below(3)]
  var trace = Trace.new(prefers_writers)
  for _ in 0..rng.between(1, 3) {
    var plan = random.new(u64(seed))
    raise(edit trace, shape, edit plan, edit rng, "main", depth: 3, slip_rate)
    trace.next_run()
  }

  trace
}

// Tasks nest locks around a ring, and then any two, in a few functions with sites of their own.
pub fn trace_of_functions(edit rng: Rng, prefers_writers: Bool) -> Trace {
  shape = Shape {
    tasks: rng.between(3, 5),
    locks: rng.between(3, 4),
    share_rate: [0.0, 0.5][rng.below(2)],
    is_ring: true,
  }

  var trace = Trace.new(prefers_writers)

  // No lock is shared between modules, though their functions may be.
  for module in 0..rng.between(1, 3) {
    usual = rng.below(3)
    for at in 0..shape.locks + rng.below(4) {
      task = "t{rng.below(shape.tasks)}"
      function = if rng.chance(0.85) { usual } else { rng.below(3) }
      first = at % shape.locks
      second = if at < shape.locks { (at + 1) % shape.locks } else { rng.below(shape.locks) }
      for line, lock in [first, second] {
        mode: Mode = if rng.chance(shape.share_rate) { :shared } else { :exclusive }
        taken = Acquisition { lock: "m{module}.l{lock}", mode, site: "f{function}:{line}" }
        trace.step(task, :acquire(taken))
      }

      trace.release_all(task)
    }
  }

  trace
}

// Each bug has most of the sites of some functions. No trace has the last function.
pub fn random_bugs(edit rng: Rng) -> List<List<Text>> {
  List.filled_by(rng.below(4), _ => {
    functions = ["f0", "f1", "f2", "f3"].filter(_ => rng.chance(0.6))
    var sites = functions.flat_map(it => ["{it}:0", "{it}:1"]).filter(_ => rng.chance(0.95))
    rng.shuffle(edit sites)
    sites
  })
}

// Tasks nest locks around a ring, and each of the rules keeps some pairs of them apart.
pub fn trace_of_mixed_rules(edit rng: Rng, prefers_writers: Bool) -> Trace {
  shape = Shape {
    tasks: rng.between(3, 8),
    locks: rng.between(2, 4),
    share_rate: [0.0, 0.6][rng.below(2)],
    is_ring: true,
  }

  var trace = Trace.new(prefers_writers)
  for _ in 0..rng.between(4, 14) {
    task = "t{rng.below(shape.tasks)}"
    if rng.chance(0.5) { trace.step("t0", :start(task)) } else { trace.step(task, :begin) }
    modes =
      List.filled_by(2, _ => if rng.chance(shape.share_rate) { Mode.shared } else { :exclusive })
    guard: Mode? = if rng.chance(0.6) { Mode.all[rng.below(2)] } else { none }
    take_neighbors(edit trace, shape, task, rng.below(shape.locks), modes, [guard])
    if rng.chance(0.15) { trace.step(task, :finish) }
    if rng.chance(0.15) { trace.step("t0", :join(task)) }
  }

  trace
}

// A task takes a few locks, and usually lets go of all that it holds.
fn burst(edit trace: Trace, shape: Shape, edit rng: Rng) {
  task = "t{rng.below(shape.tasks)}"
  if rng.chance(0.5) { trace.step(task, :begin) }

  var lock = rng.below(shape.locks)
  for _ in 0..if rng.chance(0.7) { 2 } else { 4 } {
    lock = if shape.is_ring { (lock + 1) % shape.locks } else { rng.below(shape.locks) }
    taken = Acquisition {
      lock: "l{lock}",
      mode: if rng.chance(shape.share_rate) { :shared } else { :exclusive },
      site: "s{rng.below(2)}",
    }

    trace.step(
      task,
      if rng.chance(0.85) { :acquire(taken) } else { :attempt(taken, rng.chance(0.7)) },
    )
    if rng.chance(0.1) { trace.step(task, :release("l{rng.below(shape.locks)}")) }
  }

  if rng.chance(0.1) { return }
  trace.release_all(task)
  if rng.chance(0.2) { trace.step(task, :finish) }
}

// A task takes a neighboring lock of a ring in each mode, under each guard that's given a mode.
fn take_neighbors(
  edit trace: Trace,
  shape: Shape,
  task: Str,
  first: Int,
  modes: [Mode],
  guards: [Mode?],
) {
  for at, guard in guards {
    mode = guard else continue
    trace.step(task, :acquire(Acquisition { lock: "g{at}", mode, site: "s" }))
  }

  for at, mode in modes {
    trace.step(task, :acquire(Acquisition {
      lock: "l{(first + at) % shape.locks}",
      mode,
      site: "s",
    }))
  }

  trace.release_all(task)
}

// The task goes through some phases. In each, it starts a few helpers that share a habit, and waits
// for them, either by itself or through a collector. A lone helper may have phases of its own.
fn raise(
  edit trace: Trace,
  shape: Shape,
  edit plan: Rng,
  edit luck: Rng,
  task: Str,
  depth: Int,
  slip_rate: F64,
) {
  for phase in 0..plan.between(2, 3) {
    habit = plan.below(shape.locks)
    modes: List<Mode> = if plan.chance(shape.share_rate) {
      [:shared, :shared]
    } else {
      [:exclusive, :exclusive]
    }

    if plan.chance(0.4) {
      take_neighbors(edit trace, shape, task, plan.below(shape.locks), modes, [])
    }

    var helpers = List.filled_by(plan.between(1, 4), at => "{task}.{phase}{at}")
    is_nested = helpers.size == 1 and depth > 0
    joiner = if plan.chance(0.3) { "{task}.{phase}c" } else { Text(task) }
    if not is_nested { helpers.retain(_ => not luck.chance(slip_rate)) }
    luck.shuffle(edit helpers)
    for helper in helpers {
      if not luck.chance(slip_rate) { trace.step(task, :start(helper)) }
    }

    for helper in helpers {
      if is_nested {
        raise(edit trace, shape, edit plan, edit luck, helper, depth - 1, slip_rate)
      }

      take_neighbors(edit trace, shape, helper, habit, modes, [])
    }

    if luck.chance(slip_rate) {
      take_neighbors(edit trace, shape, task, luck.below(shape.locks), modes, [])
    }

    luck.shuffle(edit helpers)
    for helper in helpers {
      if not luck.chance(slip_rate) { trace.step(joiner, :join(helper)) }
    }

    if joiner != task { trace.step(task, :join(joiner)) }
  }
}
