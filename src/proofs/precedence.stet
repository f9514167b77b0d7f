// Why the clocks say just what the chains of starts and joins do.

part of precedence

// Whether the clock tells from which points a chain leads to the task, before that time.
spec fn tells(clocks: Clocks, clock: ClockId, log: [Handoff], task: TaskId, time: Int) -> Bool {
  opaque

  claim if result { clock < clocks.count() }

  clock < clocks.count() and every from: Point {
    leads_to(log, from, task, time) == (from.time < clocks.time(clock, from.task))
  }
}

proof fn more_clocks_tell_the_same(
  earlier: Clocks,
  clocks: Clocks,
  clock: ClockId,
  log: [Handoff],
  task: TaskId,
  time: Int,
) {
  about tells(earlier, clock, log, task, time), tells(clocks, clock, log, task, time)
  claim if clocks.extends(earlier) and tells(earlier, clock, log, task, time) {
    tells(clocks, clock, log, task, time)
  }
}

proof fn clock_stays(
  clocks: Clocks,
  clock: ClockId,
  log: [Handoff],
  task: TaskId,
  time: Int,
  later: Int,
) {
  require 0 <= time <= later <= log.size and every at in time..later { log[at].to != task }
  require tells(clocks, clock, log, task, time)
  claim tells(clocks, clock, log, task, later)
}

proof fn receiver_hears_all(
  earlier: Clocks,
  before: ClockId,
  sent: ClockId,
  clocks: Clocks,
  after: ClockId,
  log: [Handoff],
  now: Size,
) {
  require now < log.size and after < clocks.count()
  require tells(earlier, before, log, log[now].to, now)
    and tells(earlier, sent, log, log[now].from, now)
  require every task: TaskId {
    clocks.time(after, task)
      == if task == log[now].from {
        now + 1
      } else {
        max(earlier.time(before, task), earlier.time(sent, task))
      }
  }

  claim tells(clocks, after, log, log[now].to, now + 1)
}

proof fn earlier_clock_is_behind(
  clocks: Clocks,
  first: ClockId,
  second: ClockId,
  log: [Handoff],
  a: Point,
  b: Point,
) {
  require tells(clocks, first, log, a.task, a.time) and tells(clocks, second, log, b.task, b.time)
  require (a.task == b.task and a.time <= b.time) or a.time < clocks.time(second, a.task)
  claim every task: TaskId { clocks.time(first, task) <= clocks.time(second, task) }

  prove every task: TaskId { clocks.time(first, task) <= clocks.time(second, task) } by {
    time = clocks.time(first, task)
    if time > 0 {
      from = Point { task, time: time - 1 }
      deadlocks.chains_link_up(log, from, a, b.task, b.time)
      if a.task == b.task and a.time <= b.time {
        deadlocks.chain_stretches(log, from, from, a.task, a.time, b.time)
      }
    }
  }
}
