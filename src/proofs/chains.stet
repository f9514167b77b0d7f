// Facts about chains of starts and joins.

part of deadlocks

// A chain may be taken up earlier in its first task, and left later in its last.
pub proof fn chain_stretches(
  log: [Handoff],
  from: Point,
  earlier: Point,
  task: TaskId,
  time: Int,
  later: Int,
) {
  require earlier.task == from.task and earlier.time <= from.time and time <= later
  decreases later
  claim if leads_to(log, from, task, time) { leads_to(log, earlier, task, later) }

  if time < later and later > 0 {
    chain_stretches(log, from, earlier, task, time, later - 1)
  } else if later > 0 {
    chain_stretches(log, from, earlier, task, time - 1, later - 1)
    if log.get(time - 1) is some(last) {
      chain_stretches(log, from, earlier, last.from, time - 1, later - 1)
    }
  }
}

pub proof fn chains_link_up(log: [Handoff], a: Point, b: Point, task: TaskId, time: Int) {
  decreases time
  claim if leads_to(log, a, b.task, b.time) and leads_to(log, b, task, time) {
    leads_to(log, a, task, time)
  }

  if time > b.time {
    chains_link_up(log, a, b, task, time - 1)
    chain_stretches(log, a, a, b.task, b.time, time - 1)
    if log.get(time - 1) is some(last) { chains_link_up(log, a, b, last.from, time - 1) }
  }
}

pub proof fn precedence_is_transitive(log: [Handoff], a: Point, b: Point, c: Point) {
  about precedes(log, a, b), precedes(log, b, c)
  claim if precedes(log, a, b) and precedes(log, b, c) { precedes(log, a, c) }

  chains_link_up(log, a, b, c.task, c.time)
  if a.task == b.task and a.time <= b.time { chain_stretches(log, b, a, c.task, c.time, c.time) }
}

// No new chain reaches a task while nothing is handed to it.
pub proof fn nothing_arrives(log: [Handoff], from: Point, task: TaskId, time: Int, later: Int) {
  require 0 <= time <= later <= log.size and every at in time..later { log[at].to != task }
  decreases later
  claim leads_to(log, from, task, later) == leads_to(log, from, task, time)

  if time < later { nothing_arrives(log, from, task, time, later - 1) }
}

// A making is recorded at the time of its task's latest handoff. That orders it against other tasks
// just as the time at which it was really made would, whatever happens later in the run.
pub proof fn time_may_stand_still(log: [Handoff], recorded: Point, real: Point, other: Point) {
  require recorded.task == real.task and other.task != real.task and real.time <= log.size
  require is_time_of(log[..real.time], real.task, recorded.time)
  claim precedes(log, recorded, other) == precedes(log, real, other)
  claim precedes(log, other, recorded) == precedes(log, other, real)

  nothing_arrives(log, other, real.task, recorded.time, real.time)
}

pub proof fn being_kept_apart_is_mutual(timeline: Timeline, a: Request, b: Request) {
  about are_kept_apart(timeline, a, b)
  claim are_kept_apart(timeline, a, b) == are_kept_apart(timeline, b, a)
}

pub proof fn other_requests_make_no_difference(
  fewer: Timeline,
  more: Timeline,
  a: Request,
  b: Request,
) {
  require more.agrees_apart_from_makings(fewer)
  require every making: Making {
    was_made(more, a, making) == was_made(fewer, a, making)
      and was_made(more, b, making) == was_made(fewer, b, making)
  }

  claim can_wait_together(more, a, b) == can_wait_together(fewer, a, b)

  prove ran_in_turn(more, a.task, b.task) == ran_in_turn(fewer, a.task, b.task)
  prove are_kept_apart(more, a, b) == are_kept_apart(fewer, a, b)
}
