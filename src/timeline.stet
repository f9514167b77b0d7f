// What happened when, in each run: when each task was running, who started and joined whom, and
// when each request was made.

import ./handoffs { Handoff, Handoffs, is_point, is_time_of }
import ./locks { Request, TaskId }
import ./makings { Making, Makings }

pub type RunId = Size

// A tick counts the begins and finishes so far. These two stand in for one that wasn't recorded.
const run_start = 0
const run_end = Int.max_value()

// The ticks at which a task began and finished.
pub data Span { begin: Int, end: Int }

// A task's span in each run that it took part in.
pub type Lifetime = Map<RunId, Span>

pub type Timeline {
  pub readonly run: RunId = 0,
  next_tick: Int = run_start + 1,
  lifetimes: Map<TaskId, Lifetime> = Map(),
  pub readonly handoffs: Handoffs = Handoffs.new(),
  pub readonly makings: Makings = Makings.new(),

  // The time just after each task's latest handoff in this run.
  times: Map<TaskId, Size> = Map(),

  // The tasks that have been started or joined in this run, and have done nothing themselves.
  idle: Set<TaskId> = Set(),

  // The tasks that have been joined in this run.
  joined: Set<TaskId> = Set(),
}
  claim every task in @joined { @has_appeared(task) }
  claim every task in @idle { @has_appeared(task) and not @has_finished(task) }
  claim every run: RunId { run <= @run or @handoffs.of(run).is_empty() }
  claim every task: TaskId {
    is_time_of(@handoffs.of(@run), task, @times.get(task) else 0)
  }
  claim every request: Request, making: Making {
    if @makings.has(request, making) {
      is_point(@handoffs.of(making.run), request.task, making.time)
    }
  }
  claim @next_tick > run_start
  claim every _, lifetime in @lifetimes { not lifetime.is_empty() }
  claim every task: TaskId, run: RunId {
    if @span(task, run) is some(span) {
      run <= @run
        and span.begin < @next_tick
        and run_start <= span.begin < span.end
        and (span.end == run_end or span.end < @next_tick)
    }
  }

pub fn Timeline.new() -> Timeline {
  claim every task: TaskId { not result.knows(task) }
  claim result.is_at_start_of_run() and result.makings.requests.is_empty()

  Timeline {}
}

pub fn Timeline.next_run(edit self) {
  claim @run == old @run + 1
  claim every task: TaskId, run: RunId { @span(task, run) == (old self).span(task, run) }
  claim every task: TaskId { @knows(task) == (old self).knows(task) }
  claim @is_at_start_of_run() and identical(@handoffs, old @handoffs)
  claim identical(@makings, old @makings)

  @run += 1
  @times = Map()
  @idle = Set()
  @joined = Set()
}

// The lifetime of a task that has been seen.
pub fn Timeline.lifetime(self, task: TaskId) -> read Lifetime {
  proved require @knows(task)
  claim not result.is_empty() and every run: RunId { result.get(run) == @span(task, run) }

  @lifetimes[task]
}

// Whether the task takes part in this run, if only by being started or joined.
pub fn Timeline.has_appeared(self, task: TaskId) -> Bool { @span(task, @run) is not none }

// Whether the task has done anything in this run.
pub fn Timeline.has_begun(self, task: TaskId) -> Bool {
  @has_appeared(task) and not @idle.has(task)
}

pub fn Timeline.was_joined(self, task: TaskId) -> Bool { @joined.has(task) }

pub fn Timeline.has_finished(self, task: TaskId) -> Bool {
  @span(task, @run) is some(span) and span.end != run_end
}

pub fn Timeline.span(self, task: TaskId, run: RunId) -> Span? {
  (try @lifetimes.get(task)).get(run)
}

// Notes that the task does something in this run. Unless it has begun, it was there from the start.
pub fn Timeline.see(edit self, task: TaskId) {
  claim @agrees_apart_from(task, old self) and @has_begun(task)
  claim @has_finished(task) == (old self).has_finished(task)
  claim identical(self, Timeline { ..old self, lifetimes: @lifetimes, idle: @idle })
  claim @has_orderings_of(old self)

  if not @has_appeared(task) { @begin_at(task, run_start) }
  _ = @idle.swap_remove(task)
}

pub fn Timeline.begin(edit self, task: TaskId) {
  proved require not @has_begun(task)
  claim @agrees_apart_from(task, old self) and @has_begun(task) and not @has_finished(task)

  // It comes after just the tasks that have finished by now.
  claim every first: TaskId, second: TaskId, run: RunId {
    @finished_before(first, second, run)
      == if second == task and run == @run {
        (old self).has_finished(first)
      } else {
        (old self).finished_before(first, second, run)
      }
  }

  @begin_at(task, @take_tick())
  _ = @idle.swap_remove(task)
}

fn Timeline.begin_at(edit self, task: TaskId, tick: Int) {
  proved require run_start <= tick < @next_tick

  @lifetimes.get_or_insert(task, Map())[@run] = Span { begin: tick, end: run_end }
}

pub fn Timeline.finish(edit self, task: TaskId) {
  proved require not @has_finished(task)
  claim @agrees_apart_from(task, old self) and @has_finished(task)
  claim @has_orderings_of(old self)

  @see(task)
  tick = @take_tick()
  @lifetimes[task][@run].end = tick
}

pub fn Timeline.start(edit self, task: TaskId, started: TaskId) {
  claim @agrees_apart_from_pair(task, started, old self)
  claim @handoffs.has_one_more(@run, Handoff { from: task, to: started }, old @handoffs)
  claim every other: TaskId { @was_joined(other) == (old self).was_joined(other) }

  @see_pair(task, started)
  @hand_off(Handoff { from: task, to: started })
}

pub fn Timeline.join(edit self, task: TaskId, joined: TaskId) {
  claim @agrees_apart_from_pair(task, joined, old self)
  claim @handoffs.has_one_more(@run, Handoff { from: joined, to: task }, old @handoffs)
  claim every other: TaskId {
    @was_joined(other) == (other == joined or (old self).was_joined(other))
  }

  @see_pair(task, joined)
  @hand_off(Handoff { from: joined, to: task })
  @joined.add(joined)
}

// Notes that `task` does something to `other`, which then takes part in this run too.
fn Timeline.see_pair(edit self, task: TaskId, other: TaskId) {
  claim @agrees_apart_from_pair(task, other, old self)
  claim identical(self, Timeline { ..old self, lifetimes: @lifetimes, idle: @idle })

  if not @has_appeared(other) {
    @begin_at(other, run_start)
    @idle.add(other)
  }

  @see(task)
}

fn Timeline.hand_off(edit self, handoff: Handoff) {
  claim @handoffs.has_one_more(@run, handoff, old @handoffs)
  claim identical(self, Timeline { ..old self, handoffs: @handoffs, times: @times })

  @handoffs.add(@run, handoff)
  time = @handoffs.of(@run).size
  @times[handoff.from] = time
  @times[handoff.to] = time
}

// When a request that the task makes now is made.
pub fn Timeline.now(self, task: TaskId) -> Making {
  claim result.run == @run and is_time_of(@handoffs.of(@run), task, result.time)

  Making { run: @run, time: @times.get(task) else 0 }
}

// Notes that the request's task makes it now.
pub fn Timeline.add_request(edit self, take request: Request) {
  claim @agrees_apart_from_makings(old self)
  claim @makings.has_one_more(old request, @now((old request).task), old @makings)

  making = @now(request.task)
  @makings.add(request, making)
}

fn Timeline.take_tick(edit self) -> Int {
  @next_tick += 1
  @next_tick - 1
}

pub fn Span.overlaps(self, other: Span) -> Bool { @begin <= other.end and other.begin <= @end }

pub spec fn Timeline.knows(self, task: TaskId) -> Bool { @lifetimes.has(task) }

pub spec fn Timeline.is_at_start_of_run(self) -> Bool {
  @handoffs.of(@run).is_empty()
    and every task: TaskId { not @has_appeared(task) and not @was_joined(task) }
}

// Whether `first` finished before `second` began, in that run.
pub spec fn Timeline.finished_before(self, first: TaskId, second: TaskId, run: RunId) -> Bool {
  @span(first, run) is some(earlier)
    and @span(second, run) is some(later)
    and earlier.end < later.begin
}

pub spec fn Timeline.has_orderings_of(self, other: Timeline) -> Bool {
  every first: TaskId, second: TaskId, run: RunId {
    @finished_before(first, second, run) == other.finished_before(first, second, run)
  }
}

// Whether this differs from `other` at most in the task's part in the current run.
pub spec fn Timeline.agrees_apart_from(self, task: TaskId, other: Timeline) -> Bool {
  @run == other.run
    and identical(@handoffs, other.handoffs)
    and identical(@joined, other.joined)
    and (every rest: TaskId { rest == task or @has_begun(rest) == other.has_begun(rest) })
    and (every known: TaskId { @knows(known) == (known == task or other.knows(known)) })
    and every any_task: TaskId, run: RunId {
      (any_task == task and run == @run) or @span(any_task, run) == other.span(any_task, run)
    }
}

pub spec fn Timeline.agrees_apart_from_makings(self, other: Timeline) -> Bool {
  identical(self, Timeline { ..other, makings: @makings })
}

// Whether `task` has now done something in this run, `other` takes part in it, and no begin or
// finish has changed.
pub spec fn Timeline.agrees_apart_from_pair(
  self,
  task: TaskId,
  other: TaskId,
  earlier: Timeline,
) -> Bool {
  @run == earlier.run
    and identical(@makings, earlier.makings)
    and @has_orderings_of(earlier)
    and every one: TaskId {
      is_in_pair = one == task or one == other
      @knows(one) == (is_in_pair or earlier.knows(one))
        and @has_appeared(one) == (is_in_pair or earlier.has_appeared(one))
        and @has_begun(one) == (one == task or earlier.has_begun(one))
        and @has_finished(one) == earlier.has_finished(one)
        and every run: RunId { run == @run or @span(one, run) == earlier.span(one, run) }
    }
}
