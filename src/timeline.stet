// When each task was running, in each run.

import ./locks { TaskId }

pub type RunId = Int

// A tick counts the begins and finishes so far. These two stand in for one that wasn't recorded.
const run_start = 0
const run_end = Int.max_value()

// The ticks at which a task began and finished.
pub data Span { begin: Int, end: Int }

// A task's span in each run that it took part in.
pub type Lifetime = Map<RunId, Span>

pub type Timeline {
  run: RunId = 0,
  tick: Int = run_start,
  lifetimes: Map<TaskId, Lifetime> = Map(),
}

pub fn Timeline.new() -> Timeline { Timeline {} }

pub fn Timeline.next_run(edit self) { @run += 1 }

// The lifetime of a task that has been seen.
pub fn Timeline.lifetime(self, task: TaskId) -> read Lifetime { @lifetimes[task] }

// Whether the task has done anything in this run.
pub fn Timeline.has_begun(self, task: TaskId) -> Bool { @current_span(task) is not none }

pub fn Timeline.has_finished(self, task: TaskId) -> Bool {
  @current_span(task) is some(span) and span.end != run_end
}

fn Timeline.current_span(self, task: TaskId) -> Span? { (try @lifetimes.get(task)).get(@run) }

// Notes that the task takes part in this run. Unless it has begun, it was there from the start.
pub fn Timeline.see(edit self, task: TaskId) {
  if not @has_begun(task) { @begin_at(task, run_start) }
}

pub fn Timeline.begin(edit self, task: TaskId) {
  @tick += 1
  @begin_at(task, @tick)
}

fn Timeline.begin_at(edit self, task: TaskId, tick: Int) {
  @lifetimes.get_or_insert(task, Map())[@run] = Span { begin: tick, end: run_end }
}

pub fn Timeline.finish(edit self, task: TaskId) {
  @see(task)
  @tick += 1
  @lifetimes[task][@run].end = @tick
}

pub fn Span.overlaps(self, other: Span) -> Bool { @begin <= other.end and other.begin <= @end }
