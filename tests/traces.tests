// A trace that's given to the package and to the model alike, and may include impossible events.

import nearmiss { Problem, Recorder }
import ./model { Action, Event, Model }

pub type Trace { pub readonly recorder: Recorder, pub readonly model: Model, run: Int = 0 }

pub fn Trace.new(prefers_writers: Bool) -> Trace {
  Trace { recorder: Recorder.new(prefers_writers), model: Model.new(prefers_writers) }
}

pub fn Trace.step(edit self, task: Str, action: Action) {
  event = Event { run: @run, task, action }
  problem = @model.problem(event)
  expect record(edit @recorder, event) == problem
  if problem is none { @model.add(event) }
}

pub fn Trace.release_all(edit self, task: Str) {
  for hold in @model.held(@run, task) { @step(task, :release(hold.lock)) }
}

pub fn Trace.next_run(edit self) {
  @run += 1
  @recorder.next_run()
}

// The same trace, in which those acquisitions were attempts, and so never waited.
pub fn without_waits(trace: Trace, positions: [Int], prefers_writers: Bool) -> Recorder {
  var recorder = Recorder.new(prefers_writers), run = 0
  for at, event in trace.model.events {
    for _ in run..event.run { recorder.next_run() }
    run = event.run
    action: Action = match event.action {
      :acquire(taken) if positions.has(at) => :attempt(taken, true)
      else => event.action
    }

    expect record(edit recorder, Event { ..event, action }) is none
  }

  recorder
}

// Returns why the recorder refused the event, if it did.
fn record(edit recorder: Recorder, event: Event) -> Problem? {
  task = event.task
  {
    match event.action {
      :begin => recorder.begin(task)
      :finish => recorder.finish(task)
      :start(other) => recorder.start(task, other)
      :join(other) => recorder.join(task, other)
      :acquire(it) => recorder.acquire(task, it.lock, it.site, it.mode)
      :attempt(it, succeeded) => recorder.try_acquire(task, it.lock, it.site, succeeded, it.mode)
      :release(lock) => recorder.release(task, lock)
    }
  } catch error {
    expect error.task == task
    return error.problem
  }

  none
}
