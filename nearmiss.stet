// Predicts deadlocks from the order in which successful runs took their locks.

pub module

import ./src/holdings { Holdings }
import ./src/links { Links }
import ./src/lock_graph { LockGraph, comes_before }
import ./src/locks { Hold, LockId, Request, Step, TaskId }
import ./src/names { Names }
import ./src/report
import ./src/search
import ./src/timeline { Timeline }

// `:shared` or `:exclusive`.
pub type Mode = locks.Mode

// The most tasks that a cycle may have.
pub type CycleLength = Int where it >= 2

pub type Verdict = report.Verdict
pub type Unsearched = report.Unsearched
pub type Cycle = report.Cycle
pub type Participant = report.Participant
pub type Acquisition = report.Acquisition

// An event that can't follow the ones before it. A trace with one has lost or reordered events, or
// uses one name for two things, and an analysis of it could dismiss a real deadlock.
pub data TraceError { task: Text, problem: Problem }

// The last two name the lock.
pub type Problem = already_began | already_finished | not_held(Text) | held_by_another(Text)

TraceError is Shown {
  fn text(self) -> Text {
    match @problem {
      :already_began => "task {@task} begins, but has already appeared in this run"
      :already_finished => "task {@task} does something after it has finished"
      :not_held(lock) => "task {@task} releases {lock}, which it doesn't hold"
      :held_by_another(lock) => "task {@task} takes {lock}, which another task still holds"
    }
  }
}

// Takes the events of one or more runs, in the order that they happened. Tasks, locks and sites are
// names of your choice, and a name means the same thing in every run.
pub type Recorder {
  tasks: Names = Names.new(),
  locks: Names = Names.new(),
  sites: Names = Names.new(),
  timeline: Timeline = Timeline.new(),
  holdings: Holdings = Holdings.new(),
  requests: Set<Request> = Set(),
}

pub fn Recorder.new() -> Recorder { Recorder {} }

// Starts the trace of another run, in which no lock is held and no task has begun.
pub fn Recorder.next_run(edit self) {
  claim @remembers(old self)

  @timeline.next_run()
  @holdings = Holdings.new()
}

// The task began. Without this event, it counts as running from the start of the run.
pub fn Recorder.begin(edit self, task: Str) fails TraceError {
  claim if fails { identical(self, old self) }
  claim @remembers(old self)

  if @timeline.has_begun(@tasks.peek(task)) { fail TraceError { task, problem: :already_began } }
  @timeline.begin(@tasks.add(task))
}

// The task finished. Without this event, it counts as running until the end of the run.
pub fn Recorder.finish(edit self, task: Str) fails TraceError {
  claim if fails { identical(self, old self) }
  claim @remembers(old self)

  @check_running(task)
  @timeline.finish(@tasks.add(task))
}

// The task took the lock at `site`, by a call that would have waited for it.
pub fn Recorder.acquire(edit self, task: Str, lock: Str, site: Str, mode: Mode = :exclusive)
    fails TraceError {
  claim if fails { identical(self, old self) }
  claim @remembers(old self)
  claim if succeeds { @locks.has(lock) }
  claim if succeeds and not (old self).has(task, lock, mode) {
    @has_request((old self).held_by(task), lock)
  }

  @check_running(task)
  @check_available(task, lock, mode)
  id = @see_task(task)
  wanted = Hold { lock: @locks.add(lock), mode, site: @sites.add(site) }
  held = @holdings.held_by(id)

  // A task never waits for what it already has.
  if not held.is_empty() and not held.any(hold => hold.covers(wanted)) {
    @requests.put(Request { task: id, held, wanted })
  }

  @holdings.add(id, wanted)
}

// The task tried for the lock at `site`, by a call that never waits. If it `succeeded`, the task
// holds the lock like any other.
pub fn Recorder.try_acquire(
  edit self,
  task: Str,
  lock: Str,
  site: Str,
  succeeded: Bool,
  mode: Mode = :exclusive,
) fails TraceError {
  claim if fails { identical(self, old self) }
  claim @remembers(old self)
  claim if succeeds { @locks.has(lock) }
  claim identical(@requests, old @requests)
  claim if not succeeded { identical(@holdings, old @holdings) }

  @check_running(task)
  if succeeded { @check_available(task, lock, mode) }
  id = @see_task(task)
  hold = Hold { lock: @locks.add(lock), mode, site: @sites.add(site) }
  if succeeded { @holdings.add(id, hold) }
}

// The task undid its latest acquisition of the lock.
pub fn Recorder.release(edit self, task: Str, lock: Str) fails TraceError {
  claim if fails { identical(self, old self) }
  claim @remembers(old self)

  @check_running(task)
  if not @holdings.release(@tasks.peek(task), @locks.peek(lock)) {
    fail TraceError { task, problem: :not_held(lock) }
  }
}

// Judges all that has been recorded so far. Recording can go on afterward.
pub fn Recorder.analyze(self, max_length: CycleLength) -> Verdict {
  claim if result is :order(order) { @lists_each_lock_once(order) }
  claim if result is :order(order) {
    every request in @requests {
      every held in request.held {
        comes_before(order, @locks.name(held.lock), @locks.name(request.wanted.lock))
      }
    }
  }

  nestings = LockGraph.of(@locks.count(), @requests)
  match nestings.order() {
    :sorted(order) => :order(@name_locks(order))
    :conflict(steps) => @judge_cycles(nestings, @name_cycle(steps), max_length)
  }
}

fn Recorder.judge_cycles(self, nestings: LockGraph, example: Cycle, max_length: Int) -> Verdict {
  cyclic = Links.of(@requests, @timeline, nestings.components())
  suspects = search.find_suspects(cyclic, min(max_length, cyclic.length_bound))
  if not suspects.is_empty() { return :suspects(suspects.map(steps => @name_cycle(steps))) }
  if max_length >= cyclic.length_bound { return :all_dismissed(example) }
  :inconclusive(Unsearched { example, length_needed: cyclic.length_bound })
}

fn Recorder.name_locks(self, order: [LockId]) -> List<Text> {
  claim result.size == order.size
  claim every at, lock in order { result[at] == @locks.name(lock) }
  claim every first in 0..@locks.count() {
    every second in 0..@locks.count() {
      if comes_before(order, first, second) {
        comes_before(result, @locks.name(first), @locks.name(second))
      }
    }
  }

  order.map(lock => copy @locks.name(lock))
}

fn Recorder.name_cycle(self, steps: [Step]) -> Cycle {
  participants = steps.map(step => Participant {
    task: @tasks.name(step.task),
    holds: @name_hold(step.link.held),
    wants: @name_hold(step.link.wanted),
  })

  Cycle { participants }
}

fn Recorder.name_hold(self, hold: Hold) -> Acquisition {
  Acquisition { lock: @locks.name(hold.lock), mode: hold.mode, site: @sites.name(hold.site) }
}

fn Recorder.check_running(self, task: Str) {
  if @timeline.has_finished(@tasks.peek(task)) {
    fail TraceError { task, problem: :already_finished }
  }
}

fn Recorder.check_available(self, task: Str, lock: Str, mode: Mode) {
  if @holdings.keeps_out(@tasks.peek(task), @locks.peek(lock), mode) {
    fail TraceError { task, problem: :held_by_another(lock) }
  }
}

fn Recorder.see_task(edit self, task: Str) -> TaskId {
  id = @tasks.add(task)
  @timeline.see(id)
  id
}

spec fn Recorder.held_by(self, task: Str) -> [Hold] { @holdings.held_by(@tasks.peek(task)) }

// Whether the task holds the lock, at least as strongly as `mode`.
spec fn Recorder.has(self, task: Str, lock: Str, mode: Mode) -> Bool {
  any hold in @held_by(task) {
    hold.lock == @locks.peek(lock) and (hold.mode is :exclusive or mode is :shared)
  }
}

// Whether the lock is on record as wanted under all these holds. With none, there's nothing to
// record.
spec fn Recorder.has_request(self, held: [Hold], lock: Str) -> Bool {
  held.is_empty() or any request in @requests {
    request.held == held and @locks.name(request.wanted.lock) == lock
  }
}

// Whether every earlier request is still here, and is still about the same locks.
spec fn Recorder.remembers(self, earlier: Recorder) -> Bool {
  @requests.has_all(earlier.requests) and @locks.extends(earlier.locks)
}

// Names are distinct, so there's no room for a repeat.
spec fn Recorder.lists_each_lock_once(self, order: [Text]) -> Bool {
  order.size == @locks.count() and every lock: Text { order.has(lock) == @locks.has(lock) }
}
