// Predicts deadlocks from the order in which successful runs took their locks.

pub module

must only panic explicitly
must terminate

part src/terms, src/proofs/queued_writers, src/proofs/starts_and_joins, src/proofs/setting_aside

import ./src/deadlocks { is_deadlock, is_known, is_simple, was_made }
import ./src/doubt { find_doubt, longer_search_sees_more, longer_search_settles_it }
import ./src/handoffs { Handoff, Point }
import ./src/holdings { Holdings }
import ./src/known_bugs { KnownBugs, Triage }
import ./src/lock_graph { LockGraph, comes_before }
import ./src/locks { Hold, LockId, Request, SiteId, Step, TaskId }
import ./src/makings { Making }
import ./src/names { Names }
import ./src/report
import ./src/survey { Survey, stage_for }
import ./src/timeline { RunId, Timeline }

// `:shared` or `:exclusive`.
pub type Mode = locks.Mode

// The most tasks that a cycle may have.
pub type CycleLength = Int where it >= 2

pub type Verdict = report.Verdict
pub type Unsearched = report.Unsearched
pub type Cycle = report.Cycle
pub type Participant = report.Participant
pub type Acquisition = report.Acquisition

// An event that can't follow the ones before it. A trace with one has lost or reordered events, or
// uses one name for two things, and an analysis of it could dismiss a real deadlock.
pub data TraceError { task: Text, problem: Problem }

pub type Problem =
  | already_began
  | already_finished

  // These two name the lock.
  | not_held(Text)
  | held_by_another(Text)

  // This names the task that would have been started.
  | already_appeared(Text)
  | already_joined
  | starts_itself
  | joins_itself

TraceError is Shown {
  fn text(self) -> Text {
    match @problem {
      :already_began => "task {@task} begins, but has already appeared in this run"
      :already_finished => "task {@task} does something after it has finished"
      :not_held(lock) => "task {@task} releases {lock}, which it doesn't hold"
      :held_by_another(lock) => "task {@task} takes {lock}, which another task still holds"
      :already_appeared(other) =>
        "task {@task} starts {other}, which has already appeared in this run"
      :already_joined => "task {@task} does something after it has been joined"
      :starts_itself => "task {@task} starts itself"
      :joins_itself => "task {@task} joins itself"
    }
  }
}

// Takes the events of one or more runs, in the order that they happened. Tasks, locks and sites are
// names of your choice, and a name means the same thing in every run.
pub type Recorder {
  prefers_writers: Bool,
  tasks: Names = Names.new(),
  locks: Names = Names.new(),
  sites: Names = Names.new(),
  timeline: Timeline = Timeline.new(),
  holdings: Holdings = Holdings.new(),
}
  // Every number has a name.
  claim every task: TaskId, lock: LockId {
    every hold in @holdings.unreleased(task, lock) {
      task < @tasks.count() and lock < @locks.count() and hold.site < @sites.count()
    }
  }
  claim every task: TaskId { @timeline.knows(task) == (task < @tasks.count()) }
  claim every request in @requests() {
    request.task < @tasks.count()
      and request.is_valid(@locks.count())
      and @can_name(request.wanted)
      and every held in request.held { @can_name(held) }
  }
  claim every request in @requests() {
    @prefers_writers or not (request.is_queued or request.is_reread())
  }
  claim every pub method {
    @remembers(old self) and @prefers_writers == old @prefers_writers
  }
  claim every pub method {
    every held: Text, wanted: Text {
      if (old self).nests(held, wanted) { @nests(held, wanted) }
    }
  }

// Pass `prefers_writers: true` if a writer that's waiting for a lock holds up new readers of it.
pub fn Recorder.new(prefers_writers: Bool = false) -> Recorder {
  claim result.prefers_writers == prefers_writers
  claim result.requests().is_empty() and result.locks.count() == 0 and result.is_at_start_of_run()

  Recorder { prefers_writers }
}

// Starts the trace of another run, in which no lock is held and no task has appeared.
pub fn Recorder.next_run(edit self) {
  claim @is_at_start_of_run() and @timeline.run == old @timeline.run + 1
  claim every task: TaskId, run: RunId {
    @timeline.span(task, run) == (old @timeline).span(task, run)
  }

  claim identical(@timeline.handoffs, old @timeline.handoffs) and @has_makings_of(old self)
  claim identical(self, Recorder { ..old self, timeline: @timeline, holdings: @holdings })

  @timeline.next_run()
  @holdings = Holdings.new()
}

// The task began. Without this event, it counts as running from the start of the run.
pub fn Recorder.begin(edit self, task: Str) fails TraceError {
  claim fails == ((old self).has_begun(task) or (old self).was_joined(task))
  claim if fails error {
    error.task == task
      and error.problem
        == if (old self).was_joined(task) { :already_joined } else { :already_began }
  }

  claim if fails { identical(self, old self) }
  claim if succeeds { @is_running(task) and @only_timed(task, old self) }
  claim if succeeds {
    every first: TaskId, second: TaskId, run: RunId {
      @timeline.finished_before(first, second, run)
        == if second == @tasks.peek(task) and run == @timeline.run {
          (old @timeline).has_finished(first)
        } else {
          (old @timeline).finished_before(first, second, run)
        }
    }
  }

  id = @tasks.peek(task)
  if @timeline.was_joined(id) { fail TraceError { task, problem: :already_joined } }
  if @timeline.has_begun(id) { fail TraceError { task, problem: :already_began } }
  @timeline.begin(@tasks.add(task))
}

// The task finished. Without this event, it counts as running until the end of the run.
pub fn Recorder.finish(edit self, task: Str) fails TraceError {
  claim fails == (old self).is_over(task)
  claim if fails error { (old self).blames(error, task, :already_finished) }
  claim if fails { identical(self, old self) }
  claim if succeeds { @has_finished(task) and @only_timed(task, old self) }
  claim @timeline.has_orderings_of(old @timeline)

  @check_running(task)
  @timeline.finish(@tasks.add(task))
}

// The task started another. All that it has done so far comes before all that `other` does.
pub fn Recorder.start(edit self, task: Str, other: Str) fails TraceError {
  claim fails == ((old self).is_over(task) or task == other or (old self).has_appeared(other))
  claim if fails error {
    (old self).blames(
      error,
      task,
      if task == other { :starts_itself } else { :already_appeared(other) },
    )
  }

  claim if fails { identical(self, old self) }
  claim if succeeds {
    @only_paired(task, other, old self) and @handed_off(task, other, old self)
  }

  claim every name: Text { @was_joined(name) == (old self).was_joined(name) }

  @check_running(task)
  if task == other { fail TraceError { task, problem: :starts_itself } }
  if @timeline.has_appeared(@tasks.peek(other)) {
    fail TraceError { task, problem: :already_appeared(other) }
  }

  id = @tasks.add(task)
  @timeline.start(id, @tasks.add(other))
}

// The task waited for another to end. All that `other` did comes before all that the task does
// next.
pub fn Recorder.join(edit self, task: Str, other: Str) fails TraceError {
  claim fails == ((old self).is_over(task) or task == other)
  claim if fails error { (old self).blames(error, task, :joins_itself) }
  claim if fails { identical(self, old self) }
  claim if succeeds {
    @only_paired(task, other, old self) and @handed_off(other, task, old self)
  }

  claim if succeeds {
    every name: Text {
      @was_joined(name) == (name == other or (old self).was_joined(name))
    }
  }

  @check_running(task)
  if task == other { fail TraceError { task, problem: :joins_itself } }
  id = @tasks.add(task)
  @timeline.join(id, @tasks.add(other))
}

// The task took the lock at `site`, by a call that would have waited for it.
pub fn Recorder.acquire(edit self, task: Str, lock: Str, site: Str, mode: Mode = :exclusive)
    fails TraceError {
  spec may_wait = (old self).may_wait(task, lock, mode)
  claim fails == ((old self).is_over(task) or (old self).keeps_out(task, lock, mode))
  claim if fails error { (old self).blames(error, task, :held_by_another(lock)) }
  claim if fails { identical(self, old self) }
  claim if succeeds {
    @saw(task, lock, old self) and @took(task, lock, site, mode, old self)
  }

  // If it may wait, and is nested or may be queued, it's recorded as it was made, and as made now.
  // Nothing else is.
  claim if succeeds {
    every request: Request {
      is_made = may_wait
        and @counts(request)
        and request.task == @tasks.peek(task)
        and request.held == (old self).held_by(task)
        and request.wanted == @hold(lock, site, mode)
      @records(request, is_made, old self)
    }
  }

  // No lock that the task has taken and not released is forgotten.
  claim if succeeds and may_wait {
    every held: Text {
      (old self).unreleased(task, held).is_empty() or @nests(held, lock)
    }
  }

  @check_running(task)
  @check_available(task, lock, mode)
  id = @see_task(task)
  wanted = @see_lock(lock, site, mode)
  @note_request(id, wanted)
  @holdings.add(id, wanted)
}

// The task tried for the lock at `site`, by a call that never waits. If it `succeeded`, the task
// holds the lock like any other.
pub fn Recorder.try_acquire(
  edit self,
  task: Str,
  lock: Str,
  site: Str,
  succeeded: Bool,
  mode: Mode = :exclusive,
) fails TraceError {
  claim fails == ((old self).is_over(task) or succeeded and (old self).keeps_out(task, lock, mode))
  claim if fails error { (old self).blames(error, task, :held_by_another(lock)) }
  claim if fails { identical(self, old self) }
  claim if succeeds { @saw(task, lock, old self) }
  claim if succeeds and succeeded { @took(task, lock, site, mode, old self) }
  claim @has_makings_of(old self)
  claim if not succeeded { identical(@holdings, old @holdings) }

  @check_running(task)
  if succeeded { @check_available(task, lock, mode) }
  id = @see_task(task)
  hold = @see_lock(lock, site, mode)
  if succeeded { @holdings.add(id, hold) }
}

// The task undid its latest acquisition of the lock.
pub fn Recorder.release(edit self, task: Str, lock: Str) fails TraceError {
  spec before = (old self).unreleased(task, lock)
  claim fails == ((old self).is_over(task) or before.is_empty())
  claim if fails error { (old self).blames(error, task, :not_held(lock)) }
  claim if fails { identical(self, old self) }
  claim if succeeds { @unreleased(task, lock) == before[..before.size - 1] }
  claim @holds_agree_apart_from(task, lock, old self)
  claim identical(self, Recorder { ..old self, holdings: @holdings })

  @check_running(task)
  if not @holdings.release(@tasks.peek(task), @locks.peek(lock)) {
    fail TraceError { task, problem: :not_held(lock) }
  }
}

// Judges all that has been recorded so far. Recording can go on afterward. Each of `known_bugs` is
// a list of sites, and a suspect is set aside if one of them has every site that it shows.
pub fn Recorder.analyze(self, max_length: CycleLength, known_bugs: [List<Text>] = []) -> Verdict {
  spec bugs = @number_sites(known_bugs)
  claim terminates

  // A deadlock is never called harmless. With no known bugs, one that's short enough always gives a
  // suspect.
  claim every cycle: List<Step> {
    if @could_deadlock(cycle) {
      result is :suspects(_)
        or (result is :inconclusive(_) and cycle.size > max_length)
        or (result is :inconclusive(_) | :nothing_new(_) and not known_bugs.is_empty())
    }
  } by {
    deadlocks.has_a_simple_one(cycle, @requests(), @timeline)
  }

  claim if result is :suspects(cycles) { @are_suspects(cycles, max_length) }

  // Each new suspect that's short enough is listed. With no known bugs, every suspect is new.
  claim every cycle: List<Step> {
    if @is_new(cycle, bugs) and cycle.size <= max_length {
      result is :suspects(cycles) and @reports(cycles, cycle)
    }
  }

  // A build that passes on this verdict has no new suspect, however long.
  claim if result is :nothing_new(count) {
    count > 0 and every cycle: List<Step> { not @is_new(cycle, bugs) }
  }

  claim if result is :inconclusive(rest) {
    rest.length_needed > max_length and every cycle: List<Step> {
      if @is_new(cycle, bugs) { cycle.size <= rest.length_needed }
    }
  }

  // With no known bugs, the length that's needed doesn't depend on `max_length`.
  claim if result is :inconclusive(rest) and known_bugs.is_empty() {
    rest.length_needed
      == @survey(LockGraph.of(@locks.count(), @requests())).refined_to(:fine).length_bound()
  }

  claim if result is :all_dismissed(example) { @shows_a_conflict(example) }
  claim if result is :inconclusive(rest) { @shows_a_conflict(rest.example) }
  claim if result is :order(order) { @lists_each_lock_once(order) }
  claim if result is :order(order) {
    every request in @requests() {
      every held in request.held {
        request.is_queued
          or comes_before(order, @locks.name(held.lock), @locks.name(request.wanted.lock))
      }
    }
  }

  claim if result is :order(order) {
    every held: Text, wanted: Text {
      if @nests(held, wanted) { comes_before(order, held, wanted) }
    }
  }

  nestings = LockGraph.of(@locks.count(), @requests())
  match nestings.order() {
    :sorted(order) => {
      prove every cycle: List<Step> {
        if @could_deadlock(cycle) { false }
      } by {
        lock_graph.order_rules_out(cycle, order, @requests(), @timeline)
      }

      :order(@name_locks(order))
    }
    :conflict(steps) =>
      @judge_cycles(nestings, @name_cycle(steps), max_length, @number_sites(known_bugs))
  }
}

// The search that an inconclusive verdict asks for is never inconclusive too.
pub proof fn length_needed_settles_it(
  recorder: Recorder,
  first: CycleLength,
  second: CycleLength,
  known_bugs: [List<Text>],
) {
  claim if recorder.analyze(first, known_bugs) returns earlier
      and recorder.analyze(second, known_bugs) returns later {
    if earlier is :inconclusive(rest) and second >= rest.length_needed {
      later is not :inconclusive(_)
    }
  }

  if first <= second
      and LockGraph.of(recorder.locks.count(), recorder.requests()) returns nestings
      and recorder.survey(nestings) returns coarse
      and coarse.refined_to(stage_for(first)) returns short
      and coarse.refined_to(stage_for(second)) returns long
      and short.find_suspects(first) returns earlier
      and long.find_suspects(second) returns later
      and KnownBugs.of(recorder.number_sites(known_bugs)) returns known
      and known.set_aside(earlier) returns before
      and known.set_aside(later) returns after
      and known.select(before.seen_bugs) returns fewer
      and known.select(after.seen_bugs) returns more {
    longer_search_sees_more(known, short, long, first, second)
    longer_search_settles_it(short, long, first, second, fewer, more)
  }
}

fn Recorder.requests(self) -> read Set<Request> { @timeline.makings.requests }

fn Recorder.judge_cycles(
  self,
  nestings: LockGraph,
  example: Cycle,
  max_length: CycleLength,
  bugs: [List<SiteId>],
) -> Verdict {
  proved require nestings.lock_count() == @locks.count()
  proved require every request in @requests() {
    every held in request.held {
      request.is_queued or nestings.nests(held.lock, request.wanted.lock)
    }
  }

  // The verdict is settled by what the search finds, which doesn't depend on the bugs.
  spec surveyed = @survey(nestings).refined_to(stage_for(max_length))
  spec all = surveyed.find_suspects(max_length)
  spec triaged = KnownBugs.of(bugs).set_aside(all)
  spec left = find_doubt(surveyed, max_length, KnownBugs.of(bugs).select(triaged.seen_bugs))
  claim match result {
    :suspects(cycles) => triaged.new_suspects.size > 0 and @shows_each(cycles, triaged.new_suspects)
    :inconclusive(rest) => triaged.new_suspects.size == 0
      and left is some(doubt)
      and rest.length_needed == doubt.length_bound
      and @shows(rest.example, doubt.example)
    :nothing_new(count) => triaged.new_suspects.size == 0 and left is none and count == all.size
    :all_dismissed(cycle) => all.size == 0 and left is none and cycle == example
    :order(_) => false
  }

  claim if result is :inconclusive(rest) {
    @shows_a_conflict(rest.example)
      and (rest.length_needed == @survey(nestings).refined_to(:fine).length_bound()
        or not bugs.is_empty())
  }

  claim if result is :all_dismissed(_) {
    every cycle: List<Step> { not (@could_deadlock(cycle) and is_simple(cycle)) }
  }

  claim if result is :nothing_new(count) {
    count > 0 and not bugs.is_empty() and every cycle: List<Step> { not @is_new(cycle, bugs) }
  }

  claim every cycle: List<Step> {
    if @is_new(cycle, bugs) and cycle.size <= max_length {
      result is :suspects(cycles) and @reports(cycles, cycle)
    }
  }

  claim if result is :inconclusive(rest) {
    rest.length_needed > max_length and every cycle: List<Step> {
      if @is_new(cycle, bugs) { cycle.size <= rest.length_needed }
    }
  }

  claim if result is :suspects(cycles) { @are_suspects(cycles, max_length) }

  survey = @survey(nestings).refined_to(stage_for(max_length))
  suspects = survey.find_suspects(max_length)
  found_count = suspects.size
  known = KnownBugs.of(bugs)
  proof new_suspects_are_the_rest(self, suspects, bugs, max_length)
  Triage { new_suspects, seen_bugs } = known.set_aside(suspects)
  if not new_suspects.is_empty() { return :suspects(@name_cycles(new_suspects)) }

  // Only the bugs that were seen count, since one that covers no suspect has to change nothing.
  if find_doubt(survey, max_length, known.select(seen_bugs)) is some(doubt) {
    return :inconclusive(Unsearched {
      example: @name_cycle(doubt.example),
      length_needed: doubt.length_bound,
    })
  }

  if found_count > 0 { :nothing_new(found_count) } else { :all_dismissed(example) }
}

fn Recorder.survey(self, nestings: LockGraph) -> Survey {
  proved require nestings.lock_count() == @locks.count()
  proved require every request in @requests() {
    every held in request.held {
      request.is_queued or nestings.nests(held.lock, request.wanted.lock)
    }
  }

  claim identical(result.links.requests, @requests())
    and identical(result.links.timeline(), @timeline)

  Survey.of(@requests(), @timeline, nestings.components())
}

// A site that was never recorded gets a number that no acquisition has.
fn Recorder.number_sites(self, bugs: [List<Text>]) -> List<List<SiteId>> {
  bugs.map(bug => bug.map(site => @sites.peek(site)))
}

fn Recorder.name_locks(self, order: [LockId]) -> List<Text> {
  proved require every lock in order { lock < @locks.count() }
  claim result.size == order.size
  claim every at, lock in order { result[at] == @locks.name(lock) }
  claim every first in 0..@locks.count() {
    every second in 0..@locks.count() {
      if comes_before(order, first, second) {
        comes_before(result, @locks.name(first), @locks.name(second))
      }
    }
  }

  order.map(lock => copy @locks.name(lock))
}

fn Recorder.name_cycles(self, found: [List<Step>]) -> List<Cycle> {
  proved require every steps in found {
    every step in steps { deadlocks.is_recorded(step, @requests()) }
  }

  claim @shows_each(result, found)
  claim every steps in found {
    any cycle in result { @shows(cycle, steps) }
  }

  found.map(steps => @name_cycle(steps))
}

fn Recorder.name_cycle(self, steps: [Step]) -> Cycle {
  proved require every step in steps { deadlocks.is_recorded(step, @requests()) }
  claim @shows(result, steps)

  participants = steps.map(step => Participant {
    task: @tasks.name(step.task),
    holds: @name_hold(step.link.held),
    wants: @name_hold(step.link.wanted),
  })

  Cycle { participants }
}

fn Recorder.name_hold(self, hold: Hold) -> Acquisition {
  proved require @can_name(hold)

  Acquisition { lock: @locks.name(hold.lock), mode: hold.mode, site: @sites.name(hold.site) }
}

fn Recorder.check_running(self, task: Str) {
  id = @tasks.peek(task)
  if @timeline.was_joined(id) { fail TraceError { task, problem: :already_joined } }
  if @timeline.has_finished(id) { fail TraceError { task, problem: :already_finished } }
}

fn Recorder.check_available(self, task: Str, lock: Str, mode: Mode) {
  if @holdings.keeps_out(@tasks.peek(task), @locks.peek(lock), mode) {
    fail TraceError { task, problem: :held_by_another(lock) }
  }
}

fn Recorder.see_task(edit self, task: Str) -> TaskId {
  id = @tasks.add(task)
  @timeline.see(id)
  id
}

fn Recorder.see_lock(edit self, lock: Str, site: Str, mode: Mode) -> Hold {
  Hold { lock: @locks.add(lock), mode, site: @sites.add(site) }
}

fn Recorder.note_request(edit self, task: TaskId, wanted: Hold) {
  spec may_wait = every hold in (old @holdings).unreleased(task, wanted.lock) {
    hold.mode is :shared and (wanted.mode is :exclusive or old @prefers_writers)
  }

  proved require task < @tasks.count() and @can_name(wanted)
  claim identical(self, Recorder { ..old self, timeline: @timeline })
  claim @timeline.agrees_apart_from_makings(old @timeline)
  claim every request: Request {
    is_made = may_wait
      and @counts(request)
      and request.task == task
      and request.held == @holdings.held_by(task)
      and request.wanted == wanted
    @records(request, is_made, old self)
  }

  claim every lock: LockId {
    if may_wait and not @holdings.unreleased(task, lock).is_empty() {
      @has_nesting(lock, wanted.lock)
    }
  }

  held = @holdings.held_by(task)

  // Each hold is one of the task's acquisitions, so it has a name.
  prove every hold in held {
    @holdings.unreleased(task, hold.lock).has(hold) and @can_name(hold)
  }

  if held.any(hold => hold.admits(wanted, @prefers_writers)) { return }
  if @prefers_writers and wanted.mode is :exclusive {
    @add_request(Request { task, held, wanted, is_queued: true })
  }

  if held.is_empty() { return }
  spec nested = Request { task, held, wanted }
  @add_request(Request { task, held, wanted })

  // A user's `stet add` has no saved proofs, and needs this to find the nesting.
  prove @requests().has(nested)
}

fn Recorder.add_request(edit self, take request: Request) {
  proved require request.task < @tasks.count() and request.is_valid(@locks.count())
  proved require @can_name(request.wanted) and every held in request.held { @can_name(held) }
  proved require @prefers_writers or not (request.is_queued or request.is_reread())
  claim identical(self, Recorder { ..old self, timeline: @timeline })
  claim @timeline.agrees_apart_from_makings(old @timeline)
  claim every other: Request { @records(other, other == old request, old self) }

  @timeline.add_request(request)
}
