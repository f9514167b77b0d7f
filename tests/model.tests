// A slow, plain reading of SPEC.md and NOTES.md, which calls nothing of the package's.

import nearmiss { Acquisition, Participant, Problem }

pub type Action =
  | begin
  | finish
  | start(Text)
  | join(Text)
  | acquire(Acquisition)
  | attempt(Acquisition, Bool)
  | release(Text)

pub data Event { run: Int, task: Text, action: Action }

// A participant, with all that it held.
data Waiter { participant: Participant, held: List<Acquisition>, is_queued: Bool }

pub type Model {
  prefers_writers: Bool,
  pub readonly events: List<Event> = [],
  waiters: List<Waiter> = [],

  // The positions of the events that made each request, by its `request_name`.
  makings: Map<Text, List<Int>> = Map(),
}

pub fn Model.new(prefers_writers: Bool) -> Model { Model { prefers_writers } }

fn clash(a: Acquisition, b: Acquisition) -> Bool {
  a.lock == b.lock and (a.mode, b.mode) != (:shared, :shared)
}

fn is_reentry(held: [Acquisition], again: Acquisition) -> Bool {
  held.any(hold => hold.lock == again.lock and (hold.mode, again.mode) != (:shared, :exclusive))
}

fn Model.may_wait(self, held: [Acquisition], wants: Acquisition) -> Bool {
  modes = held.filter(hold => hold.lock == wants.lock).map(hold => hold.mode)
  if modes.has(:exclusive) { return false }
  modes.is_empty() or wants.mode is :exclusive or @prefers_writers
}

pub fn Model.held(self, run: Int, task: Str) -> List<Acquisition> {
  var held = List<Acquisition>()
  for event in @events {
    if event.run != run or event.task != task { continue }
    match event.action {
      :acquire(taken) | :attempt(taken, true) => held.push(taken)
      :release(lock) =>
        _ = held.remove(held.find_last_where(hold => hold.lock == lock) else panic("held"))
      else => {}
    }
  }

  held
}

fn Model.appears(self, run: Int, task: Str) -> Bool {
  @events.any(event => {
    event.run == run
      and (event.task == task or event.action is :start(other) | :join(other) and other == task)
  })
}

pub fn Model.problem(self, event: Event) -> Problem? {
  so_far = @events.filter(earlier => earlier.run == event.run)
  if so_far.any(earlier => earlier.action == :join(event.task)) { return :already_joined }
  if event.action is :begin and so_far.any(earlier => earlier.task == event.task) {
    return :already_began
  }

  if @events.has(Event { ..event, action: :finish }) { return :already_finished }
  match event.action {
    :acquire(taken) | :attempt(taken, true) => {
      others = Set.of(@events.map(other => other.task)).filter(task => task != event.task)
      is_taken = others.any(task => @held(event.run, task).any(hold => clash(hold, taken)))
      if is_taken { :held_by_another(taken.lock) } else { none }
    }
    :release(lock) if not @held(event.run, event.task).any(hold => hold.lock == lock) =>
      :not_held(lock)
    :start(other) if other == event.task => :starts_itself
    :start(other) if @appears(event.run, other) => :already_appeared(other)
    :join(other) if other == event.task => :joins_itself
    else => none
  }
}

pub fn Model.add(edit self, event: Event) {
  held = @held(event.run, event.task)
  if event.action is :acquire(wants) and @may_wait(held, wants) {
    @makings.get_or_insert(request_name(event.task, held, wants), []).push(@events.size)
    if @prefers_writers and wants.mode is :exclusive {
      @waiters.push_unique(Waiter {
        participant: Participant { task: event.task, holds: wants, wants },
        held,
        is_queued: true,
      })
    }

    for at, holds in held {
      if is_reentry(held[..at], holds) { continue }
      @waiters.push_unique(Waiter {
        participant: Participant { task: event.task, holds, wants },
        held,
        is_queued: false,
      })
    }
  }

  @events.push(event)
}

pub fn Model.locks(self) -> Set<Text> {
  Set.of(@events.filter_map(event => match event.action {
    :acquire(taken) | :attempt(taken, _) => some(taken.lock)
    else => none
  }))
}

pub fn Model.nestings(self) -> List<Participant> {
  @waiters.filter(waiter => not waiter.is_queued).map(waiter => waiter.participant)
}

fn Model.finished_before(self, run: Int, first: Str, second: Str) -> Bool {
  finish = @events.find(Event { run, task: first, action: :finish }) else return false
  begin = @events.find(Event { run, task: second, action: :begin }) else return false
  finish < begin
}

fn Model.are_ordered(self, a: Str, b: Str) -> Bool {
  runs =
    Set.of(@events.map(event => event.run)).filter(run => @appears(run, a) and @appears(run, b))
  runs.size > 0 and runs.all(run => @finished_before(run, a, b) or @finished_before(run, b, a))
}

fn request_name(task: Str, held: [Acquisition], wants: Acquisition) -> Text {
  var holds = List<Text>()
  for at, hold in held {
    if not is_reentry(held[..at], hold) { holds.push("{hold}") }
  }

  "{task} holds {holds.sorted()} and wants {wants}"
}

// Whether starts and joins put the event at `first` before the one at `second`, which is later in
// the same run.
fn Model.comes_before(self, first: Int, second: Int) -> Bool {
  var are_after = Set.of([@events[first].task])
  for event in @events[first..second] {
    if event.action is :start(other) and are_after.has(event.task) { are_after.add(other) }
    if event.action is :join(other) and are_after.has(other) { are_after.add(event.task) }
  }

  are_after.has(@events[second].task)
}

fn Model.are_kept_apart(self, a: Waiter, b: Waiter) -> Bool {
  var have_met = false
  for ours in @makings[request_name(a.participant.task, a.held, a.participant.wants)] {
    for theirs in @makings[request_name(b.participant.task, b.held, b.participant.wants)] {
      if @events[ours].run != @events[theirs].run { continue }
      if not @comes_before(min(ours, theirs), max(ours, theirs)) { return false }
      have_met = true
    }
  }

  have_met
}

fn Model.can_wait_together(self, a: Waiter, b: Waiter) -> Bool {
  a.participant.task != b.participant.task
    and not a.held.any(ours => b.held.any(theirs => clash(ours, theirs)))
    and not @are_ordered(a.participant.task, b.participant.task)
    and not @are_kept_apart(a, b)
}

fn waits_for(waiter: Waiter, next: Waiter) -> Bool {
  wants = waiter.participant.wants
  if next.is_queued {
    return wants.mode is :shared and wants.lock == next.participant.wants.lock
  }

  holds = next.participant.holds
  if waiter.is_queued {
    holds.mode is :shared and holds.lock == wants.lock
  } else {
    clash(wants, holds)
  }
}

// For each request that's dismissed beside all that it could wait for, the events that made it.
pub fn Model.harmless_requests(self) -> List<List<Int>> {
  var harmless = copy @makings
  for waiter in @waiters {
    if @waiters.any(next => waits_for(waiter, next) and @can_wait_together(waiter, next)) {
      one = waiter.participant
      _ = harmless.swap_remove(request_name(one.task, waiter.held, one.wants))
    }
  }

  harmless.values()
}

// Every cycle that tasks could enter together and that may be listed, from each of its holders.
pub fn Model.suspects(self, max_length: Int) -> List<List<Participant>> {
  listed = @cycles(max_length).filter(cycle => {
    locks = cycle.filter(one => not one.is_queued).map(one => one.participant.holds.lock)
    Set.of(locks).size == locks.size or cycle.size == 2
  })

  listed.map(cycle => cycle.map(waiter => waiter.participant))
}

pub fn Model.has_cycle(self, max_length: Int = Int.max_value()) -> Bool {
  not @cycles(max_length).is_empty()
}

fn Model.cycles(self, max_length: Int) -> List<List<Waiter>> {
  @waiters.filter(first => not first.is_queued).flat_map(first => @cycles_from([first], max_length))
}

fn Model.cycles_from(self, path: [Waiter], max_length: Int) -> List<List<Waiter>> {
  last = path[path.size - 1]
  var cycles = List<List<Waiter>>()
  if path.size >= 2 and waits_for(last, path[0]) { cycles.push(copy path) }
  if path.size == max_length { return cycles }
  for next in @waiters {
    if waits_for(last, next) and path.all(waiter => @can_wait_together(waiter, next)) {
      cycles.append(@cycles_from(path + [next], max_length))
    }
  }

  cycles
}

// Whether a single known bug has every site that the suspect shows.
pub fn is_known(suspect: [Participant], known_bugs: [List<Text>]) -> Bool {
  known_bugs.any(bug => suspect.all(one => bug.has(one.holds.site) and bug.has(one.wants.site)))
}
