// Which points of one run come before which others, by its starts and joins.

part proofs/precedence

import ./clocks { ClockId, Clocks, blank }
import ./deadlocks { leads_to, precedes }
import ./handoffs { Handoff, Point, is_point, is_time_of }
import ./locks { TaskId }

// A task just after a handoff. Its clock has, for each task, the time before which a chain leads
// from there to here. `source` is a recent point of another task that comes before this one.
data State { task: TaskId, clock: ClockId, source: Point? }

data Entry { sender: State, receiver: State }

pub type Side = before | after

// How many tasks `bound` passes through. Giving up costs time later, but changes no answer.
const most_steps = 64

pub type Precedence {
  clocks: Clocks = Clocks.new(),

  // There's one for each handoff.
  entries: List<Entry> = [],

  // The times of each task's first handoff from another, and just after its latest of any kind.
  origins: Map<TaskId, Size> = Map(),
  times: Map<TaskId, Size> = Map(),

  // For each task, a point of another that comes after it.
  exits: Map<TaskId, Point> = Map(),
  pub readonly log: ProofOnly<List<Handoff>>,
}
  claim @entries.size <= @log.size and every _, origin in @origins { origin < @entries.size }
  claim every task: TaskId { is_time_of(@log[..@entries.size], task, @latest(task).time) }
  claim every at, entry in @entries {
    entry.sender.task == @log[at].from
      and entry.receiver.task == @log[at].to
      and tells(@clocks, entry.sender.clock, @log, entry.sender.task, at)
      and tells(@clocks, entry.receiver.clock, @log, entry.receiver.task, at + 1)
  }

pub fn Precedence.of(log: [Handoff]) -> Precedence {
  claim result.log == log and result.is_complete()

  var precedence = Precedence { log: proof_only(log) }
  for at, handoff in log {
    invariant precedence.log == log and precedence.entries.size == at

    precedence.add(handoff)
  }

  precedence
}

fn Precedence.add(edit self, handoff: Handoff) {
  proved require @log.get(@entries.size) == handoff
  claim identical(@log, old @log) and @entries.size == old @entries.size + 1

  now = @entries.size
  sender = @current(handoff.from)
  before = @current(handoff.to)
  known = @known_part(handoff.from, before)
  source = @source_after(handoff, before.source)

  // A task leads best to the one that started it, and otherwise to the last that it handed off to.
  if not (@exits.get(handoff.from) is some(exit) and @starter(handoff.from) == exit.task) {
    @exits[handoff.from] = Point { task: handoff.to, time: now + 1 }
  }

  spec earlier = @clocks
  merged = @clocks.merge(before.clock, sender.clock, known)
  clock = @clocks.with_time(merged, handoff.from, now + 1)
  proof receiver_hears_all(earlier, before.clock, sender.clock, @clocks, clock, @log, now)
  @entries.push(Entry { sender, receiver: State { task: handoff.to, clock, source } })
  _ = @origins.get_or_insert(handoff.to, now)
  @times[handoff.from] = now + 1
  @times[handoff.to] = now + 1
}

// Most of a task's clock came from the task that started it, and whoever joins it usually has that
// part already. This finds as much of that part as the receiver is sure to have.
fn Precedence.known_part(self, sender: TaskId, receiver: State) -> ClockId {
  proved require tells(@clocks, receiver.clock, @log, receiver.task, @entries.size)
  claim result < @clocks.count()
  claim every task: TaskId {
    @clocks.time(result, task) <= @clocks.time(receiver.clock, task)
  }

  origin = @origins.get(sender) else return blank
  starter = @entries[origin].sender.task
  heard = @clocks.get(receiver.clock, starter)
  at = if starter == receiver.task { origin } else { min(origin, heard - 1) }
  if at < 0 or @entries[at].sender.task != starter { return blank }
  proof earlier_clock_is_behind(
    @clocks,
    @entries[at].sender.clock,
    receiver.clock,
    @log,
    Point { task: starter, time: at },
    Point { task: receiver.task, time: @entries.size },
  )
  @entries[at].sender.clock
}

// A task's own helper would only lead back to the task, so it's never the source.
fn Precedence.source_after(self, handoff: Handoff, source: Point?) -> Point? {
  sender = @latest(handoff.from)
  is_older = source is some(current) and sender.time <= current.time
  if is_older or @starter(handoff.from) == handoff.to { source } else { sender }
}

// The first task that handed off to this one, which for a started task is its starter.
fn Precedence.starter(self, task: TaskId) -> TaskId? {
  @entries[try @origins.get(task)].sender.task
}

fn Precedence.latest(self, task: TaskId) -> Point { Point { task, time: @times.get(task) else 0 } }

fn Precedence.current(self, task: TaskId) -> State {
  claim result.task == task and tells(@clocks, result.clock, @log, task, @entries.size)

  point = @latest(task)
  state = @state(point)
  proof clock_stays(@clocks, state.clock, @log, task, point.time, @entries.size)
  state
}

fn Precedence.state(self, point: Point) -> State {
  claim result.task == point.task and result.clock < @clocks.count()
  claim if is_point(@log[..@entries.size], point.task, point.time) {
    tells(@clocks, result.clock, @log, point.task, point.time)
  } else {
    result.clock == blank
  }

  if @entries.get(point.time - 1) is some(entry) {
    if entry.receiver.task == point.task { return entry.receiver }
    if entry.sender.task == point.task { return entry.sender }
  }

  State { task: point.task, clock: blank, source: none }
}

// Whether `a` comes before `b`, or is the same point.
pub fn Precedence.has(self, a: Point, b: Point) -> Bool {
  claim if result { precedes(@log, a, b) }
  claim if @is_complete() and is_point(@log, b.task, b.time) { result == precedes(@log, a, b) }

  if a.task == b.task { return a.time <= b.time }
  a.time < b.time and a.time < @clocks.get(@state(b).clock, a.task)
}

// Whether `a` is on that side of `b`, or is the same point.
pub fn Precedence.lies(self, a: Point, side: Side, b: Point) -> Bool {
  claim if result { is_on(@log, a, side, b) }

  if side is :before { @has(a, b) } else { @has(b, a) }
}

// A point that's on that side of both, and as near to them as is easy to find.
pub fn Precedence.bound(self, side: Side, first: Point?, second: Point?) -> Point? {
  claim if result is some(found) {
    first is some(a)
      and second is some(b)
      and is_on(@log, found, side, a)
      and is_on(@log, found, side, b)
  }

  a = try first
  b = try second
  found = try @look_for_bound(side, a, b)
  if @lies(found, side, a) and @lies(found, side, b) { found } else { none }
}

// Moves the two points from task to task, by the shorter step each time, until one passes the
// other.
fn Precedence.look_for_bound(self, side: Side, first: Point, second: Point) -> Point? {
  var a = first, b = second
  for _ in 0..most_steps {
    if @lies(a, side, b) { return a }
    if @lies(b, side, a) { return b }
    match (@step(a, side), @step(b, side)) {
      (some(ours), some(theirs)) => if (ours.time < theirs.time) == (side is :after) {
        a = ours
      } else {
        b = theirs
      }
      (some(ours), none) => a = ours
      (none, some(theirs)) => b = theirs
      (none, none) => break
    }
  }

  none
}

// A point of another task, on that side of this one.
fn Precedence.step(self, point: Point, side: Side) -> Point? {
  if side is :before { return @state(point).source }
  exit = try @exits.get(point.task)
  if exit.time > point.time { exit } else { none }
}

pub spec fn Precedence.is_complete(self) -> Bool { @entries.size == @log.size }

pub spec fn is_on(log: [Handoff], a: Point, side: Side, b: Point) -> Bool {
  if side is :before { precedes(log, a, b) } else { precedes(log, b, a) }
}
