// Which points of one run come before which others, by its starts and joins.

import ./clocks { ClockId, Clocks, blank }
import ./deadlocks { leads_to, precedes }
import ./handoffs { Handoff, Point, is_point }
import ./locks { TaskId }

// A task just after a handoff. Its clock has, for each task, the time before which a chain leads
// from there to here.
data State { task: TaskId, clock: ClockId }

data Entry { sender: State, receiver: State }

pub type Precedence {
  clocks: Clocks = Clocks.new(),

  // There's one for each handoff.
  entries: List<Entry> = [],

  // The times of each task's first handoff from another, and just after its latest of any kind.
  origins: Map<TaskId, Size> = Map(),
  times: Map<TaskId, Size> = Map(),
  pub readonly log: ProofOnly<List<Handoff>>,
}

pub fn Precedence.of(log: [Handoff]) -> Precedence {
  var precedence = Precedence { log: proof_only(log) }
  for handoff in log { precedence.add(handoff) }
  precedence
}

fn Precedence.add(edit self, handoff: Handoff) {
  now = @entries.size
  sender = @state(@latest(handoff.from))
  before = @state(@latest(handoff.to))
  merged = @clocks.merge(before.clock, sender.clock, @known_part(handoff.from, before))
  clock = @clocks.with_time(merged, handoff.from, now + 1)
  @entries.push(Entry { sender, receiver: State { task: handoff.to, clock } })
  _ = @origins.get_or_insert(handoff.to, now)
  @times[handoff.from] = now + 1
  @times[handoff.to] = now + 1
}

// Most of a task's clock came from the task that started it, and whoever joins it usually has that
// part already. This finds as much of that part as the receiver is sure to have.
fn Precedence.known_part(self, sender: TaskId, receiver: State) -> ClockId {
  origin = @origins.get(sender) else return blank
  starter = @entries[origin].sender
  heard = @clocks.get(receiver.clock, starter.task)
  if starter.task == receiver.task or origin < heard { return starter.clock }
  if heard == 0 { blank } else { @entries[heard - 1].sender.clock }
}

fn Precedence.latest(self, task: TaskId) -> Point { Point { task, time: @times.get(task) else 0 } }

fn Precedence.state(self, point: Point) -> State {
  if @entries.get(point.time - 1) is some(entry) {
    if entry.receiver.task == point.task { return entry.receiver }
    if entry.sender.task == point.task { return entry.sender }
  }

  State { task: point.task, clock: blank }
}

// Whether `a` comes before `b`, or is the same point.
pub fn Precedence.has(self, a: Point, b: Point) -> Bool {
  if a.task == b.task { return a.time <= b.time }
  a.time < b.time and a.time < @clocks.get(@state(b).clock, a.task)
}
