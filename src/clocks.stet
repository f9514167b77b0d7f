// Vector clocks, each of which has a time for every task.
//
// A copy for each start or join would take memory in the square of the number of tasks. So a clock
// is a binary tree that never changes, and shares all that it can with those that it was made from.

part proofs/clocks

import ./locks { TaskId }

pub type ClockId = Size

// The clock in which every time is 0.
pub const blank = 0

const all_tasks = Size.largest() + 1

type End = Int where 0 <= it <= all_tasks

// Task 0's time, and clocks for the odd tasks and the other even ones, each numbered from 0 again.
data Node { time: Size, odd: ClockId, even: ClockId }

pub type Clocks {
  nodes: List<Node> = [Node { time: 0, odd: blank, even: blank }],

  // Many tasks may join the same one, and they share what was built for the first.
  merges: Map<(ClockId, ClockId, End), ClockId> = Map(),
}
  claim are_trees(@nodes)
  claim every (a, b, end), merged in @merges { is_merge(@nodes, merged, a, b, end) }

pub fn Clocks.new() -> Clocks { Clocks {} }

pub fn Clocks.get(self, clock: ClockId, task: TaskId) -> Size {
  proved require clock < @count()
  claim result == @time(clock, task)

  var at = clock, rest = task
  while rest > 0 and at != blank {
    decreases rest

    at = if rest % 2 == 1 { @nodes[at].odd } else { @nodes[at].even }
    rest = (rest - 1) / 2
  }

  @nodes[at].time
}

// A clock like this one, but with that time for the task.
// allow(deep-input): each call halves the task's number.
pub fn Clocks.with_time(edit self, clock: ClockId, task: TaskId, time: Size) -> ClockId {
  decreases task
  proved require clock < @nodes.size
  claim terminates
  claim extends(@nodes, old @nodes) and @extends(old self) and result < @count()
  claim every other: TaskId {
    @time(result, other) == if other == task { time } else { (old self).time(clock, other) }
  }

  var node = copy @nodes[clock]
  if task == 0 {
    node.time = time
  } else if task % 2 == 1 {
    node.odd = @with_time(node.odd, (task - 1) / 2, time)
  } else {
    node.even = @with_time(node.even, (task - 1) / 2, time)
  }

  @add(node)
}

// The later of the two clocks' times for each task. `known` is any clock that's nowhere later than
// `a`, and the parts that `b` shares with it take no work.
pub fn Clocks.merge(edit self, a: ClockId, b: ClockId, known: ClockId) -> ClockId {
  proved require max(a, b) < @count() and known < @count()
  proved require every task: TaskId { @time(known, task) <= @time(a, task) }
  claim @extends(old self) and result < @count()
  claim every task: TaskId { @time(result, task) == max(@time(a, task), @time(b, task)) }

  @merge_below(a, b, known, all_tasks)
}

// The same, of clocks that only stand for the tasks that are numbered below `end`.
// allow(deep-input): a tree has a level for each bit of a task's number.
fn Clocks.merge_below(edit self, a: ClockId, b: ClockId, known: ClockId, end: End) -> ClockId {
  decreases a + b
  proved require max(a, b) < @nodes.size
    and known < @nodes.size
    and is_behind(@nodes, known, a, end)
  claim terminates
  claim extends(@nodes, old @nodes) and is_merge(@nodes, result, a, b, end)

  if adds_nothing(a, b, known) { return a }
  if a == blank { return b }
  if @merges.get((a, b, end)) is some(merged) { return merged }

  ours = @nodes[a]
  theirs = @nodes[b]
  base = @nodes[known]
  proof halves_are_behind(@nodes, known, a, end)
  odd = @merge_below(ours.odd, theirs.odd, base.odd, end / 2)
  even = @merge_below(ours.even, theirs.even, base.even, (end - 1) / 2)
  node = Node { time: max(ours.time, theirs.time), odd, even }
  merged = if node == ours { a } else if node == theirs { b } else { @add(node) }

  // A merge that follows just one branch is quick to repeat, and there are far more of those.
  if not (adds_nothing(ours.odd, theirs.odd, base.odd)
      or adds_nothing(ours.even, theirs.even, base.even)) {
    @merges[(a, b, end)] = merged
  }

  merged
}

fn adds_nothing(a: ClockId, b: ClockId, known: ClockId) -> Bool {
  b == blank or b == a or b == known
}

fn Clocks.add(edit self, node: Node) -> ClockId {
  proved require max(node.odd, node.even) < @count()
  claim extends(@nodes, old @nodes)
    and result < @count()
    and result != blank
    and @nodes[result] == node

  spec earlier = @nodes
  @nodes.push(node)
  prove every (a, b, end), merged in @merges { is_merge(@nodes, merged, a, b, end) } by {
    merge_stays(@nodes, earlier, merged, a, b, end)
  }

  @nodes.size - 1
}

pub spec fn Clocks.count(self) -> Int { @nodes.size }

pub spec fn Clocks.time(self, clock: ClockId, task: TaskId) -> Int { time_in(@nodes, clock, task) }

// Whether each earlier clock is as it was.
pub spec fn Clocks.extends(self, earlier: Clocks) -> Bool {
  earlier.count() <= @count() and every clock: ClockId, task: TaskId {
    if clock < earlier.count() { @time(clock, task) == earlier.time(clock, task) }
  }
}
