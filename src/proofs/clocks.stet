// What the trees mean, and why merging their halves merges them.

part of clocks

spec fn time_in(nodes: [Node], clock: ClockId, task: TaskId) -> Int {
  decreases task
  claim 0 <= result <= Size.largest()

  node = nodes.get(clock) else return 0
  if clock == blank { return 0 }
  if task == 0 { return node.time }
  time_in(nodes, if task % 2 == 1 { node.odd } else { node.even }, (task - 1) / 2)
}

spec fn are_trees(nodes: [Node]) -> Bool {
  nodes.size > 0
    and nodes[blank] == Node { time: 0, odd: blank, even: blank }
    and every id in 1..nodes.size { max(nodes[id].odd, nodes[id].even) < id }
}

spec fn extends(nodes: [Node], earlier: [Node]) -> Bool {
  earlier.size <= nodes.size and every id in 0..earlier.size { nodes[id] == earlier[id] }
}

spec fn is_behind(nodes: [Node], known: ClockId, a: ClockId, end: Int) -> Bool {
  every task: TaskId {
    task >= end or time_in(nodes, known, task) <= time_in(nodes, a, task)
  }
}

spec fn is_merge(nodes: [Node], merged: ClockId, a: ClockId, b: ClockId, end: Int) -> Bool {
  max(a, b) < nodes.size and merged < nodes.size and every task: TaskId {
    task >= end
      or time_in(nodes, merged, task) == max(time_in(nodes, a, task), time_in(nodes, b, task))
  }
}

proof fn clocks_never_change(nodes: [Node], earlier: [Node], clock: ClockId, task: TaskId) {
  about extends(nodes, earlier), time_in(nodes, clock, task)

  decreases task

  claim if extends(nodes, earlier) and are_trees(earlier) and clock < earlier.size {
    time_in(nodes, clock, task) == time_in(earlier, clock, task)
  }

  if task > 0 and earlier.get(clock) is some(node) {
    clocks_never_change(
      nodes,
      earlier,
      if task % 2 == 1 { node.odd } else { node.even },
      (task - 1) / 2,
    )
  }
}

proof fn halves_are_behind(nodes: [Node], known: ClockId, a: ClockId, end: End) {
  require are_trees(nodes) and max(known, a) < nodes.size and is_behind(nodes, known, a, end)
  claim is_behind(nodes, nodes[known].odd, nodes[a].odd, end / 2)
  claim is_behind(nodes, nodes[known].even, nodes[a].even, (end - 1) / 2)

  prove every task: TaskId {
    if task < end / 2 {
      time_in(nodes, nodes[known].odd, task) <= time_in(nodes, nodes[a].odd, task)
    }
  } by {
    prove time_in(nodes, known, 2 * task + 1) <= time_in(nodes, a, 2 * task + 1)
  }

  prove every task: TaskId {
    if task < (end - 1) / 2 {
      time_in(nodes, nodes[known].even, task) <= time_in(nodes, nodes[a].even, task)
    }
  } by {
    prove time_in(nodes, known, 2 * task + 2) <= time_in(nodes, a, 2 * task + 2)
  }
}

proof fn merge_stays(
  nodes: [Node],
  earlier: [Node],
  merged: ClockId,
  a: ClockId,
  b: ClockId,
  end: End,
) {
  require extends(nodes, earlier) and are_trees(earlier) and is_merge(earlier, merged, a, b, end)
  claim is_merge(nodes, merged, a, b, end)
}
