import random { Rng }

// Any task may hand off to any other, which covers all that starts and joins can do.
fn random_log(edit rng: Rng) -> List<Handoff> {
  task_count = rng.between(2, 12)
  List.filled_by(rng.below(25), _ => {
    from = rng.below(task_count)
    Handoff { from, to: (from + rng.between(1, task_count - 1)) % task_count }
  })
}

fn points_of(log: [Handoff]) -> List<Point> {
  var points = List.filled_by(12, task => Point { task, time: 0 })
  for at, handoff in log {
    for task in [handoff.from, handoff.to] { points.push(Point { task, time: at + 1 }) }
  }

  points
}

// Passes word along each handoff between the two times.
fn hears(log: [Handoff], a: Point, b: Point) -> Bool {
  if a.time > b.time { return false }
  var told = Set.of([a.task])
  for handoff in log[a.time..b.time] {
    if told.has(handoff.from) { told.add(handoff.to) }
  }

  told.has(b.task)
}

test "one point comes before another just if a chain of handoffs leads there" (seed: u64) {
  var rng = random.new(seed)
  log = random_log(edit rng)
  precedence = Precedence.of(log)
  for a in points_of(log) {
    for b in points_of(log) { expect precedence.has(a, b) == hears(log, a, b) }
  }
}

test "a bound is on its side of both points" (seed: u64) {
  var rng = random.new(seed)
  log = random_log(edit rng)
  precedence = Precedence.of(log)
  for a in points_of(log) {
    for b in points_of(log) {
      if precedence.bound(:before, a, b) is some(it) {
        expect hears(log, it, a) and hears(log, it, b)
      }

      if precedence.bound(:after, a, b) is some(it) {
        expect hears(log, a, it) and hears(log, b, it)
      }
    }
  }
}

test "two helpers are bounded by their starter, just before its first start and after its last join" {
  // Task 0 starts 1 and 2, 2 starts and joins 3, and 0 joins them. So does 4, which is no help.
  pairs = [(0, 1), (0, 2), (2, 3), (3, 2), (1, 4), (2, 0), (1, 0), (2, 4)]
  precedence = Precedence.of(pairs.map(((from, to)) => Handoff { from, to }))
  a = Point { task: 1, time: 1 }
  b = each(Point { task: 3, time: 3 }, Point { task: 2, time: 4 })
  expect precedence.bound(:before, a, b) == Point { task: 0, time: 0 }
  expect precedence.bound(:after, a, b) == Point { task: 0, time: 7 }
}
