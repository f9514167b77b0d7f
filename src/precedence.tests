import random { Rng }

// Any task may hand off to any other, which covers all that starts and joins can do.
fn random_log(edit rng: Rng) -> List<Handoff> {
  task_count = rng.between(2, 12)
  List.filled_by(rng.below(25), _ => {
    from = rng.below(task_count)
    Handoff { from, to: (from + rng.between(1, task_count - 1)) % task_count }
  })
}

fn points_of(log: [Handoff]) -> List<Point> {
  var points = List.filled_by(12, task => Point { task, time: 0 })
  for at, handoff in log {
    for task in [handoff.from, handoff.to] { points.push(Point { task, time: at + 1 }) }
  }

  points
}

// Passes word along each handoff between the two times.
fn hears(log: [Handoff], a: Point, b: Point) -> Bool {
  if a.time > b.time { return false }
  var told = Set.of([a.task])
  for handoff in log[a.time..b.time] {
    if told.has(handoff.from) { told.add(handoff.to) }
  }

  told.has(b.task)
}

test "one point comes before another just if a chain of handoffs leads there" (seed: u64) {
  var rng = random.new(seed)
  log = random_log(edit rng)
  precedence = Precedence.of(log)
  for a in points_of(log) {
    for b in points_of(log) { expect precedence.has(a, b) == hears(log, a, b) }
  }
}
