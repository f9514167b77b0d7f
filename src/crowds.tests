// A task, with a (run, begin, end) for each run that it was in.
fn task(id: TaskId, spans: [(Int, Int, Int)]) -> Crowd {
  Crowd.of(id, Map.of(spans, ((run, begin, end)) => (run, Span { begin, end })))
}

test "a task is apart from itself, and from one that began after it finished" {
  first = task(0, [(0, 1, 3)])
  expect first.is_apart_from(first)
  expect first.is_apart_from(task(1, [(0, 4, 5)]))
  expect not first.is_apart_from(task(1, [(0, 2, 5)]))
}

test "tasks that were never in one run aren't apart" {
  expect not task(0, [(0, 1, 2)]).is_apart_from(task(1, [(1, 3, 4)]))
}

test "an overlap in one run outweighs an order in another" {
  first = task(0, [(0, 1, 2), (1, 5, 7)])
  expect first.is_apart_from(task(1, [(0, 3, 4)]))
  expect not first.is_apart_from(task(1, [(0, 3, 4), (1, 6, 8)]))
}

test "a crowd is apart from a task only if each of its tasks is" {
  early = task(0, [(0, 1, 2)]).union(task(1, [(0, 3, 4)]))
  late = task(2, [(0, 5, 7)])
  expect early.is_apart_from(late)
  expect not early.is_apart_from(early)
  expect not early.union(task(3, [(0, 6, 8)])).is_apart_from(late)
  expect not early.union(task(3, [(1, 9, 10)])).is_apart_from(late)
}
