// Each request, as the locks that were held and then the one that was wanted.
fn Recorder.nestings(self) -> List<Text> {
  @requests().map(request => {
    held = request.held.map(hold => @locks.name(hold.lock)).join(" ")
    "{held} > {@locks.name(request.wanted.lock)}"
  })
}

test "a blocking acquisition is recorded with all that its task still holds" {
  var recorder = Recorder.new()
  recorder.acquire("other", "z", "here")
  for lock in ["a", "b", "c"] { recorder.acquire("t", lock, "here") }
  recorder.release("t", "a")
  recorder.acquire("t", "d", "here")
  expect recorder.nestings() == ["a > b", "a b > c", "b c > d"]
}

test "a habit that repeats is recorded once" {
  var recorder = Recorder.new()
  for _ in 0..3 {
    for lock in ["a", "b"] { recorder.acquire("t", lock, "here") }
    recorder.next_run()
  }

  expect recorder.nestings() == ["a > b"]
}

test "an attempt isn't a request, and only holds the lock if it succeeded" {
  var recorder = Recorder.new()
  recorder.acquire("t", "a", "here")
  recorder.try_acquire("t", "won", "here", succeeded: true)
  recorder.try_acquire("t", "lost", "here", succeeded: false)
  recorder.acquire("t", "b", "here")
  expect recorder.nestings() == ["a won > b"]
}

test "taking a held lock again is a request only if it's an upgrade" {
  var recorder = Recorder.new()
  for mode in [Mode.shared, :shared, :exclusive, :exclusive, :shared] {
    recorder.acquire("t", "a", "here", mode)
  }

  expect recorder.nestings() == ["a > a"]
}

test "a lock can't be taken or released while it's another task's" {
  var recorder = Recorder.new()
  recorder.acquire("t", "a", "here")
  taken = TraceError { task: "u", problem: :held_by_another("a") }
  expect recorder.acquire("u", "a", "here", :shared) fails error and error == taken
  expect recorder.try_acquire("u", "a", "here", succeeded: true) fails error and error == taken
  expect recorder.try_acquire("u", "a", "here", succeeded: false) succeeds
  expect recorder.release("u", "a") fails TraceError { task: "u", problem: :not_held("a") }
  expect recorder.release("t", "b") fails TraceError { task: "t", problem: :not_held("b") }
}

test "a task begins before its other events, and has none after it finishes" {
  var recorder = Recorder.new()
  recorder.acquire("t", "a", "here")
  expect recorder.begin("t") fails TraceError { task: "t", problem: :already_began }

  recorder.finish("t")
  expect recorder.begin("t") fails TraceError { problem: :already_began, .. }
  expect recorder.finish("t") fails TraceError { problem: :already_finished, .. }
  expect recorder.release("t", "a") fails TraceError { problem: :already_finished, .. }
  expect recorder.acquire("t", "b", "here") fails TraceError { problem: :already_finished, .. }
  expect recorder.try_acquire("t", "b", "here", succeeded: false) fails TraceError {
    problem: :already_finished,
    ..,
  }

  recorder.next_run()
  expect recorder.begin("t") succeeds
}

test "a lock that a finished task kept stays held until the next run" {
  var recorder = Recorder.new()
  recorder.acquire("t", "a", "here")
  recorder.finish("t")
  expect recorder.acquire("u", "a", "here") fails TraceError { problem: :held_by_another(_), .. }

  recorder.next_run()
  expect recorder.acquire("u", "a", "here") succeeds
}

test "a refused start or join names the task at fault, and changes nothing" {
  var recorder = Recorder.new()
  recorder.start("main", "w")
  recorder.acquire("w", "a", "here")
  recorder.join("main", "w")

  over = TraceError { task: "w", problem: :already_joined }
  expect recorder.start("main", "w") fails TraceError {
    task: "main",
    problem: :already_appeared("w"),
  }

  expect recorder.release("w", "a") fails error and error == over
  expect recorder.finish("w") fails error and error == over
  expect recorder.start("w", "x") fails error and error == over
  expect recorder.join("w", "main") fails error and error == over
  expect recorder.join("main", "main") fails TraceError { task: "main", problem: :joins_itself }
  expect recorder.start("y", "y") fails TraceError { task: "y", problem: :starts_itself }
  expect recorder.acquire("main", "a", "here") fails TraceError {
    task: "main",
    problem: :held_by_another("a"),
  }

  expect recorder.join("other", "w") succeeds
  expect recorder.start("main", "x") succeeds
  expect recorder.start("main", "y") succeeds
  expect recorder.join("main", "z") succeeds
  recorder.next_run()
  expect recorder.start("main", "w") succeeds
  expect recorder.acquire("w", "a", "here") succeeds
}

test "a started task may begin, if it has done nothing else" {
  var recorder = Recorder.new()
  for task in ["idle", "trier", "starter", "joiner"] { recorder.start("main", task) }
  recorder.try_acquire("trier", "a", "here", succeeded: false)
  recorder.start("starter", "child")
  recorder.join("joiner", "child")
  expect recorder.begin("idle") succeeds
  for task in ["main", "idle", "trier", "starter", "joiner"] {
    expect recorder.begin(task) fails TraceError { problem: :already_began, .. }
  }
}

test "a task that was only joined is over, and can't be started" {
  var recorder = Recorder.new()
  recorder.join("main", "z")
  over = TraceError { task: "z", problem: :already_joined }
  expect recorder.begin("z") fails error and error == over
  expect recorder.acquire("z", "a", "here") fails error and error == over
  expect recorder.try_acquire("z", "a", "here", succeeded: false) fails error and error == over
  expect recorder.start("main", "z") fails TraceError { problem: :already_appeared("z"), .. }
}

test "a finished task can be joined, but can't start or join another" {
  var recorder = Recorder.new()
  recorder.finish("t")
  expect recorder.start("t", "u") fails TraceError { task: "t", problem: :already_finished }
  expect recorder.join("t", "u") fails TraceError { task: "t", problem: :already_finished }
  expect recorder.join("u", "t") succeeds
}

fn message(problem: Problem) -> Text { "{TraceError { task: "t", problem }}" }

test message {
  :already_began         => "task t begins, but has already appeared in this run"
  :already_finished      => "task t does something after it has finished"
  :not_held("a")         => "task t releases a, which it doesn't hold"
  :held_by_another("a")  => "task t takes a, which another task still holds"
  :already_appeared("u") => "task t starts u, which has already appeared in this run"
  :already_joined        => "task t does something after it has been joined"
  :starts_itself         => "task t starts itself"
  :joins_itself          => "task t joins itself"
}
