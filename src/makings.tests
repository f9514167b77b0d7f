import ./locks { Hold }

fn hold(lock: Int) -> Hold { Hold { lock, mode: :exclusive, site: 0 } }

fn request(held: [Int]) -> Request { Request { task: 0, held: held.map(hold), wanted: hold(9) } }

test "a making that repeats takes a bit for each run" {
  var makings = Makings.new()
  for run in 0..128 {
    for _ in 0..3 { makings.add(request([1]), Making { run, time: 0 }) }
  }

  expect makings.requests.size == 1
  expect makings.earlier == [(0, Batch { time: 0, chunk: 0, runs: u64.max_value() })]
  expect makings.latest == [Batch { time: 0, chunk: 1, runs: u64.max_value() }]
}

test "a making at another time is kept beside the first" {
  var makings = Makings.new()
  for time in [0, 5] { makings.add(request([1]), Making { run: 2, time }) }
  expect makings.earlier == [(0, Batch { time: 0, chunk: 0, runs: 4 })]
  expect makings.latest == [Batch { time: 5, chunk: 0, runs: 4 }]
}
