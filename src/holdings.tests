fn hold(lock: LockId, mode: Mode) -> Hold { Hold { lock, mode, site: 0 } }

test "a lock keeps other tasks out, unless both sides share it" {
  held = each(Mode.all)
  wanted = each(Mode.all)
  var holdings = Holdings.new()
  holdings.add(0, hold(7, held))
  expect holdings.keeps_out(1, 7, wanted) == ((held, wanted) != (:shared, :shared))
  expect not holdings.keeps_out(0, 7, wanted)
  expect not holdings.keeps_out(1, 8, wanted)

  expect holdings.release(0, 7)
  expect not holdings.keeps_out(1, 7, wanted)
}

test "locks can be released in any order, but only by their holder" {
  var holdings = Holdings.new()
  for lock in 0..3 { holdings.add(0, hold(lock, :exclusive)) }
  expect not holdings.release(1, 0)
  expect holdings.release(0, 0)
  expect not holdings.release(0, 0)
  expect holdings.held_by(0) == [hold(1, :exclusive), hold(2, :exclusive)]
}

test "a lock that was taken twice is held until its second release" {
  var holdings = Holdings.new()
  holdings.add(0, hold(7, :exclusive))
  holdings.add(0, hold(7, each(Mode.all)))
  expect holdings.held_by(0) == [hold(7, :exclusive)]
  expect holdings.release(0, 7) and holdings.keeps_out(1, 7, :shared)
  expect holdings.release(0, 7) and holdings.held_by(0).is_empty()
}

test "an upgrade needs the other readers gone, and its release leaves the lock shared" {
  var holdings = Holdings.new()
  for task in 0..2 { holdings.add(task, hold(7, :shared)) }
  expect holdings.keeps_out(0, 7, :exclusive)
  expect holdings.release(1, 7) and not holdings.keeps_out(0, 7, :exclusive)

  holdings.add(0, hold(7, :exclusive))
  expect holdings.keeps_out(1, 7, :shared)
  expect holdings.release(0, 7)
  expect holdings.held_by(0) == [hold(7, :shared)] and not holdings.keeps_out(1, 7, :shared)
}
