// Eight tasks take turns, in the same order in each run.
fn in_turn(run_count: Size) -> Roster {
  var timeline = Timeline.new()
  for _ in 0..run_count {
    for task in 0..8 {
      timeline.begin(task)
      timeline.finish(task)
    }

    timeline.next_run()
  }

  Roster.of(Set.of([0, 1, 2, 3, 4, 5, 6, 7]), timeline)
}

// The tasks that a crowd of these two can't dismiss.
fn Roster.near(edit self, a: TaskId, b: TaskId) -> List<TaskId> {
  both = @join(@only(a), @only(b))
  @tasks.keys().filter(task => not @crowd(both).is_apart_from(@crowd(@only(task))))
}

fn without_room(run_count: Size) -> Roster { Roster { ..in_turn(run_count), room: 0 } }

test "tasks are joined exactly if they have few runs, or while there's room" {
  var few = without_room(small_run_count), roomy = in_turn(small_run_count + 1)
  expect few.near(5, 6) == [5, 6]
  expect roomy.near(5, 6) == [5, 6]
}

test "otherwise they're rounded up to the shortest stretch" {
  var roster = without_room(small_run_count + 1)
  expect roster.near(5, 6) == [4, 5, 6, 7]
  expect roster.near(3, 2) == [2, 3]
  expect roster.near(3, 4).size == 8
}

test "rounding up loses no task, and takes fewer crowds than there are tasks" {
  var roster = without_room(small_run_count + 1)
  for a in 0..8 {
    for b in 0..8 {
      // A crowd of one task is apart from that task.
      expect a == b or Set.of(roster.near(a, b)).has_all(Set.of([a, b]))
    }
  }

  expect roster.entries.size == 8 + 7
}
