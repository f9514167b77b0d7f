// The crowds that groups of requests refer to. The same tasks turn up in many groups, which share
// what was built for them.
//
// A crowd takes room for each run that its tasks were in, and there can be as many different crowds
// as requests. So once the room for large ones is used up, their tasks are rounded up to a stretch
// of the roster: all of it, a half, a quarter and so on. Extra tasks make a crowd dismiss less in
// bulk, which costs time but changes no answer.

import ./crowds { Crowd }
import ./locks { TaskId }
import ./timeline { Timeline }

pub type CrowdId = Size

// A crowd with up to this many runs is small, and is never rounded up.
const small_run_count = 32

// Larger ones have room for this many runs, for each run that a task was in.
const room_per_run = 8

// The crowd's tasks are at these positions of the roster, or between them.
type Entry { crowd: Crowd, first: Size, last: Size }

pub type Roster {
  tasks: Set<TaskId>,

  // The first are the tasks', one each.
  entries: List<Entry>,
  unions: Map<(CrowdId, CrowdId), CrowdId> = Map(),
  stretches: Map<(Size, Size), CrowdId> = Map(),
  room: Size,
  pub readonly timeline: ProofOnly<Timeline>,
}
  claim @tasks.size <= @entries.size
  claim every entry in @entries { entry.first <= entry.last < @tasks.size }
  claim every task: TaskId {
    if @tasks.position(task) is some(at) {
      @includes(at, task) and @entries[at].crowd.is_only(task, @timeline)
    }
  }

  // What's shared is what would have been built.
  claim every (a, b), id in @unions { max(a, b) < @count() and @joins(id, a, b) }
  claim every (first, last), id in @stretches { @covers(id, first, last) }

// Rounding up loses least if the tasks are in order, since neighbors then ran at about the same
// time.
pub fn Roster.of(take tasks: Set<TaskId>, timeline: Timeline) -> Roster {
  proved require every task in tasks { timeline.knows(task) }
  claim identical(result.timeline, timeline)
  claim every task: TaskId { result.has(task) == tasks.has(task) }

  entries = List.filled_by(tasks.size, at => {
    task = tasks.key_at(at)
    Entry { crowd: Crowd.of(task, timeline.lifetime(task)), first: at, last: at }
  })

  var room: Size = 0
  for entry in entries {
    room = min(room + room_per_run * entry.crowd.run_count(), Size.max_items())
  }

  Roster { tasks, entries, room, timeline: proof_only(timeline) }
}

// The crowd of just this task.
pub fn Roster.only(self, task: TaskId) -> CrowdId {
  proved require @has(task)
  claim @includes(result, task) and @crowd(result).is_only(task, @timeline)

  @tasks.position(task) else never
}

pub fn Roster.crowd(self, id: CrowdId) -> read Crowd {
  proved require id < @count()

  @entries[id].crowd
}

// A crowd with all the tasks of these two, and perhaps others.
pub fn Roster.join(edit self, a: CrowdId, b: CrowdId) -> CrowdId {
  proved require a < @count() and b < @count()
  claim @extends(old self) and @joins(result, a, b)

  if a == b { return a }
  if @unions.get((a, b)) is some(known) { return known }
  run_count = max(@crowd(a).run_count(), @crowd(b).run_count())
  id = if run_count <= small_run_count {
    @add_union(a, b)
  } else if run_count <= @room {
    @room -= run_count
    @add_union(a, b)
  } else {
    (first, last) = @stretch_around(
      min(@entries[a].first, @entries[b].first),
      max(@entries[a].last, @entries[b].last),
    )

    @add_stretch(first, last)
  }

  @unions[(a, b)] = id
  id
}

fn Roster.add_union(edit self, a: CrowdId, b: CrowdId) -> CrowdId {
  proved require a < @count() and b < @count()
  claim @extends(old self) and @joins(result, a, b)

  @entries.push(Entry {
    crowd: @crowd(a).union(@crowd(b)),
    first: min(@entries[a].first, @entries[b].first),
    last: max(@entries[a].last, @entries[b].last),
  })

  @entries.size - 1
}

// The first and last positions of the shortest stretch that has these two.
fn Roster.stretch_around(self, low: Size, high: Size) -> (Size, Size) {
  proved require low <= high < @tasks.size
  claim result.0 <= low and high <= result.1 < @tasks.size

  var first: Size = 0, last: Size = @tasks.size - 1
  while first < last {
    middle = (first + last) / 2
    if high <= middle { last = middle } else if low > middle { first = middle + 1 } else { break }
  }

  (first, last)
}

// allow(deep-input): each call halves the stretch.
fn Roster.add_stretch(edit self, first: Size, last: Size) -> CrowdId {
  require first <= last
  decreases last - first
  proved require last < @tasks.size
  claim terminates
  claim @extends(old self) and @covers(result, first, last)

  if first == last { return first }
  if @stretches.get((first, last)) is some(known) { return known }
  middle = (first + last) / 2
  left = @add_stretch(first, middle)
  right = @add_stretch(middle + 1, last)
  id = @add_union(left, right)
  @stretches[(first, last)] = id
  id
}

pub spec fn Roster.count(self) -> Int { @entries.size }

pub spec fn Roster.has(self, task: TaskId) -> Bool { @tasks.has(task) }

pub spec fn Roster.includes(self, id: CrowdId, task: TaskId) -> Bool {
  id < @count()
    and @entries[id].crowd.includes(task, @timeline)
    and @tasks.position(task) is some(at)
    and @entries[id].first <= at <= @entries[id].last
}

// Whether the crowd includes each task that `a` or `b` does.
pub spec fn Roster.joins(self, id: CrowdId, a: CrowdId, b: CrowdId) -> Bool {
  id < @count() and every task: TaskId {
    if @includes(a, task) or @includes(b, task) { @includes(id, task) }
  }
}

spec fn Roster.covers(self, id: CrowdId, first: Size, last: Size) -> Bool {
  id < @count() and every task: TaskId {
    if @tasks.position(task) is some(at) and first <= at <= last { @includes(id, task) }
  }
}

// Whether it has the same tasks, and each earlier crowd is as it was.
pub spec fn Roster.extends(self, earlier: Roster) -> Bool {
  identical(@tasks, earlier.tasks)
    and identical(@timeline, earlier.timeline)
    and earlier.count() <= @count()
    and every id in 0..earlier.count() { identical(@entries[id], earlier.entries[id]) }
}
