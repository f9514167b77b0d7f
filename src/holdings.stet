// Which task holds which locks, at one moment of a run.

import ./locks { Hold, LockId, Mode, TaskId, conflicts }
import ./task_holds { TaskHolds, has_fresh, is_fresh }

pub type Holdings {
  tasks: Map<TaskId, TaskHolds> = Map(),

  // How many tasks have each lock in each mode, so that a lock with many readers takes no search.
  holder_counts: Map<(LockId, Mode), Int> = Map(),
}
  claim every lock: LockId, mode: Mode {
    (@holder_counts.get((lock, mode)) else 0)
      == @tasks.values().count(holds => has_fresh(holds.unreleased(lock), mode))
  }

pub fn Holdings.new() -> Holdings {
  claim every task: TaskId, lock: LockId { result.unreleased(task, lock).is_empty() }

  Holdings {}
}

// What the task holds, oldest first, leaving out reentries.
pub fn Holdings.held_by(self, task: TaskId) -> List<Hold> {
  claim every hold: Hold {
    result.has(hold) == is_fresh(@unreleased(task, hold.lock), hold)
  }

  claim every lock: LockId {
    every taken in @unreleased(task, lock) {
      any hold in result { hold.covers(taken) }
    }
  }

  holds = @tasks.get(task) else return []
  holds.list()
}

// Whether another task's hold keeps this one from taking the lock.
pub fn Holdings.keeps_out(self, task: TaskId, lock: LockId, mode: Mode) -> Bool {
  claim result == any other: TaskId {
    other != task
      and any hold in @unreleased(other, lock) { hold.mode is :exclusive or mode is :exclusive }
  }

  Mode.all.any(held => conflicts(held, mode) and @has_other_holder(task, lock, held))
}

fn Holdings.has_other_holder(self, task: TaskId, lock: LockId, mode: Mode) -> Bool {
  claim result == any other: TaskId { other != task and has_fresh(@unreleased(other, lock), mode) }

  holders = @holder_counts.get((lock, mode)) else return false
  is_holder = @tasks.get(task) is some(holds) and holds.has(lock, mode)
  proof count_of_one_holder(@tasks, task, lock, mode)
  holders > Int(is_holder)
}

pub fn Holdings.add(edit self, task: TaskId, hold: Hold) {
  claim @unreleased(task, hold.lock) == (old self).unreleased(task, hold.lock) + [hold]
  claim @agrees_apart_from(task, hold.lock, old self)

  if @tasks.get_or_insert(task, TaskHolds.new()).add(hold) {
    @holder_counts.increment((hold.lock, hold.mode))
  }
}

// Undoes the task's latest acquisition of the lock. Returns false if it doesn't hold the lock.
pub fn Holdings.release(edit self, task: TaskId, lock: LockId) -> Bool {
  spec before = (old self).unreleased(task, lock)
  claim result == not before.is_empty()
  claim result or identical(self, old self)
  claim if result { @unreleased(task, lock) == before[..before.size - 1] }
  claim @agrees_apart_from(task, lock, old self)

  edit holds = @tasks.get(task) else return false
  release = holds.release(lock)
  if release is :gave_up(mode) { @holder_counts[(lock, mode)] -= 1 }
  release is not :not_held
}

// The task's acquisitions of the lock that it hasn't released, oldest first.
pub spec fn Holdings.unreleased(self, task: TaskId, lock: LockId) -> [Hold] {
  claim every hold in result { hold.lock == lock }

  if @tasks.get(task) is some(holds) { holds.unreleased(lock) } else { [] }
}

// Whether the two can differ only in how this task holds this lock.
pub spec fn Holdings.agrees_apart_from(self, task: TaskId, lock: LockId, other: Holdings) -> Bool {
  every any_task: TaskId, any_lock: LockId {
    (any_task == task and any_lock == lock)
      or @unreleased(any_task, any_lock) == other.unreleased(any_task, any_lock)
  }
}

proof fn count_of_one_holder(
  tasks: Map<TaskId, TaskHolds>,
  task: TaskId,
  lock: LockId,
  mode: Mode,
) {
  claim if every other, holds in tasks {
    other == task or not has_fresh(holds.unreleased(lock), mode)
  } {
    tasks.values().count(holds => has_fresh(holds.unreleased(lock), mode))
      == Int(tasks.get(task) is some(own) and has_fresh(own.unreleased(lock), mode))
  }

  if (every other, holds in tasks { other == task or not has_fresh(holds.unreleased(lock), mode) })
      and tasks.position(task) is some(at) {
    count_differs_at(
      tasks.values(),
      at,
      holds => has_fresh(holds.unreleased(lock), mode),
      _ => false,
    )
  }
}
