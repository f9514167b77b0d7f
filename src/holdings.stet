// Which task holds which locks, at one moment of a run.

import ./locks { Hold, LockId, Mode, TaskId, conflicts }

// `reentries` counts the times that the task has taken the lock again since.
type Entry { hold: Hold, reentries: Int = 0 }

pub type Holdings {
  // Each task's holds, oldest first. An upgraded lock has a shared entry and then an exclusive one.
  entries: Map<TaskId, List<Entry>> = Map(),

  // How many tasks have each kind of entry, so that a lock with many readers takes no search.
  holder_counts: Map<(LockId, Mode), Int> = Map(),
}

pub fn Holdings.new() -> Holdings { Holdings {} }

// What the task holds, oldest first, leaving out reentries.
pub fn Holdings.held_by(self, task: TaskId) -> List<Hold> {
  entries = @entries.get(task) else return []
  entries.map(entry => entry.hold)
}

// Whether another task's hold keeps this one from taking the lock.
pub fn Holdings.keeps_out(self, task: TaskId, lock: LockId, mode: Mode) -> Bool {
  Mode.all.any(held => conflicts(held, mode) and @other_holders(task, lock, held) > 0)
}

fn Holdings.other_holders(self, task: TaskId, lock: LockId, mode: Mode) -> Int {
  holders = @holder_counts.get((lock, mode)) else return 0
  own = @entries.get(task) else return holders
  holders - own.count(entry => entry.hold.lock == lock and entry.hold.mode == mode)
}

pub fn Holdings.add(edit self, task: TaskId, hold: Hold) {
  edit entries = @entries.get_or_insert(task, [])
  if entries.find_last_where(entry => entry.hold.covers(hold)) is some(at) {
    entries[at].reentries += 1
  } else {
    entries.push(Entry { hold })
    @holder_counts.increment((hold.lock, hold.mode))
  }
}

// Undoes the task's latest acquisition of the lock. Returns false if it doesn't hold the lock.
pub fn Holdings.release(edit self, task: TaskId, lock: LockId) -> Bool {
  claim result or identical(self, old self)

  edit entries = @entries.get(task) else return false
  at = entries.find_last_where(entry => entry.hold.lock == lock) else return false
  if entries[at].reentries > 0 {
    entries[at].reentries -= 1
    return true
  }

  @holder_counts[(lock, entries.remove(at).hold.mode)] -= 1
  true
}
