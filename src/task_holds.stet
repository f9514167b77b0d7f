// The locks that one task holds.

import ./locks { Hold, LockId, Mode }

// `reentries` counts the times that the task has taken the lock again since.
type Entry { hold: Hold, reentries: Int = 0 }

type Change = took(Hold) | released(LockId)

pub type Release = not_held | undid_reentry | gave_up(Mode)

pub type TaskHolds {
  // Oldest first. An upgraded lock has a shared entry and then an exclusive one.
  entries: List<Entry> = [],
  history: ProofOnly<List<Change>> = proof_only([]),
}
  // The entries say just what the history does.
  claim every entry in @entries { entry.sums_up(@unreleased(entry.hold.lock)) }
  claim every lock: LockId, mode: Mode {
    if has_fresh(@unreleased(lock), mode) {
      any entry in @entries { entry.hold.lock == lock and entry.hold.mode == mode }
    }
  }
  claim every later in 0..@entries.size {
    every earlier in 0..later {
      if @entries[earlier].hold.lock == @entries[later].hold.lock {
        @entries[earlier].hold.mode is :shared and @entries[later].hold.mode is :exclusive
      }
    }
  }

pub fn TaskHolds.new() -> TaskHolds {
  claim every lock: LockId { result.unreleased(lock).is_empty() }

  TaskHolds {}
}

// Oldest first, leaving out reentries.
pub fn TaskHolds.list(self) -> List<Hold> {
  claim every hold: Hold { result.has(hold) == is_fresh(@unreleased(hold.lock), hold) }

  @entries.map(entry => entry.hold)
}

// Whether `list` has the lock in this mode.
pub fn TaskHolds.has(self, lock: LockId, mode: Mode) -> Bool {
  claim result == has_fresh(@unreleased(lock), mode)

  @entries.any(entry => entry.hold.lock == lock and entry.hold.mode == mode)
}

// Returns false if it's a reentry.
pub fn TaskHolds.add(edit self, hold: Hold) -> Bool {
  spec before = (old self).unreleased(hold.lock)
  claim @unreleased(hold.lock) == before + [hold] and @agrees_apart_from(hold.lock, old self)
  claim if result { not has_fresh(before, hold.mode) }
  claim every mode: Mode {
    has_fresh(@unreleased(hold.lock), mode)
      == (has_fresh(before, mode) or result and mode == hold.mode)
  }

  covering = @entries.find_last_where(entry => entry.hold.covers(hold))
  if covering is some(at) { @entries[at].reentries += 1 } else { @entries.push(Entry { hold }) }
  @history = proof_only(@history + [:took(hold)])
  covering is none
}

// Undoes the latest acquisition of the lock.
pub fn TaskHolds.release(edit self, lock: LockId) -> Release {
  spec before = (old self).unreleased(lock)
  claim (result is :not_held) == before.is_empty()
  claim if result is :not_held {
    identical(self, old self)
  } else {
    @unreleased(lock) == before[..before.size - 1] and @agrees_apart_from(lock, old self)
  }

  claim if result is :gave_up(mode) { has_fresh(before, mode) }
  claim every mode: Mode {
    has_fresh(@unreleased(lock), mode) == (has_fresh(before, mode) and result != :gave_up(mode))
  }

  at = @entries.find_last_where(entry => entry.hold.lock == lock) else return :not_held
  @history = proof_only(@history + [:released(lock)])
  if @entries[at].reentries == 0 { return :gave_up(@entries.remove(at).hold.mode) }
  @entries[at].reentries -= 1
  :undid_reentry
}

// The acquisitions of the lock that haven't been released, oldest first.
pub spec fn TaskHolds.unreleased(self, lock: LockId) -> [Hold] { replay(@history, lock) }

spec fn TaskHolds.agrees_apart_from(self, changed: LockId, other: TaskHolds) -> Bool {
  every lock: LockId {
    lock == changed or @unreleased(lock) == other.unreleased(lock)
  }
}

spec fn replay(history: [Change], lock: LockId) -> [Hold] {
  claim every hold in result { hold.lock == lock }

  last = history.last() else return []
  stack = replay(history[..history.size - 1], lock)
  match last {
    :took(hold) if hold.lock == lock => stack + [hold]
    :released(released) if released == lock and stack.size > 0 => stack[..stack.size - 1]
    else => stack
  }
}

// Whether it's one of these acquisitions, and wasn't a reentry.
pub spec fn is_fresh(stack: [Hold], hold: Hold) -> Bool {
  any at, taken in stack {
    taken == hold
      and every before in 0..at { stack[before].mode is :shared and hold.mode is :exclusive }
  }
}

// Whether one of them is in this mode, and wasn't a reentry.
pub spec fn has_fresh(stack: [Hold], mode: Mode) -> Bool {
  match mode {
    :shared => stack.size > 0 and stack[0].mode is :shared
    :exclusive => any hold in stack { hold.mode is :exclusive }
  }
}

// A shared entry stands for the acquisitions up to the first exclusive one, and an exclusive entry
// for the rest.
spec fn Entry.sums_up(self, stack: [Hold]) -> Bool {
  if not 0 <= @reentries < stack.size { return false }
  if @hold.mode is :shared {
    stack[0] == @hold
      and (every at in 0..@reentries + 1 { stack[at].mode is :shared })
      and (@reentries + 1 == stack.size or stack[@reentries + 1].mode is :exclusive)
  } else {
    first = stack.size - 1 - @reentries
    stack[first] == @hold and every at in 0..first { stack[at].mode is :shared }
  }
}
