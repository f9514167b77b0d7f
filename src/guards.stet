// The guard rule: requests can't wait at the same time if they hold one lock in conflicting modes.

import ./deadlocks { share_a_guard }
import ./locks { Hold, LockId, Mode, conflicts }

// The locks that each of some requests held. One is exclusive if each held it exclusively.
pub type Guards { modes: Map<LockId, Mode> }

// The guards of one request.
pub fn Guards.of(held: [Hold]) -> Guards {
  claim every lock: LockId {
    result.modes.has(lock) == held.any(hold => hold.lock == lock)
  }

  claim every lock: LockId {
    (result.modes.get(lock) == :exclusive)
      == held.any(hold => hold.lock == lock and hold.mode is :exclusive)
  }

  claim result.are_held_by(held) and result.are_all_of(held)

  var modes = Map<LockId, Mode>()
  for hold in held {
    if hold.mode is :exclusive or not modes.has(hold.lock) { modes[hold.lock] = hold.mode }
  }

  Guards { modes }
}

// The guards of two sets of requests, taken together.
pub fn Guards.common_with(self, other: Guards) -> Guards {
  claim result.are_among(self) and result.are_among(other)
  claim every held: List<Hold> {
    if @are_held_by(held) or other.are_held_by(held) { result.are_held_by(held) }
  }

  var modes = Map<LockId, Mode>()
  for lock, mode in @modes {
    other_mode = other.modes.get(lock) else continue
    modes[lock] = if mode is :exclusive { other_mode } else { :shared }
  }

  Guards { modes }
}

// Whether some guard keeps all of these requests from waiting beside any of the others.
pub fn Guards.exclude(self, other: Guards) -> Bool {
  claim result == any lock, mode in @modes {
    other.modes.has(lock) and (mode is :exclusive or other.modes[lock] is :exclusive)
  }

  @modes.any((lock, mode) => other.modes.get(lock) is some(held) and conflicts(mode, held))
}

// Whether `other` has each of these guards, at least as strongly.
spec fn Guards.are_among(self, other: Guards) -> Bool {
  every lock, mode in @modes {
    other.modes.has(lock) and (mode is :shared or other.modes[lock] is :exclusive)
  }
}

// Whether these holds include each guard, at least as strongly.
pub spec fn Guards.are_held_by(self, held: [Hold]) -> Bool {
  opaque
  every lock, mode in @modes {
    any hold in held {
      hold.lock == lock and (mode is :shared or hold.mode is :exclusive)
    }
  }
}

// Whether each of these holds is a guard, at least as strongly.
pub spec fn Guards.are_all_of(self, held: [Hold]) -> Bool {
  opaque
  every hold in held {
    @modes.has(hold.lock) and (hold.mode is :shared or @modes[hold.lock] is :exclusive)
  }
}

pub proof fn exclusion_follows_the_rule(a: Guards, b: Guards, a_held: [Hold], b_held: [Hold]) {
  require a.are_held_by(a_held) and b.are_held_by(b_held)
  claim if a.exclude(b) { share_a_guard(a_held, b_held) }
  claim if a.are_all_of(a_held) and b.are_all_of(b_held) and not a.exclude(b) {
    not share_a_guard(a_held, b_held)
  }
}
