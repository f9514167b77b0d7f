// The terms that the rest of the package works in. Tasks, locks and sites are numbered from 0, in
// the order that the traces first mention them.

pub type TaskId = Size
pub type LockId = Size
pub type SiteId = Size

pub type Mode = shared | exclusive

// One acquisition of a lock.
pub data Hold { lock: LockId, mode: Mode, site: SiteId }

// `task` was prepared to wait for `wanted` while it had `held`. That's a blocking nested
// acquisition, unless it `is_queued`. Then it stands for a writer's place in the lock's queue, and
// `held` is only its guards. If locks prefer writers, a nested write is recorded both ways.
pub data Request { task: TaskId, held: List<Hold>, wanted: Hold, is_queued: Bool = false }

// Whether it's a read of a lock that the task holds already.
pub fn Request.is_reread(self) -> Bool {
  @wanted.mode is :shared and @held.any(hold => hold.lock == @wanted.lock)
}

// A way of holding or wanting a lock, whatever the site. It settles who can wait for whom.
pub data Access { lock: LockId, mode: Mode, is_queued: Bool = false }

pub fn Access.in_queue(lock: LockId) -> Access {
  Access { lock, mode: :exclusive, is_queued: true }
}

pub fn Request.wait(self) -> Access {
  Access { lock: @wanted.lock, mode: @wanted.mode, is_queued: @is_queued }
}

// One lock was wanted while another was held, whatever the modes and sites.
pub data Nesting { held: LockId, wanted: LockId }

// A habit of the code: wanting one lock while holding another. Cycles are made of these.
pub data Link { held: Hold, wanted: Hold }

// A queued writer's link has its request on both sides. No holder's link looks like that, since a
// task never waits for a lock that it has exclusively.
pub fn Link.is_queued(self) -> Bool { @held == @wanted and @wanted.mode is :exclusive }

// A link for each lock that it holds. A queued writer has just the one, since it keeps new readers
// out as if it had the lock already.
pub fn Request.links(self) -> List<Link> {
  if @is_queued { return [Link { held: @wanted, wanted: @wanted }] }
  @held.map(held => Link { held, wanted: @wanted })
}

// The lock that it waits for, and whether as a queued writer. A cycle that passes through a lock
// once may stop there twice: for a reader, and for the writer that the reader waits behind.
pub fn Link.stop(self) -> (LockId, Bool) { (@wanted.lock, @is_queued()) }

// What others may wait for.
pub fn Link.obstacle(self) -> Access {
  Access { lock: @held.lock, mode: @held.mode, is_queued: @is_queued() }
}

pub fn Link.nesting(self) -> Nesting { Nesting { held: @held.lock, wanted: @wanted.lock } }

// Whether it wants exclusively the lock that it holds shared.
pub fn Link.is_upgrade(self) -> Bool {
  @held.lock == @wanted.lock and @held.mode is :shared and @wanted.mode is :exclusive
}

// A link, with a task that was seen to make it, and the request in which it did.
pub data Step { task: TaskId, link: Link, request: ProofOnly<Request> }

// Whether a task that has a lock in one mode keeps out a task that wants it in the other.
pub fn conflicts(a: Mode, b: Mode) -> Bool {
  claim result == not (a is :shared and b is :shared)

  a is :exclusive or b is :exclusive
}

// Whether a task with this hold already has all that `wanted` would give it.
pub fn Hold.covers(self, wanted: Hold) -> Bool {
  @lock == wanted.lock and (@mode is :exclusive or wanted.mode is :shared)
}

// Whether a task with this hold is sure to get `wanted` at once. If the lock prefers writers, one
// that's queued holds up even a task that's reading already.
pub fn Hold.admits(self, wanted: Hold, prefers_writers: Bool) -> Bool {
  @covers(wanted) and (@mode is :exclusive or not prefers_writers)
}

// Whether it's a wait on some kind of lock, and names only locks that are numbered below
// `lock_count`.
pub spec fn Request.is_valid(self, lock_count: Int) -> Bool {
  @wanted.lock < lock_count
    and (not @is_queued or @wanted.mode is :exclusive)
    and every hold in @held {
      hold.lock < lock_count and (hold.lock != @wanted.lock or hold.mode is :shared)
    }
}

// No task waits for a lock that it has exclusively.
pub spec fn Link.is_valid(self) -> Bool {
  @is_queued() or @held.lock != @wanted.lock or @held.mode is :shared
}

pub spec fn Request.makes(self, link: Link) -> Bool {
  @wanted == link.wanted and @is_queued == link.is_queued() and (@is_queued or @held.has(link.held))
}

pub spec fn Link.shows(self, site: SiteId) -> Bool { site == @held.site or site == @wanted.site }
