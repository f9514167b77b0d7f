# nearmiss

Finds the deadlocks that almost happened. Give it traces of tasks taking and releasing locks, from
runs that went well. It returns each cycle that different tasks could have entered together, with
the sites where the locks were taken, or else one lock order that agrees with all that it saw.

Add it to your project with `stet add DIR scope/nearmiss`, where DIR is this folder.

```stet
import scope/nearmiss { Recorder }

fn main() {
  var recorder = Recorder.new()
  recorder.acquire("save", "cache", site: "save.c:10")
  recorder.acquire("save", "disk", site: "save.c:11")
  recorder.release("save", "disk")
  recorder.release("save", "cache")

  recorder.acquire("load", "disk", site: "load.c:20", mode: :shared)
  recorder.acquire("load", "cache", site: "load.c:21")
  recorder.release("load", "cache")
  recorder.release("load", "disk")

  Console.print("{recorder.analyze(max_length: 4)}")
}
```
```text
1 possible deadlock:
  save holds cache (exclusive, at save.c:10) and wants disk (exclusive, at save.c:11)
  load holds disk (shared, at load.c:20) and wants cache (exclusive, at load.c:21)
```
[demo/main.stet](demo/main.stet) is a longer program to start from.

## Recording
Tasks, locks and sites are names of your choice. `mode` is `:exclusive` unless you pass `:shared`.

| Call | When |
|-|-|
| `acquire(task, lock, site, mode)` | The task took the lock, by a call that would have waited. |
| `try_acquire(task, lock, site, succeeded, mode)` | It tried for the lock, by a call that never waits. |
| `release(task, lock)` | It let go of the lock. |
| `begin(task)`, `finish(task)` | Optional. They let a cycle be dismissed if one task finished before another began. |
| `next_run()` | Another trace of the same program starts here. |

Give one recorder the events of all the tasks, in the order that they happened. So log an
acquisition just after the lock is taken, and a release just before it's let go. An event that can't
follow the earlier ones, such as taking a lock that another task still holds, fails with a
`TraceError`. If two tasks may have missed each other only by luck, leave out `begin` and `finish`.

A name means the same task in every run, and a task never deadlocks with itself. So name a pool's
tasks by job, and not by thread, or two jobs that one thread happened to run are dismissed.

## Verdicts
`analyze(max_length)` looks for cycles of up to that many tasks. Print its verdict, or match on it.

| Verdict | Meaning |
|-|-|
| `:order(locks)` | Every blocking nested acquisition follows this order. |
| `:suspects(cycles)` | These could deadlock. Each of a cycle's `participants` has a `task`, what it `holds` and what it `wants`, each with a `lock`, a `mode` and a `site`. |
| `:all_dismissed(cycle)` | No cycle of any length is a suspect, but this one rules out an order. |
| `:inconclusive(rest)` | There's no order, and no suspect this short. A search up to `rest.length_needed` would settle it. |

A cycle is dismissed if two of its participants are the same task, held one guard lock that either
had exclusively, or ran one after the other. Only locks that are in the traces are judged, so a
suspect may be harmless for a reason that they don't show, and code that never ran may still
deadlock. [NOTES.md](NOTES.md) has the finer rules.

## Locks that prefer writers
By default a reader doesn't wait for a reader, and taking a lock that the task already has, at least
as strongly, is neither a wait nor a nested acquisition. But many read-write locks make new readers
queue behind a waiting writer, as Go's `RWMutex` does. **If any of yours does, or you aren't sure,
use `Recorder.new(prefers_writers: true)`,** or the deadlocks that come of that aren't found:
```text
1 possible deadlock:
  reader holds rw (shared, at get:1) and wants rw (shared, at len:1)
  writer is queued for rw (exclusive, at put:1)
```
- The option holds for all the recorder's locks and runs, so a program with both kinds of lock may
  get extra suspects.
- A queued writer is a participant, listed after the reader that waits behind it. Its `is_queued()` is
  true, `wants` has its lock and site, and `holds` only repeats that.
- It counts toward `max_length`, so two tasks that read two locks in opposite orders need 4.
- A blocking read of a lock that the task holds only shared rules out an order, even with no writer.

## Cost
A habit that repeats is stored once for each task. Ten million events on 1,000 locks take about
3 seconds, a million short tasks about 4 seconds and 1 GB, and 2,000 runs of 64 tasks under a second
and 130 MB. With `prefers_writers`, each blocking exclusive request is stored too, so a nested one
takes twice the memory. Three things cost much more:
- **Long searches.** At worst, the search and the number of suspects grow exponentially with
  `max_length`, so start with 3 or 4. A search up to `length_needed` may be out of reach.
- **Many locks held at once.** Memory grows with the square of their number: 4,000 take 1 GB.
- **Many tasks that have to be dismissed pair by pair.** Time grows with the square of their number:
  40,000 take about 30 seconds. That can happen if different guards keep different pairs apart, or if
  tasks run a few at a time, in a new order each run.

## How sure it is
Here a *deadlock* is a cycle of blocking nested acquisitions and any queued writers, each waiting for
the next, that none of the rules above dismisses. [src/deadlocks.stet](src/deadlocks.stet) defines it,
and the claims are in [nearmiss.stet](nearmiss.stet) and its parts. They hold with `prefers_writers`
on or off.

**Proved of recording,** for every call that returns:
- A task holds just what it has taken in this run and not released. In each run, one task comes
  before another just if its `finish` was recorded before the other's `begin`.
- A blocking call that may wait, made while the task holds any lock, is recorded with its task, mode
  and site, and all that it held. With `prefers_writers`, that includes a repeated read, and every
  exclusive call that may wait is recorded in the same way as a queued writer. Nothing else is, so an
  attempt never counts as waiting, and is never queued. No later event loses one.
- An event is refused just if it's a late `begin`, follows its task's `finish`, releases a lock that
  the task doesn't hold, or takes one that another task's hold rules out. It then changes nothing,
  and its `TraceError` names that task, problem and lock.

**Proved of verdicts:**
- Each suspect is a deadlock within `max_length`, shown with the tasks, locks, modes and sites that
  were recorded, and `is_queued()` picks out just its queued writers. The shortest come first.
- A suspect has a queued writer only with `prefers_writers`, and only between a task that wants that
  lock shared and one that holds it shared.
- If there's a deadlock within `max_length`, the verdict is `:suspects`. Each one that has two tasks,
  or passes through each of its locks once, is listed, though perhaps with other tasks.
- If there's a deadlock of any length, the verdict is neither `:order` nor `:all_dismissed`. After
  `:inconclusive`, a search up to `length_needed` would find one.
- If two recorders differ only in that one has recorded more waits, it lists each of the other's
  suspects, though perhaps with other tasks.
- A search up to `length_needed` is never `:inconclusive` again.
- A suggested order lists each lock once, and agrees with every blocking nested acquisition.
- `analyze` always ends, though it may take very long, and no index or lookup in the package fails.

**Checked on every call:** Stet's `graph` library only tests the components and paths that it finds,
so `analyze` checks them, and would panic at a wrong one. The proofs that no deadlock is missed rest
on that. So does the proof that the cycle in `:all_dismissed` or `:inconclusive` was recorded and
closes, which is why an order is suggested whenever there is one.

**Only tested:** that no suspect is listed twice, or starts with a queued writer; that turning
`prefers_writers` on changes nothing but to record more waits, and so loses no suspect; the printed
text; and time and memory, on traces of some awkward shapes.

**Where the proofs stop.** They assume the claims of `graph` and Stet's standard library, and that
their unproved code works as documented. Nor can they show that the definition of a deadlock is the
right one. So the package is also compared with a brute-force model on random traces, both small ones
and ones with up to 40 tasks over several runs. Small programs are run under every schedule too, and
any that can get stuck has to yield a suspect from a run that didn't. Both are done with
`prefers_writers` on and off.

The package can still panic if it runs out of memory or stack, if a 64-bit counter overflows, or if
there are over 2^30 locks or nested pairs of them. `stet add` doesn't try the claims, so it warns of
the calls of `panic`, of 5 counters, and of 2 loops that `stet prove deps` shows to end. In your own
program, `claim terminates` can be proved of a function that calls `analyze`, but `must terminate` is
refused for those two loops.
