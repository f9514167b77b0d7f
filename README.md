# nearmiss

Finds the deadlocks that almost happened. Give it traces of tasks taking and releasing locks, from
runs that went well. It returns each cycle that different tasks could have entered together, with
the sites where the locks were taken, or else one lock order that agrees with all that it saw.

Add it to your project with `stet add DIR scope/nearmiss`, where DIR is this folder.

```stet
import scope/nearmiss { Recorder }

fn main() {
  var recorder = Recorder.new()
  recorder.acquire("save", "cache", site: "save.c:10")
  recorder.acquire("save", "disk", site: "save.c:11")
  recorder.release("save", "disk")
  recorder.release("save", "cache")

  recorder.acquire("load", "disk", site: "load.c:20", mode: :shared)
  recorder.acquire("load", "cache", site: "load.c:21")
  recorder.release("load", "cache")
  recorder.release("load", "disk")

  Console.print("{recorder.analyze(max_length: 4)}")
}
```
```text
1 possible deadlock:
  save holds cache (exclusive, at save.c:10) and wants disk (exclusive, at save.c:11)
  load holds disk (shared, at load.c:20) and wants cache (exclusive, at load.c:21)
```
[demo/main.stet](demo/main.stet) is a longer program to start from.

## Recording
Tasks, locks and sites are names of your choice. `mode` is `:exclusive` unless you pass `:shared`.

| Call | When |
|-|-|
| `acquire(task, lock, site, mode)` | The task took the lock, by a call that would have waited. |
| `try_acquire(task, lock, site, succeeded, mode)` | It tried for the lock, by a call that never waits. |
| `release(task, lock)` | It let go of the lock. |
| `begin(task)`, `finish(task)` | Optional. They let a cycle be dismissed if one task finished before another began. |
| `next_run()` | Another trace of the same program starts here. |

Give one recorder the events of all the tasks, in the order that they happened. So log an
acquisition just after the lock is taken, and a release just before it's let go. An event that can't
follow the earlier ones, such as taking a lock that another task still holds, fails with a
`TraceError`. If two tasks may have missed each other only by luck, leave out `begin` and `finish`.

## Verdicts
`analyze(max_length)` looks for cycles of up to that many tasks. Print its verdict, or match on it.

| Verdict | Meaning |
|-|-|
| `:order(locks)` | Every blocking nested acquisition follows this order. |
| `:suspects(cycles)` | These could deadlock. Each of a cycle's `participants` has a `task`, what it `holds` and what it `wants`, each with a `lock`, a `mode` and a `site`. |
| `:all_dismissed(cycle)` | No cycle of any length is a suspect, but this one rules out an order. |
| `:inconclusive(rest)` | There's no order, and no suspect this short. A search up to `rest.length_needed` would settle it. |

A cycle is dismissed if two of its participants are the same task, held one guard lock that either
had exclusively, or ran one after the other. A reader doesn't wait for a reader. Only locks that are
in the traces are judged, so a suspect may be harmless for a reason that they don't show, and code
that never ran may still deadlock. [NOTES.md](NOTES.md) has the finer rules.

## Cost
A habit that repeats is stored once for each task. Ten million events on 1,000 locks take about
3 seconds, and a million short tasks about 4 seconds and 1 GB. At worst, the search and the number of
suspects grow exponentially with `max_length`, so start with 3 or 4.

## How sure it is
**Proved,** for every call that returns:
- A suggested order lists each lock once. If a task held one lock while it made a blocking call for
  another that it didn't have, the held one comes first, whatever was recorded later. Keeping track
  of what each task holds is only tested.
- A nonblocking attempt is never recorded as a request, and one that fails takes no lock.
- A refused event leaves the recorder as it was. Which events are refused is only tested.
- The checks for a shared guard, the same task, and tasks that ran in turn follow the rules above.
  When one of them dismisses two groups at once, it would have dismissed each of them. The times that
  they're given, and the search's use of them, are only tested.

**Only tested:** that the search finds every suspect, once, and nothing else; that an order is
suggested whenever there is one; and the choice between `:all_dismissed` and `:inconclusive`. These
are compared with a brute-force model on random traces. Small programs are also run under every
schedule, and any that can get stuck has to yield a suspect from a run that didn't.
