# nearmiss

This package finds the deadlocks that almost happened. Deadlocks are rare in tests, but the habits that
cause them show up in every run. You give it traces of tasks taking and releasing locks, from runs that
went well. It returns each cycle that different tasks could have entered together, which it calls a
*suspect*, with the sites where the locks were taken. If there's no cycle, it returns one lock order
that agrees with all that it saw.

It's proved that each suspect it shows is a recorded cycle which none of its rules dismisses, and that a
passing verdict hides no such cycle, apart from the bugs that you've said you know. That those rules
match real deadlocks is only tested, and so are its speed and its printed text.
[How sure it is](#how-sure-it-is) has the details, and [Limits](#limits) lists what it gets wrong.

## A first analysis
Add the package to your project with `stet add DIR scope/nearmiss`, where DIR is this folder. Then save
this program as src/main.stet, and run it with `stet run src/main.stet`.

```stet
import scope/nearmiss { Recorder }

fn main() {
  var recorder = Recorder.new()
  recorder.acquire("save", "cache", site: "save.c:10")
  recorder.acquire("save", "disk", site: "save.c:11")
  recorder.release("save", "disk")
  recorder.release("save", "cache")

  recorder.acquire("load", "disk", site: "load.c:20", mode: :shared)
  recorder.acquire("load", "cache", site: "load.c:21")
  recorder.release("load", "cache")
  recorder.release("load", "disk")

  Console.print("{recorder.analyze(max_length: 3)}")
}
```
```text
1 possible deadlock:
  save holds cache (exclusive, at save.c:10) and wants disk (exclusive, at save.c:11)
  load holds disk (shared, at load.c:20) and wants cache (exclusive, at load.c:21)
```
`max_length` is the most tasks that a cycle may have. **Start with a length of 3,** and raise it only if
the verdict asks you to, since each step up can [cost](#cost) a hundred times as much.

[demo/main.stet](demo/main.stet) is a longer program to start from. To try it, run
`stet run demo/main.stet` in this folder.

## Recording
Tasks, locks and sites are names of your choice. `mode` is `:exclusive` unless you pass `:shared`.

| Call | When |
|-|-|
| `acquire(task, lock, site, mode)` | The task took the lock, by a call that would have waited. |
| `try_acquire(task, lock, site, succeeded, mode)` | It tried for the lock, by a call that never waits. |
| `release(task, lock)` | It let go of the lock. |
| `start(task, other)`, `join(task, other)` | Optional. The task started the other, or waited for that very task to end. See [Starts and joins](#starts-and-joins). |
| `begin(task)`, `finish(task)` | Optional. They let a cycle be dismissed if one task finished before another began. |
| `next_run()` | Another trace of the same program starts here. |

Give one recorder the events of all the tasks, in the order that they happened. So log an
acquisition just after the lock is taken, and a release just before it's let go. An event that can't
follow the earlier ones, such as taking a lock that another task still holds, fails with a
`TraceError`, which names the task whose event it was.

**Getting any of these three wrong can hide a deadlock,** and the recorder can't tell:
- **Record a downgrade as a release and then a shared attempt that succeeded.** That's
  `release(task, lock)`, followed by `try_acquire(task, lock, site, succeeded: true, mode: :shared)`. A
  release undoes the task's latest acquisition of that lock. So if you record a shared acquisition and
  then a release, the task seems to hold the lock exclusively still, and it's taken for a guard.
- **An upgrade needs two releases.** Record it as an exclusive `acquire` of a lock that the task holds
  shared. The task then has two holds, so call `release` twice, even if one unlock frees both. Otherwise
  it seems to hold the lock shared from then on, and that's taken for a guard too.
- **Two tasks that are named for one role count as one.** A name means the same task in every run, and a
  task never deadlocks with itself. If every handler is called `handler`, no cycle between two of them
  is reported. So give each task a name of its own, and name a pool's tasks by job and not by thread.

## Verdicts
`analyze(max_length)` looks for cycles of up to that many tasks. Print its verdict, or match on it.

| Verdict | Meaning | A build should |
|-|-|-|
| `:order(locks)` | Every blocking nested acquisition follows this order. | pass |
| `:suspects(cycles)` | These could deadlock. Each of a cycle's `participants` has a `task`, what it `holds` and what it `wants`, each with a `lock`, a `mode` and a `site`. | fail |
| `:all_dismissed(cycle)` | No cycle of any length is a suspect, but this one rules out an order. | pass |
| `:inconclusive(rest)` | There's no order, and no new suspect this short. A search up to `rest.length_needed` would settle it, and `rest.example` is a cycle among the locks that need it. | fail |
| `:nothing_new(count)` | No suspect of any length is new, and this many within `max_length` are [known](#known-bugs). | pass |

A cycle is dismissed if two of its participants are the same task, held one guard lock that either
had exclusively, ran one after the other, or made requests that starts and joins keep apart. Only
locks that are in the traces are judged, so a suspect may be harmless for a reason that they don't
show, and code that never ran may still deadlock. [NOTES.md](NOTES.md) has the finer rules.

## Known bugs
To fail a build only on new deadlocks, give `analyze` the bugs that you already know, each as a list
of sites:
```stet
import scope/nearmiss { Recorder }

const known_bugs: List<List<Text>> = [
  ["bank.c:11", "bank.c:12"],  // A transfer locks its accounts in either order.
]

// This stands for your tests. Each of three tellers makes every transfer among three accounts.
fn record_test_runs(edit recorder: Recorder) {
  accounts = ["ann", "bob", "cy"]
  for teller in ["teller 1", "teller 2", "teller 3"] {
    for payer in accounts {
      for payee in accounts.filter(account => account != payer) {
        recorder.acquire(teller, payer, site: "bank.c:11")
        recorder.acquire(teller, payee, site: "bank.c:12")
        recorder.release(teller, payee)
        recorder.release(teller, payer)
      }
    }
  }
}

fn main() -> u8 {
  var recorder = Recorder.new()
  record_test_runs(edit recorder)
  verdict = recorder.analyze(max_length: 3, known_bugs)
  Console.print("{verdict}")
  match verdict {
    :order(_) | :all_dismissed(_) | :nothing_new(_) => 0
    :suspects(_) | :inconclusive(_) => 1
  }
}
```
```text
Nothing new: 5 known suspects.
```
A suspect is *known* if a single known bug has every site that it shows, held or wanted, a queued
writer's too. Any other is *new*, and `:suspects` lists and counts only those. Sites must match
exactly, and tasks, locks and modes make no difference. So give each bug its own list: one list of
them all would also hide a deadlock between two bugs' code.

**Don't pass on `:inconclusive`.** You get it if all the suspects that were found are known, but a
longer one could be new. Its cycle is among the locks that are still in doubt. Search again, up to
`rest.length_needed`. No longer search is needed among locks whose cycles are all at one known bug's
sites, once a suspect of that bug has been found. So an unordered transfer among 100 accounts can pass
at a length of 3. It still does beside nestings that are dismissed beside everything that they could wait
for, and beside other cycles that would pass alone and meet it at just one lock.

## Starts and joins
All that a task did before it started another comes before all that the other does. All that a joined
task did comes before all that the joiner does afterward. These orderings chain through any number of
tasks. Here `main` can nest locks in any order while it sets up and tears down. In these
sketches, `set_up`, `work` and `tear_down` stand for your own code, which records its locks.
```stet
set_up(edit recorder, "main")
recorder.start("main", "worker")  // Log this just before the worker is started,
work(edit recorder, "worker")
recorder.join("main", "worker")   // and this just after the wait for it returns.
tear_down(edit recorder, "main")
```
For a pool, the task that submits a job starts it, and a task that waits for that very job joins it.
Leave the pool's threads out, since it's luck which jobs share one.
```stet
for job in jobs { recorder.start("main", job) }  // As each is submitted.
for job in jobs { work(edit recorder, job) }     // These can still be suspects together.
for job in jobs { recorder.join("main", job) }   // As each result is awaited.
```
**A recorded join is trusted.** It means that the task would have waited for that very task in every
schedule. A trace can't show that a join was luck, and one that was can hide a deadlock. So record no
join for a wait for whichever job ends first, nor for a poll or a timed wait, even one that got a
result. Record joins for all the jobs once the task has waited for them all:
```stet
for job in ["j1", "j2"] { recorder.start("main", job) }
work(edit recorder, "j1")     // main waits for either, and j1 happens to end first. That's no join.
recorder.start("main", "j3")  // Had j2 ended first, j3 would have run beside j1.
for job in ["j2", "j3"] { work(edit recorder, job) }
for job in ["j1", "j2", "j3"] { recorder.join("main", job) }  // main has now waited for them all.
```
**Prefer starts and joins to `begin` and `finish`** wherever starting and waiting are what keep your
tasks in order. Recorded as above, they hold in every schedule, and can order just a part of a task.
`begin` and `finish` only say what happened in this run, so they also dismiss two tasks that missed each
other by luck. Keep those for whole tasks that something else is sure to keep in turn. If you record
both kinds, either can dismiss a cycle.

A task can only be started before it has appeared in the run, and does nothing after it's joined.

A *request* is a task's asking for a lock while it holds others, or queuing as a writer, with all their
modes and sites. Two are *kept apart* if some run had both, and in every run that did, each making of
one came before or after each making of the other. A run that had just one of them is ignored.

## Locks that prefer writers
By default a reader doesn't wait for a reader, and taking a lock that the task already has, at least
as strongly, is neither a wait nor a nested acquisition. But many read-write locks make new readers
queue behind a waiting writer, as Go's `RWMutex` does. **If any of yours does, or you aren't sure,
use `Recorder.new(prefers_writers: true)`,** or the deadlocks that come of that aren't found:
```text
1 possible deadlock:
  reader holds rw (shared, at get:1) and wants rw (shared, at len:1)
  writer is queued for rw (exclusive, at put:1)
```
- The option holds for all the recorder's locks and runs, so a program with both kinds of lock may
  get extra suspects.
- A queued writer is a participant, listed after the reader that waits behind it. Its `is_queued()` is
  true, `wants` has its lock and site, and `holds` only repeats that.
- It counts toward `max_length`, so two tasks that read two locks in opposite orders need 4.
- A blocking read of a lock that the task holds only shared rules out an order, even with no writer.

## Limits
**A build can pass although the program can deadlock.** Besides the mistakes under
[Recording](#recording), and code that never ran, these are the known ways:
- **A join isn't judged as a wait.** Joining a task while holding a lock that it needs can deadlock,
  and isn't reported.
- **A join is never taken for luck,** so record only those that every schedule would have.
- **`begin` and `finish` dismiss tasks that missed each other by luck.** They do so even if the nestings
  were in separate runs, and the two tasks only took turns in a third that had no locks.
- **A safe repeat can remove a suspect.** Say that `main` makes a request beside `w` in one run, and `w`
  makes the opposite one in another. That's a suspect. If `main` also makes its request in the second
  run, before it starts `w`, it's dismissed, since only the runs that had both count.
- **A repeated read can deadlock with a writer,** and that's only found with `prefers_writers`.
- **An upgrade never waits behind a queued writer,** even with `prefers_writers`. If one task reads a lock
  and upgrades it, and another writes it, that's dismissed, but a lock that serves its writers in order
  would stick.
- **A known bug at a shared helper's sites hides new ones there,** even between other tasks and locks.

**A build can fail although the traces show no deadlock:**
- **Requests are judged in pairs.** A cycle of three or more is a suspect if every two of its requests
  could wait together, even if no one moment suits them all. Three tasks that only ever run two at a time
  are an example.
- **Two requests that were never in one run aren't kept apart,** even if a start would have ordered them.
- **Runs that are ordered in different ways don't add up.** If begins and finishes put two tasks in turn
  in one run, and only starts and joins do in another, they're a suspect.
- **`:inconclusive` can be a false alarm.** Nothing proves that a longer suspect exists, or that the
  search it asks for is within reach. A cycle stays in doubt if each of its requests could wait for the
  next, even if two that aren't neighbors are dismissed. Two known bugs that share two or more locks can
  be enough as well.

`:all_dismissed` doesn't say which rule dismissed the cycle that it shows.

## Cost
**Start with a length of 3.** At worst, the search and the number of suspects grow exponentially with
`max_length`, so a search up to `length_needed` may be out of reach. This is the cost for a bank whose 8
tellers make every transfer among 100 accounts:

| Length | Time | Memory |
|-|-|-|
| 2 | under 0.1 seconds | 40 MB |
| 3 | under a second | 200 MB |
| 4 | over a minute | 11 GB |

Most large traces are cheap. All the figures here are rough, and a blank wasn't measured.

| Trace | Time | Memory |
|-|-|-|
| Ten million events on 1,000 locks | 3 seconds | |
| A million short tasks | 4 seconds | 1 GB |
| 2,000 runs of 64 tasks | under a second | 130 MB |
| 100,000 tasks that are started and joined | a second | 250 MB |
| A million tasks that are started and joined | 10 seconds | 2.5 GB |

- A habit that repeats is stored once for each task, with about 32 bytes for each 64 runs. It takes as
  much again whenever it's repeated after another of that task's starts or joins.
- With `prefers_writers`, each blocking exclusive request is stored too, so a nested one takes twice the
  memory.
- Known suspects are still searched for and counted, so known bugs don't make an analysis cheaper.
- Finding the nestings that needn't be searched adds about 1.5 seconds for a million different ones.

These shapes cost much more:

| Shape | Example | Cost |
|-|-|-|
| Many locks are held at once. Memory grows with the square of their number. | One task holds 4,000. | 1 GB |
| Tasks take many locks in opposite orders. | Two of four tasks take 1,024. | a second at a length of 2, and 6 minutes at 4 |
| Tasks have to be dismissed pair by pair. Time grows with the square of their number. | 40,000 are kept apart by different guards, or run a few at a time in a new order each run. It's the same for 20,000 that starts and joins order. | 30 seconds |
| Such tasks are on a cycle that's too long to search, and the verdict hangs on them. | 40,000 run in changing pairs, on a ring of five locks. | 50 seconds |
| Many tasks share too few guards. | 50 make every transfer among 10 accounts, each under any one of three guards. | over a minute at a length of 4 |
| Each run has locks or jobs of its own, and some task is in them all. Time can grow with the square of the runs. | 20,000 runs have 10 new jobs and 20 new locks each. | 2 minutes |
| Joins are tangled. | 100,000 tasks each join two earlier ones at random. | 20 seconds and 2.5 GB |
| A huge list of different bugs share their sites. | 330,000 bugs are among 200 sites. (20,000 among 80 add under a second.) | 35 seconds more |

## How sure it is
Here a *deadlock* is a cycle of blocking nested acquisitions and any queued writers, each waiting for
the next, that none of the rules above dismisses. So nothing here covers a wait for a join, or a cycle
that was dismissed by luck, as it is by a join that another schedule wouldn't have.
[src/deadlocks.stet](src/deadlocks.stet) has the definition, and the claims are
in [nearmiss.stet](nearmiss.stet) and its parts. They hold with `prefers_writers` on or off.

**These are proved of recording,** for every call that returns:
- A task holds just what it has taken in this run and not released.
- In each run, a task counts as running before another just if its `finish` was recorded before the
  other's `begin`.
- Each start and join is recorded, in order, and makes both tasks take part in the run. It changes no
  lock, request, begin or finish, and no other event adds or loses one.
- A blocking call that may wait, made while the task holds any lock, is recorded with its task, mode
  and site, and all that it held. With `prefers_writers`, that includes a repeated read, and every
  exclusive call that may wait is recorded in the same way as a queued writer. Nothing else is, so an
  attempt never counts as waiting, and is never queued.
- Each time that such a call is made, its run and its place among the starts and joins are recorded.
  No later event erases that, though one may get its cycle dismissed.
- An event is refused just if it's a late `begin`, comes after its task has finished or been joined,
  releases a lock that the task doesn't hold, takes one that another task's hold rules out, starts a
  task that has already appeared, or starts or joins its own task. It then changes nothing, and its
  `TraceError` names that task and problem, and any lock or other task.

**These are proved of verdicts:**
- Each suspect is a deadlock within `max_length`, shown with the tasks, locks, modes and sites that
  were recorded, and `is_queued()` picks out just its queued writers. The shortest come first.
- A suspect has a queued writer only with `prefers_writers`, and only between a task that wants that
  lock shared and one that holds it shared.
- With no known bugs, if there's a deadlock within `max_length`, the verdict is `:suspects`. Each one
  that has two tasks, or passes through each of its locks once, is listed, though perhaps with other
  tasks.
- No suspect has two requests that are kept apart. If one run made all of a cycle's requests with none
  before another, starts and joins don't dismiss it, however safely they were made at other times.
- If there's a deadlock of any length, the verdict is neither `:order` nor `:all_dismissed`.
- After `:inconclusive`, the same analysis up to `length_needed` is never `:inconclusive` again. With no
  known bugs, it finds a deadlock if there is one.
- With no known bugs, recording new kinds of request loses no suspect, though it may be shown with other
  tasks. That's only if the same tasks take part in the same runs, and all else is unchanged. Even
  repeating an old request in another run can get its cycle dismissed.
- A suggested order lists each lock once, and agrees with every blocking nested acquisition.
- `analyze` always ends, though it may take very long, and no index or lookup in the package fails.

**These are proved of known bugs:**
- The suspects that are listed are just those of the same analysis with no list, in the same order,
  less each one whose sites are all in a single known bug. If that removes none, the verdict is the
  same.
- If it removes them all, the verdict is `:nothing_new`, with their number, or `:inconclusive`.
- After `:nothing_new`, no suspect of any length is new. After `:inconclusive`, none that's new is
  longer than `length_needed`.

**Some steps are checked on every call.** Stet's `graph` library only tests the components and paths that it finds,
and the code that splits a component where cycles meet at one lock isn't proved either. So `analyze`
checks them, and would panic at a wrong one. The proofs that no deadlock is missed rest on that. So
does the proof that the cycle in `:all_dismissed` or `:inconclusive` was recorded and closes,
which is why an order is suggested whenever there is one.

**These are only tested:**
- No suspect is listed twice, or starts with a queued writer.
- Turning `prefers_writers` on only adds new kinds of request, and so loses no suspect.
- A short search passes among locks whose cycles are all at one known bug's sites.
- Adding a known bug that covers no suspect to a list of others changes nothing.
- A nesting that's dismissed beside everything that it could wait for never turns a pass into
  `:inconclusive`.
- Sets of cycles that meet at one lock pass if each does alone.
- The cycle in `:inconclusive` is among locks that would need that search alone.
- The printed text is right, and the two whole programs above print what's shown.
- Time and memory stay within bounds, on traces of some awkward shapes.

**Where the proofs stop.** They assume the claims of `graph` and Stet's standard library, and that
their unproved code works as documented. Nor can they show that the definition of a deadlock is the
right one. So the package is also compared with a brute-force model on random traces, both small ones
and ones with up to 40 tasks over several runs. Small programs are run under every schedule too, and
any that can get stuck has to yield a suspect from a run that didn't. Both are done with
`prefers_writers` on and off, and with and without starts and joins. Only those runs show that
starts and joins hide no cycle that another schedule could reach, and they include pools that are
recorded as above. Random lists of known bugs are compared with the model too.

The package can still panic if it runs out of memory or stack, if a 64-bit counter overflows, or if
there are over 2^30 locks or nested pairs of them. `stet add` doesn't try the claims, so it warns of
the calls of `panic`, of 5 counters, and of 3 loops that `stet prove deps` shows to end. In your own
program, `claim terminates` can be proved of a function that calls `analyze`, but `must terminate` is
refused for those three loops.
