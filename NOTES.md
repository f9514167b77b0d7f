# Notes

## Rules that must always hold
1. If different tasks could enter a cycle together, and it's within my chosen length, I'm told of
   it, once, with the sites where its locks were taken. If my locks prefer writers, that includes a
   cycle through a queued writer, with the writer's site. It's only left out if one known bug has all
   of its sites.
2. I'm never shown a suspect in which two participants are the same task, held the same exclusive
   guard, ran one after the other, or made requests that starts and joins keep apart. A queued writer
   is a participant.
3. A nonblocking attempt never counts as waiting, and is never queued.
4. A suggested order has every lock once, even one that was never nested or only tried for, and agrees
   with every blocking nested acquisition.
5. I'm never told that all is well while a longer cycle could still deadlock, nor that there's nothing
   new while a longer suspect could be new.
6. An event that can't have happened is refused, and leaves what I've recorded as it was.
7. Saying that my locks prefer writers never loses a suspect.
8. Starts and joins never hide a cycle whose tasks could have entered it together in another schedule
   of the same run. A request that's made once where it's safe, and again where it isn't, is still
   reported. This has two limits, which README.md explains: a recorded join is trusted, and only the
   runs that had both requests count.

## Other rules
These are the ones that neither SPEC.md nor README.md gives.

### Locks
- Taking a lock that the task already has exclusively is neither a wait nor a nesting, even if the
  locks prefer writers, and the task is never queued for it.
- Asking to hold a shared lock exclusively is a wait. It rules out any order, and two tasks that
  could both do it are a suspect.
- A lock that an attempt won is held like any other: it can be a guard, and others can wait for it.
- A task may finish or be joined, and a run may end, with locks still held. They stay held until the
  next run.

### Tasks and runs
- A task with no `begin` counts as running from the start of its run, and one with no `finish` until
  the end. A start isn't a begin, and a join isn't a finish, but both tasks of either take part in that
  run.
- A lock's name, like a task's, means the same in every run, and a cycle may draw on several runs.
- Two tasks ran one after the other if they shared a run, and never overlapped in any, even if their
  order differs between runs.
- Each run begins with no task started, joined or finished.
- A task that has appeared in this run, even just by being joined, can't be started. A started task
  may still record its `begin`, if it has done nothing else.
- Any task may join any other, even one that's new or already joined.
- A refused start blames the starter. Whatever a joined task does later in that run is refused as
  `:already_joined`, even if it has also finished.

### Starts and joins
- Orderings chain even through tasks that take no locks. Locks, begins and finishes add nothing to a
  chain.
- A request is made when the task asks for the lock that it wants, whenever it took the ones that it
  holds. That goes for a queued writer too.
- The order in which the held locks were taken doesn't make a request a different one, and nor does a
  reentry.
- A run with no starts or joins counts against two requests' being kept apart, if it had both.

### If the locks prefer writers
- A task that makes a blocking exclusive request may be queued for that lock, whether or not it holds
  any other. An upgrade counts. Its guards are the locks that it held when it asked.
- A queued writer waits for a task that holds the lock shared, which may be the very reader that waits
  behind it. Exclusive requests wait only for holders, and no event is refused because of a queue.
- A task that has upgraded a lock still holds it shared. So a writer can be queued for it, and that
  cycle is a suspect beside the shorter one in which a reader waits for the upgraded hold itself.
- A repeated read is shown with the task's first hold of that lock.

### Suspects
- Cycles with the same locks, modes and sites are one suspect, shown with one choice of tasks. So
  writers that are queued at different sites make different suspects.
- A suspect passes through each lock once, apart from two upgrades of one lock. A reader and the queued
  writer that it waits behind count as one pass.
- Longer suspects than `max_length` may exist beside those that are listed.

### Known bugs
- A list of known bugs holds for the one analysis that it's given to.
- The order of a bug's sites, repeats and extra sites make no difference, nor do the sites of other
  locks that a suspect's tasks held.
- A known bug that's empty, or that covers no suspect within `max_length`, changes nothing.

### When a longer search is needed
- `:inconclusive` doesn't say whether the search found known suspects. Its cycle is usually one that
  isn't known, and is shown with the first task that made each nesting.
- A request that's dismissed beside everything that it could wait for, by any mix of rules, never turns a
  pass into `:inconclusive`, or changes the length that's needed. It may still rule out an order. The
  verdict matters more than the time, so an analysis may take a minute to dismiss such requests and
  pass, when it could have failed at once.
- Longer suspects needn't be searched for among locks that lie on cycles together, if one known bug has
  the sites of all the nestings and queued writers that could still be in a longer one there.
- Where two sets of cycles meet at just one lock, and nothing else links them, the analysis passes if
  each would pass alone. They're linked if both upgrade that lock, or if a writer in one could be
  queued ahead of a reader in the other.
