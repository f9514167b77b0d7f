# Notes

## Open questions
- **Should an analysis give up on harmless nestings if they take long to dismiss?** They must never
  cause `:inconclusive`, and what was fast must stay about as fast. Those clash if tens of thousands of
  tasks can only be dismissed pair by pair, on cycles that are longer than `max_length`. It's taken
  that the verdict matters more, so such an analysis may take a minute and pass, and not fail at once.

## Rules that must always hold
1. If different tasks could enter a cycle together, and it's within my chosen length, I'm told of
   it, once, with the sites where its locks were taken. If my locks prefer writers, that includes a
   cycle through a queued writer, with the writer's site. Only a known suspect may be left out.
2. I'm never shown a suspect in which two participants are the same task, held the same exclusive
   guard, ran one after the other, or made requests that starts and joins keep apart. A queued writer
   is a participant.
3. A nonblocking attempt never counts as waiting, and is never queued.
4. A suggested order has every lock once, and agrees with every blocking nested acquisition.
5. I'm never told that all is well while a longer cycle could still deadlock, nor that there's nothing
   new while a longer suspect could be new.
6. An event that can't have happened is refused, and leaves what I've recorded as it was.
7. Saying that my locks prefer writers never loses a suspect.
8. Starts and joins never hide a cycle whose tasks could have entered it together in another schedule
   of the same run. A request that's made once where it's safe, and again where it isn't, is still
   reported. This has two limits:
   - A recorded join is trusted, and means that the task would have waited for that very task in every
     schedule. So a wait for whichever task ends first, a poll or a timed wait mustn't be recorded as one.
   - Only runs that had both requests count. One that had just one of them is ignored, even if the other
     could have been made beside it.
9. A suspect is never left out unless one known bug has all of its sites.
10. With no known bugs, every answer is what it would be if there were no such thing.

## Other rules
- No order agrees with a cycle, even one that's dismissed or too long to search. If there's no
  suspect either, the verdict is `:all_dismissed` or `:inconclusive`, and shows one such cycle.
- `:inconclusive` says only that the search can't rule out a longer suspect, and not whether it found
  known ones. Its cycle is among locks that still need a search of the length that it asks for. It's
  usually one that isn't known, and is shown with the first task that made each nesting.
- The order of `finish` and `begin` in the trace decides whether tasks ran one after the other, even
  if it's luck, or differs between runs. A task with no `begin` counts as running from the start of
  its run, and one with no `finish` until the end.
- A name means the same task or lock in every run, and a cycle may draw on several runs. Two tasks
  are ordered if they shared a run, and never overlapped in any. So a further run can remove a
  suspect, even if it takes no locks.
- A guard dismisses a cycle even if only one of the two held it exclusively. A lock that both held
  shared isn't a guard.
- Taking a lock that the task already has exclusively is neither a wait nor a nesting. Nor is reading
  again a lock that it holds shared, unless the locks prefer writers.
- Asking to hold a shared lock exclusively is a wait. It rules out any order, and two tasks that
  could both do it are a suspect.
- A task that has upgraded a lock still holds it shared. So a writer can be queued for it, and that
  cycle is a suspect beside the shorter one in which a reader waits for the upgraded hold itself.
- A release undoes the task's latest acquisition of that lock. To record a downgrade, release the
  lock and then record a shared attempt that succeeded.
- A lock that an attempt won is held like any other: it can be a guard, and others can wait for it.
- Cycles with the same locks, modes and sites are one suspect, shown with one choice of tasks.
  Suspects come shortest first, and longer ones than `max_length` may exist beside them.
- A suspect passes through each lock once, apart from two upgrades of one lock.
- A request that's dismissed beside everything that it could wait for, by any mix of rules, never turns a
  pass into `:inconclusive`, or changes the length that's needed. It may still rule out an order.
- Where two sets of cycles meet at just one lock, and nothing else links them, the analysis passes if
  each would pass alone. They're linked if both upgrade that lock, or if a writer in one could be
  queued ahead of a reader in the other.
- The order also lists locks that were never nested, or only tried for.
- A task may finish, and a run may end, with locks still held. They stay held until the next run.
- A task's name can't be used again in the same run after it has finished.

### Starts and joins
- All that a task did before starting another comes before all that the started task does. All that a
  joined task did comes before all that the joiner does afterward. These orderings chain through any
  tasks, even ones that take no locks. Locks, begins and finishes add nothing to a chain.
- A request is made when the task asks for the lock that it wants, whenever it took the ones that it
  holds. That goes for a queued writer too.
- Requests are the same if the task is, and so are all the locks held and wanted, with their modes and
  sites. The order in which the held ones were taken doesn't matter, and a reentry doesn't make a
  request a different one.
- Two requests are kept apart if some run had both, and in every run that had both, each making of one
  came before or after each making of the other. A run with no starts or joins counts too.
- A start isn't a begin, and a join isn't a finish. Both tasks of either take part in that run, so
  with no `begin` they count as running from its start.
- A task that has appeared in this run, even just by being joined, can't be started. A started task
  may still record its `begin`, if it has done nothing else.
- A refused start blames the starter. If the other task has already appeared, the problem,
  `:already_appeared`, names it.
- Any task may join any other, even one that's new or already joined. Locks that the joined task still
  holds stay held.
- Whatever a joined task does later in that run is refused as `:already_joined`, even if it has also
  finished.
- A task can't start or join itself, and once it has finished, it can't start or join another.
- Each run begins with no task started or joined.

### If the locks prefer writers
- It's an option of a new recorder, off by default, and holds for all its locks and runs. The same
  events are refused either way.
- A task that makes a blocking exclusive request may be queued for that lock, whether or not it holds
  any other. An upgrade counts. A task that already has the lock exclusively is never queued.
- A blocking shared request can wait behind a queued writer, which waits for a task that holds the
  lock shared, perhaps that same reader. Exclusive requests wait only for holders.
- A queued writer counts toward the cycle's length. Its guards are the locks that it held when it
  asked.
- A queued writer appears only between a task that wants the lock shared and one that holds it
  shared, and that counts as passing through the lock once. Writers queued at different sites make
  different suspects.
- A blocking read of a lock that the task holds only shared is a blocking nested acquisition, so it
  rules out an order even if no writer was seen. The hold that's shown is the task's first.
- A queued writer is listed right after the reader that waits behind it, so never first.

### Known bugs
- An analysis may be given a list of known bugs, each a list of sites. It holds for that one analysis.
- A suspect is known if a single known bug has every site that it shows, held or wanted, a queued
  writer's too. Any other is new. Sites must match exactly. Their order, repeats and extra sites make no
  difference, nor do tasks, locks, modes, or the sites of other locks that were held.
- If there are new suspects within `max_length`, the verdict lists and counts only those.
- If there are only known ones, and no longer suspect could be new, the verdict is `:nothing_new`, with
  the number of known suspects within `max_length`. If a longer one could be new, it's `:inconclusive`,
  since a build passes on `:nothing_new`.
- Longer suspects needn't be searched for among locks that lie on cycles together, if one known bug has
  the sites of all the nestings and queued writers that could still be in a longer one there.
- A known bug that's empty, or that covers no suspect within `max_length`, changes nothing.
