# Notes

## Open questions
- **What if there's no suspect, and no order either?** SPEC.md promises one or the other, but no
  order agrees with a cycle, even one that's dismissed or too long to search. The answer then says
  which of those it may be, and shows one such cycle. So a single harmless upgrade leaves a program
  with no order. The alternative is to suggest one anyway, with a list of its exceptions.
- **Does "finished before another began" include luck?** It's taken as written: the order of the
  events in the trace decides. A task with no `begin` counts as running from the start of its run,
  and one with no `finish` until the end, so a user who trusts only joins records only those. Two
  tasks are dismissed even if they ran in one order in one run and the opposite in the next, which
  suggests luck. The alternative is to ask for the same order in every run.
- **How do several runs combine?** A name means the same task or lock in every run, and a cycle may
  draw on several runs. Two tasks are ordered if they shared a run, and never overlapped in any. So a
  further run can remove a suspect, even if it takes no locks. And if "thread 1" nests two locks one
  way in one run and the other way in the next, that's dismissed as a single task, though a pool may
  have given that name to different jobs. The alternative is to dismiss only within one run.
- **Is a lock a guard if only one of the two held it exclusively?** Yes, since they still can't both
  hold it. A lock that both held shared isn't.
- **Can a reader wait for a reader?** No. On a lock that lets a queued writer hold up new readers it
  could, by way of a third task. Such a cycle isn't a suspect. It does rule out a lock order, unless
  a task in it is taking a lock again: a reader that takes its lock twice can deadlock with a writer,
  and gets an `:order`. The alternative is an option for locks that prefer writers.

## Rules that must always hold
1. If different tasks could enter a cycle together, and it's within my chosen length, I'm told of
   it, once, with the sites where its locks were taken.
2. I'm never shown a suspect in which two participants are the same task, held the same exclusive
   guard, or ran one after the other.
3. A nonblocking attempt never counts as waiting.
4. A suggested order has every lock once, and agrees with every blocking nested acquisition.
5. I'm never told that all is well while a longer cycle could still deadlock.
6. An event that can't have happened is refused, and leaves what I've recorded as it was.

## Other rules
- Taking a lock that the task already holds, at least as strongly, is neither a wait nor a nesting.
- Asking to hold a shared lock exclusively is a wait. It rules out any order, and two tasks that
  could both do it are a suspect.
- A release undoes the task's latest acquisition of that lock. To record a downgrade, release the
  lock and then record a shared attempt that succeeded.
- A lock that an attempt won is held like any other: it can be a guard, and others can wait for it.
- Cycles with the same locks, modes and sites are one suspect, shown with one choice of tasks.
  Suspects come shortest first, and longer ones than `max_length` may exist beside them.
- A suspect passes through each lock once, apart from two upgrades of one lock.
- The order also lists locks that were never nested, or only tried for.
- A task may finish, and a run may end, with locks still held. They stay held until the next run.
- A task's name can't be used again in the same run after it has finished.
