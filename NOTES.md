# Notes

## Open questions
- **What if there's no suspect, and no order either?** SPEC.md promises one or the other, but no
  order agrees with a cycle, even one that's dismissed or too long to search. The answer then says
  which of those it may be, and shows one such cycle.
- **Does "finished before another began" include luck?** It's taken as written: the order of the
  events in the trace decides. A task with no `begin` counts as running from the start of its run,
  and one with no `finish` until the end, so a user who trusts only joins records only those.
- **How do several runs combine?** A name means the same task or lock in every run, and a cycle may
  draw on several runs. Two tasks are ordered if they shared a run, and never overlapped in any.
- **Is a lock a guard if only one of the two held it exclusively?** Yes, since they still can't both
  hold it. A lock that both held shared isn't.
- **Can a reader wait for a reader?** No. On a lock that lets a queued writer hold up new readers it
  could, by way of a third task. Such a cycle isn't a suspect, but it does rule out a lock order.

## Rules that must always hold
1. If different tasks could enter a cycle together, and it's within my chosen length, I'm told of
   it, once, with the sites where its locks were taken.
2. I'm never shown a suspect in which two participants are the same task, held the same exclusive
   guard, or ran one after the other.
3. A nonblocking attempt never counts as waiting.
4. A suggested order has every lock once, and agrees with every blocking nested acquisition.
5. I'm never told that all is well while a longer cycle could still deadlock.
6. An event that can't have happened is refused, and leaves what I've recorded as it was.
