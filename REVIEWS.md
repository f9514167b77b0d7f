# Reviews

Bugs 1 to 5 have been fixed since. Bugs 6 and 7 are open, and README.md lists them under Cost.

## 2027-01-07, at 0c34d08

**Tried,** through callers that aren't committed:
- 45,000 random traces against a new brute-force model, written from NOTES.md. They had several runs,
  attempts, upgrades, queued writers, begins, starts, joins and known bugs. No suspect was missed,
  invented or listed twice, no count or order was wrong, and nothing passed that should have failed.
- `stet add` in a new project, and a build like the README's. Both work. The add took 6 minutes on a
  busy machine.
- A chain and a ring of 500,000 locks, 300,000 runs, 100,000 locks around one hub, and the largest
  `max_length`. Each took under 2 seconds.
- Pairs of rules that each dismiss a task, and one change at a time to a large trace. These found the
  bugs below. None of them hides a deadlock.

Below, "nests `a`, `b`" means that the task takes `a` and then `b`, exclusively, and releases both.

### Bug 1: the build fails although the known bug is all that's wrong
**Input.** The known bug is `bank:2`, `bank:3`, and the length is 3.
1. `main` nests `a0`, `a1` at `init:1` and `init:2`. It then starts 8 tellers and `audit`.
2. Each teller makes every transfer among 100 accounts. It takes `bank` shared at `bank:1`, nests the
   two accounts at `bank:2` and `bank:3`, and releases `bank`.
3. `audit` takes `bank` exclusively at `audit:1`, and nests `a0`, `a1` at `audit:2` and `audit:3`.

**Right answer.** `Nothing new: 328,350 known suspects.` `main` nests before any other task starts, and
`bank` guards `audit` from every teller, so neither is in a suspect of any length. The ticket promises
this verdict "when the known bugs are all that's wrong". NOTES.md promises it if "no longer suspect
could be new", and says that no longer search is needed if one bug has the sites of all the nestings
"that could still deadlock there".

**What it did.** `No suspect was found, but there may be a longer one, of up to 9 tasks`, on which the
README's build fails. Leave out either `main`'s nesting or `audit`'s, and the answer is right.

The longer search is no way out. With just 4,000 random transfers, length 5 took 8.5 s and 1.5 GB and
was still `:inconclusive`, and I stopped length 9 after 40 s.

It also happens with 3 tellers and 3 accounts at length 2, where the answer should be `Nothing new: 3
known suspects.` And it happens with no `main` or `audit` nesting, if two loaders are started together,
each nests `a0`, `a1` at `load:1` and `load:2`, and both are joined before the tellers start.

### Bug 2: at length 4, time grows with the cube of the trace
**Input A.** Each of 3 tellers makes all 90 transfers among 10 accounts, 40 times over. For each one,
it takes a lock of that order's own (`order1`, `order2` and so on) at `order:1`, nests the two accounts
at `bank:1` and `bank:2`, and releases the order. Then `audit` nests `a0`, `a1` once, at `audit:1` and
`audit:2`. That's 4 tasks and 65,000 events, with no begins, starts or known bugs.

**Right answer.** 350 suspects, within seconds. README.md recommends a length of 3 or 4, and the order
locks are on no cycle and guard nothing. Without them, the same 350 take 4 ms. Without `audit`, or with
a fourth teller, the analysis takes under 30 ms.

**What it did.** It gave the 350 after **426 s**. 1,350 transfers take 0.8 s, 2,700 take 6 s, and 5,400
take 68 s. Length 3 takes 9 ms.

**Input B.** There are four kinds of job, and kind k nests `l(k)`, `l(k+1 mod 4)`, at two sites of its
own. In one run, `main` runs 8 waves, and wave w leaves out kind w mod 4. In each, it starts 800 new
jobs of each of the other three kinds, in rotation, lets them work, and joins them all.

**Right answer.** `:all_dismissed`, since no wave has all four kinds. README.md says that time grows at
worst with the square of the tasks, and that 20,000 which starts and joins order take about 30 s.

**What it did.** It gave that verdict after **234 s**, for 19,200 tasks. 4,800 take 4 s, and 9,600 take
33 s. Begins and finishes in place of the starts and joins grow in the same way.

### Bug 3: one harmless nesting in set-up turns 0.14 s into 5 minutes
**Input.** `main` nests `a1`, `a0`, and then starts 4 workers and `rebalance`. For each pair of 300
accounts, a random worker nests them in ascending order while it holds `bank` shared, and `rebalance`
nests them in descending order while it holds `bank` exclusively. The length is 4, with no known bugs.

**Right answer.** No suspect, within seconds. README.md says that `main` "can nest locks in any order
while it sets up". Without that one nesting, the verdict is `:all_dismissed`, in 0.14 s.

**What it did.** It took **313 s**, and returned `:inconclusive`, asking for a length of 5. So a build
that passed now fails.

### Gaps for the owner to decide
README.md or NOTES.md names each of these. I ran each, and the README's build passes on it, although
the program that was traced can deadlock.
- **Joining while holding a lock.** `main` starts `w`, and holds `a` as it joins it. `w` took `a`, and
  happened to get there first. The verdict is `:order`.
- **Luck, with `begin` and `finish`.** `p` nests `a`, `b` and finishes, and `q` then begins and nests
  `b`, `a`. The verdict is `:all_dismissed`. It's the same if those nestings were in separate runs, and
  the two tasks only took turns in a third run that had no locks.
- **A safe repeat removes a suspect.** In run 1, `main` starts `w`, and then nests `a`, `b`. In run 2,
  it starts `w`, which nests `b`, `a`. That's a suspect. If `main` also makes its nesting in run 2,
  before the start, the verdict is `:all_dismissed`. Rule 8 of NOTES.md reads as if it were still
  reported.
- **An upgrade behind a queued writer.** With `prefers_writers`, `u` reads `rw` and upgrades it, and `w`
  writes it. The verdict is `:all_dismissed`, but a lock that serves writers in order would stick.
- **A downgrade that's logged as it's written:** take `g` exclusively, take it shared, and release the
  write hold. `g` is then taken to be still exclusive, and dismisses a cycle with a task that reads `g`.
  Only NOTES.md says how to record a downgrade, and README.md doesn't.
- **A repeated read, with the default options.** With a writer of that lock, the verdict is `:order`.
- **A known bug at a shared helper's sites** also hides a new deadlock between other tasks and locks
  that go through that helper. The ticket asks for this.

One more fails the build, and is NOTES.md's open question: `:inconclusive` prints "No suspect was
found" when it has found thousands of known ones, as in bug 1.

## 2027-01-07, a second review, at 5a5bd0e

**Tried,** through a caller that isn't committed, and looking where the first review didn't:
- 3,000 random histories of up to 130 runs and 40 tasks, each changed in ways that shouldn't matter:
  shuffling the runs, recording them twice, mixing in refused events, analyzing midway, and adding known
  bugs that cover nothing. None changed the suspects. `prefers_writers` lost none, no suspect was listed
  twice, and none began with a queued writer. Odd names print and match as they should.
- A million random transfers among 100,000 accounts, transactions of up to 40 rows, a million pairs
  that are only read, and a ring of 5,000 tasks searched in full. Each took under 10 seconds.
- README.md's advice on pools and on lists of known bugs, followed to the letter, and traces with many
  runs or many locks held at once. These found the bugs below. The first hides a deadlock.

"Nests" is as above, and the bugs are numbered on from there. Up to four trials ran at once, on 4 cores.

### Bug 4: a pool that waits for whichever job ends first hides a deadlock
**Input.** `main` keeps two jobs going, and submits the next when either is done. As README.md says for
a pool, it starts each job as it submits it, and joins each as it gets its result.
1. `main` starts `j1` and `j2`, and `j1` nests `a`, `b`.
2. `j1` happens to end first, so `main` joins it and starts `j3`.
3. `j3` nests `b`, `a`, and `main` joins `j2` and `j3`.

**Right answer.** The suspect of `j1` and `j3`. Had `j2` ended first, they'd have run together, and the
trace of that schedule does give the suspect. README.md says that starts and joins "hold in every
schedule", and rule 8 of NOTES.md says that they never hide such a cycle.

**What it did.** `:all_dismissed`, on which the README's build passes. The trace can't show that this
join was luck, but nothing tells a user to leave such a join out. Without it, the suspect is found.

### Bug 5: two known bugs that share one lock fail the build
**Input.** Each of 8 tellers makes every transfer among 100 accounts, at `bank:1` and `bank:2`. `save`
nests `a0`, `disk` at `save:1` and `save:2`, and `load` nests `disk`, `a0` at `load:1` and `load:2`. As
README.md advises, each bug has its own list: the two `bank` sites, and the other four. The length is 3.

**Right answer.** `Nothing new: 328,351 known suspects.` The bugs share only `a0`, and a suspect passes
through a lock once, so none of any length draws on both. The ticket and NOTES.md promise this verdict.

**What it did.** `No suspect was found, but there may be a longer one, of up to 10 tasks`. Even with
just 10 accounts, I stopped that longer search after 100 s. One list of all six sites passes, but
README.md warns against that.

It ends as bug 1 does, but here there's no harmless code, and no guard, start or join. The bank and its
one known bug are also `:inconclusive` if just one of these is added:
- A new task reads `a0` and upgrades it, at sites of its own.
- One teller nests `a0`, `disk` and later `disk`, `a0`, and no other task takes `disk`.

### Bug 6: a trace of 4,100 events takes 6 minutes
**Input.** A table has 1,024 stripe locks, `s0` to `s1023`. `up` takes them all in ascending order, at
one site, and releases them. `down` does so in descending order, at another. `w0` nests `s0`, `s1`, and
`w1` nests `s2`, `s3`. The length is 4.

**Right answer.** 1,025 suspects, all of two tasks, within seconds. Length 2 finds them in 1.3 s, and
without `w0` and `w1`, length 4 takes 2 s. Of many locks held at once, README.md warns only of memory.

**What it did.** It gave the 1,025 after **372 s**. 256 stripes take 1.9 s, and 512 take 29 s, or 16 s
at length 3.

### Bug 7: if jobs have names of their own, time grows with the square of the runs
**Input.** There are 20,000 runs, and in each, `main` does this 10 times: it nests two new locks, starts
a job, which nests them in the other order, and joins it. No lock's or job's name is used again, as when
jobs are named by their ids. That's 2 million events, and the length is 2.

**Right answer.** `:all_dismissed`, in a second or two. It takes 0.6 s if each run's jobs have the same
10 names, and 1.1 s if `main` has a new name in each run. README.md says to name a pool's tasks by job,
and gives a second for 100,000 that are started and joined. Here no job shares a lock with another.

**What it did.** It gave that verdict after **124 s**. 5,000 runs take 8 s, and 10,000 take 34 s.

### More gaps for the owner to decide
README.md or NOTES.md names or implies each of these, and I ran each.

The README's build passes on these two, although the program can deadlock:
- **An upgraded lock that one unlock frees,** logged as one release. The task is taken to hold it shared
  still, and that becomes a guard. `w` nests `g`, `b`, `a`. Then `u` reads `g`, upgrades it, releases it
  once, and nests `a`, `b`. The verdict is `:all_dismissed`, and with two releases it's a suspect.
- **Tasks that are named for their role.** If `handler` nests `a`, `b` and later `b`, `a`, the verdict is
  `:all_dismissed`, though two handlers could deadlock. The printed text doesn't say why it's dismissed.

It fails on these, although the traces show no deadlock:
- **Runs that are ordered in different ways.** `p` nests `a`, `b`, and `q` nests `b`, `a`. Begins and
  finishes put them in turn in run 1, and starts and joins do in run 2. The second run makes it a suspect.
- **Requests that no run had both of.** In run 1, `main` nests `a`, `b` before it starts `w`. In run 2,
  only `w` nests, as `b`, `a`. That's a suspect.
- **Three tasks that only ever run two at a time** are a suspect, since requests are judged in pairs.
- **Readers alone.** 8 tasks read 5 locks in every order, and nothing writes. Length 4 is `:inconclusive`.
- **Two phases.** 4 workers nest each pair of 300 locks in ascending order and are joined, and 4 others
  then do so in descending order. Length 4 takes 283 s, is `:inconclusive`, and asks for 8.

And two that could cost a user time:
- **`:inconclusive` can point at the wrong code.** One task nests `x` and `y` both ways, and five others
  form a ring on other locks. Length 4 shows only the harmless `x` and `y`, and nothing of the ring.
- **The README's bank, with its known bug, takes 70 s and 11 GB at length 4,** which README.md suggests
  and the ticket's cases use. Length 3 passes in 0.7 s, and length 2 in 0.04 s.
