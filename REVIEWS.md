# Reviews

## 2027-01-07, at 0c34d08

**Tried,** through callers that aren't committed:
- 45,000 random traces against a new brute-force model, written from NOTES.md. They had several runs,
  attempts, upgrades, queued writers, begins, starts, joins and known bugs. No suspect was missed,
  invented or listed twice, no count or order was wrong, and nothing passed that should have failed.
- `stet add` in a new project, and a build like the README's. Both work. The add took 6 minutes on a
  busy machine.
- A chain and a ring of 500,000 locks, 300,000 runs, 100,000 locks around one hub, and the largest
  `max_length`. Each took under 2 seconds.
- Pairs of rules that each dismiss a task, and one change at a time to a large trace. These found the
  bugs below. None of them hides a deadlock.

Below, "nests `a`, `b`" means that the task takes `a` and then `b`, exclusively, and releases both.

### Bug 1: the build fails although the known bug is all that's wrong
**Input.** The known bug is `bank:2`, `bank:3`, and the length is 3.
1. `main` nests `a0`, `a1` at `init:1` and `init:2`. It then starts 8 tellers and `audit`.
2. Each teller makes every transfer among 100 accounts. It takes `bank` shared at `bank:1`, nests the
   two accounts at `bank:2` and `bank:3`, and releases `bank`.
3. `audit` takes `bank` exclusively at `audit:1`, and nests `a0`, `a1` at `audit:2` and `audit:3`.

**Right answer.** `Nothing new: 328,350 known suspects.` `main` nests before any other task starts, and
`bank` guards `audit` from every teller, so neither is in a suspect of any length. The ticket promises
this verdict "when the known bugs are all that's wrong". NOTES.md promises it if "no longer suspect
could be new", and says that no longer search is needed if one bug has the sites of all the nestings
"that could still deadlock there".

**What it did.** `No suspect was found, but there may be a longer one, of up to 9 tasks`, on which the
README's build fails. Leave out either `main`'s nesting or `audit`'s, and the answer is right.

The longer search is no way out. With just 4,000 random transfers, length 5 took 8.5 s and 1.5 GB and
was still `:inconclusive`, and I stopped length 9 after 40 s.

It also happens with 3 tellers and 3 accounts at length 2, where the answer should be `Nothing new: 3
known suspects.` And it happens with no `main` or `audit` nesting, if two loaders are started together,
each nests `a0`, `a1` at `load:1` and `load:2`, and both are joined before the tellers start.

### Bug 2: at length 4, time grows with the cube of the trace
**Input A.** Each of 3 tellers makes all 90 transfers among 10 accounts, 40 times over. For each one,
it takes a lock of that order's own (`order1`, `order2` and so on) at `order:1`, nests the two accounts
at `bank:1` and `bank:2`, and releases the order. Then `audit` nests `a0`, `a1` once, at `audit:1` and
`audit:2`. That's 4 tasks and 65,000 events, with no begins, starts or known bugs.

**Right answer.** 350 suspects, within seconds. README.md recommends a length of 3 or 4, and the order
locks are on no cycle and guard nothing. Without them, the same 350 take 4 ms. Without `audit`, or with
a fourth teller, the analysis takes under 30 ms.

**What it did.** It gave the 350 after **426 s**. 1,350 transfers take 0.8 s, 2,700 take 6 s, and 5,400
take 68 s. Length 3 takes 9 ms.

**Input B.** There are four kinds of job, and kind k nests `l(k)`, `l(k+1 mod 4)`, at two sites of its
own. In one run, `main` runs 8 waves, and wave w leaves out kind w mod 4. In each, it starts 800 new
jobs of each of the other three kinds, in rotation, lets them work, and joins them all.

**Right answer.** `:all_dismissed`, since no wave has all four kinds. README.md says that time grows at
worst with the square of the tasks, and that 20,000 which starts and joins order take about 30 s.

**What it did.** It gave that verdict after **234 s**, for 19,200 tasks. 4,800 take 4 s, and 9,600 take
33 s. Begins and finishes in place of the starts and joins grow in the same way.

### Bug 3: one harmless nesting in set-up turns 0.14 s into 5 minutes
**Input.** `main` nests `a1`, `a0`, and then starts 4 workers and `rebalance`. For each pair of 300
accounts, a random worker nests them in ascending order while it holds `bank` shared, and `rebalance`
nests them in descending order while it holds `bank` exclusively. The length is 4, with no known bugs.

**Right answer.** No suspect, within seconds. README.md says that `main` "can nest locks in any order
while it sets up". Without that one nesting, the verdict is `:all_dismissed`, in 0.14 s.

**What it did.** It took **313 s**, and returned `:inconclusive`, asking for a length of 5. So a build
that passed now fails.

### Gaps for the owner to decide
README.md or NOTES.md names each of these. I ran each, and the README's build passes on it, although
the program that was traced can deadlock.
- **Joining while holding a lock.** `main` starts `w`, and holds `a` as it joins it. `w` took `a`, and
  happened to get there first. The verdict is `:order`.
- **Luck, with `begin` and `finish`.** `p` nests `a`, `b` and finishes, and `q` then begins and nests
  `b`, `a`. The verdict is `:all_dismissed`. It's the same if those nestings were in separate runs, and
  the two tasks only took turns in a third run that had no locks.
- **A safe repeat removes a suspect.** In run 1, `main` starts `w`, and then nests `a`, `b`. In run 2,
  it starts `w`, which nests `b`, `a`. That's a suspect. If `main` also makes its nesting in run 2,
  before the start, the verdict is `:all_dismissed`. Rule 8 of NOTES.md reads as if it were still
  reported.
- **An upgrade behind a queued writer.** With `prefers_writers`, `u` reads `rw` and upgrades it, and `w`
  writes it. The verdict is `:all_dismissed`, but a lock that serves writers in order would stick.
- **A downgrade that's logged as it's written:** take `g` exclusively, take it shared, and release the
  write hold. `g` is then taken to be still exclusive, and dismisses a cycle with a task that reads `g`.
  Only NOTES.md says how to record a downgrade, and README.md doesn't.
- **A repeated read, with the default options.** With a writer of that lock, the verdict is `:order`.
- **A known bug at a shared helper's sites** also hides a new deadlock between other tasks and locks
  that go through that helper. The ticket asks for this.

One more fails the build, and is NOTES.md's open question: `:inconclusive` prints "No suspect was
found" when it has found thousands of known ones, as in bug 1.
