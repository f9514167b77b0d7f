// Suspects that are set aside because the user already knows their sites.

import nearmiss { Recorder, Verdict }
import ./scripts { outline, recorded }

const k: List<Text> = ["x:1", "x:2", "y:1", "y:2"]

// The task nests two locks, at the site's lines 1 and 2.
fn does(task: Str, locks: Str, site: Str) -> Text {
  "{task}: ( +{locks[..1]}@{site}:1 +{locks[1..]}@{site}:2 )"
}

fn trace(lines: [Text]) -> Recorder { recorded(lines.map(line => line[..])) }

fn old_bug() -> List<Text> { [does("p", "ab", "x"), does("q", "ba", "y")] }

fn outlines(verdict: Verdict) -> List<Text> {
  :suspects(cycles) = verdict else panic("there are new suspects")
  cycles.map(cycle => outline(cycle))
}

test "a suspect is known if one bug has its sites, in any order and among any others" {
  known_bugs: List<List<Text>> = each([k], [k.reversed()], [k, k], [k + k], [k + ["z:9"]])
  expect "{trace(old_bug()).analyze(max_length: 4, known_bugs)}" == "Nothing new: 1 known suspect."
}

test "the site of another lock that was held needn't be known" {
  recorder = trace(["p: +c@c:1"] + old_bug() + ["p: -c"])
  expect recorder.analyze(max_length: 4, known_bugs: [k]) == :nothing_new(1)
}

test "the list holds for one analysis" {
  recorder = trace(old_bug())
  expect recorder.analyze(max_length: 4, known_bugs: [k]) == :nothing_new(1)
  expect outlines(recorder.analyze(max_length: 4)) == ["p a>b, q b>a"]
}

test "a suspect is new unless a single bug has exactly each of its sites" {
  known_bugs: List<List<Text>> = each(
    [["x:1", "x:2", "y:1"]],
    [["x:2", "y:1", "y:2"]],
    [["x:1", "x:2"], ["y:1", "y:2"]],
    [["x", "y"]],
    [["X:1", "x:2", "y:1", "y:2"]],
    [[]],
  )

  recorder = trace(old_bug())
  verdict = recorder.analyze(max_length: 4, known_bugs)
  expect outlines(verdict) == ["p a>b, q b>a"] and verdict == recorder.analyze(max_length: 4)
}

test "only the new suspects are listed and counted" {
  recorder = trace(old_bug() + [does("r", "ba", "z")])
  expect "{recorder.analyze(max_length: 4, known_bugs: [k])}" == """
    1 possible deadlock:
      p holds a (exclusive, at x:1) and wants b (exclusive, at x:2)
      r holds b (exclusive, at z:1) and wants a (exclusive, at z:2)
    """

  both = recorder.analyze(max_length: 4, known_bugs: [k, ["x:1", "x:2", "z:1", "z:2"]])
  expect "{both}" == "Nothing new: 2 known suspects."
}

// Each of three tasks makes all six transfers among three accounts.
fn bank() -> List<Text> {
  var lines = List<Text>()
  for task in ["p", "q", "r"] {
    for locks in ["ab", "ac", "ba", "bc", "ca", "cb"] { lines.push(does(task, locks, "bank")) }
  }

  lines
}

test "one bug covers all its suspects, but none that it makes with other code" {
  known_bugs: List<List<Text>> = [["bank:1", "bank:2"]]
  expect "{trace(bank()).analyze(max_length: 4, known_bugs)}" == "Nothing new: 5 known suspects."

  audited = trace(bank() + [does("audit", "ab", "audit")]).analyze(max_length: 4, known_bugs)
  :suspects(cycles) = audited else panic("the audit is new")
  expect cycles.map(cycle => cycle.participants.size) == [2, 3]
  expect cycles.all(cycle => cycle.participants.any(one => one.task == "audit"))
}

test "a queued writer's site has to be known too" {
  recorder = recorded(
    ["reader: ( +rw/s@get:1 +rw/s@get:2 )", "w: ( +rw@put:1 )", "v: ( +rw@clear:1 )"],
    prefers_writers: true,
  )

  expect "{recorder.analyze(max_length: 4, known_bugs: [["get:1", "get:2", "put:1"]])}" == """
    1 possible deadlock:
      reader holds rw (shared, at get:1) and wants rw (shared, at get:2)
      v is queued for rw (exclusive, at clear:1)
    """
}

test "with no suspect, the list changes nothing" {
  guarded = trace(["p: ( +g +a@x:1 +b@x:2 )", "q: ( +g +b@y:1 +a@y:2 )"])
  expect guarded.analyze(max_length: 4, known_bugs: [k]) is :all_dismissed(_)
  expect guarded.analyze(max_length: 4, known_bugs: [k]) == guarded.analyze(max_length: 4)
  expect trace([does("p", "ab", "x")]).analyze(max_length: 4, known_bugs: [k]) == :order(["a", "b"])
}

// Three tasks that could only deadlock all together.
fn ring(site: Str) -> List<Text> {
  [does("t", "cd", site), does("u", "de", site), does("v", "ec", site)]
}

test "a known suspect doesn't pass a search that's too short to find a new one" {
  recorder = trace(old_bug() + ring("new"))
  expect recorder.analyze(max_length: 2, known_bugs: [k]) is :inconclusive(rest)
    and rest.length_needed == 3
  expect outlines(recorder.analyze(max_length: 3, known_bugs: [k])) == ["t c>d, u d>e, v e>c"]
}

test "a search that's too short shows a cycle that needs the longer one, and not the known bug" {
  longer: List<Text> = [does("r0", "cd", "r0"), does("r1", "de", "r1"), does("r2", "ec", "r2")]
  verdict = if each(true, false) {
    trace(old_bug() + longer).analyze(max_length: 2, known_bugs: [k])
  } else {
    trace([does("p", "ab", "x"), does("p", "ba", "y")] + longer).analyze(max_length: 2)
  }

  expect "{verdict}" == """
    This search can't rule out a longer suspect, of up to 3 tasks.
    This cycle rules out a lock order:
      r0 holds c (exclusive, at r0:1) and wants d (exclusive, at r0:2)
      r1 holds d (exclusive, at r1:1) and wants e (exclusive, at r1:2)
      r2 holds e (exclusive, at r2:1) and wants c (exclusive, at r2:2)
    """
}

// Five accounts form a ring, and each neighboring pair has a transfer each way, by its own task.
fn large_bank() -> List<Text> {
  ["hi", "ij", "jk", "kl", "lh"].flat_map(pair => [
    does("to {pair}", pair, "bank"),
    does("from {pair}", pair[1..] + pair[..1], "bank"),
  ])
}

test "a short search passes if any longer suspect would be known too" {
  known_bugs: List<List<Text>> = [k, ["bank:1", "bank:2"]]
  recorder = trace(large_bank() + old_bug() + ring("bank"))
  expect recorder.analyze(max_length: 2, known_bugs) == :nothing_new(6)
  expect recorder.analyze(max_length: 5, known_bugs) == :nothing_new(9)
}

test "the length that's needed leaves out the locks whose suspects would all be known" {
  recorder = trace(large_bank() + ring("new"))
  expect recorder.analyze(max_length: 2, known_bugs: [["bank:1", "bank:2"]]) is :inconclusive(rest)
    and rest.length_needed == 3
}

test "a longer suspect among a known bug's own locks can be new" {
  recorder = trace(large_bank() + [does("audit", "hj", "audit")])
  known_bugs: List<List<Text>> = [["bank:1", "bank:2"], ["audit:1", "audit:2"]]
  expect recorder.analyze(max_length: 2, known_bugs) is :inconclusive(rest)
    and rest.example.participants.any(one => one.task == "audit")
  expect outlines(recorder.analyze(max_length: 3, known_bugs))
    == ["from hi i>h, audit h>j, from ij j>i"]
}

test "so can one that joins two known bugs" {
  recorder = trace(old_bug() + [does("r", "bc", "z"), does("s", "cb", "z"), does("t", "ca", "x")])
  known_bugs: List<List<Text>> = [k, ["z:1", "z:2"]]
  expect recorder.analyze(max_length: 2, known_bugs) is :inconclusive(rest)
    and outline(rest.example) == "p a>b, r b>c, t c>a"
  expect outlines(recorder.analyze(max_length: 3, known_bugs)) == ["p a>b, r b>c, t c>a"]
}

test "other code that's dismissed in bulk doesn't keep a short search from passing" {
  set_up = [does("main", "hj", "init") + " finish"]
  begins = large_bank().map(line => "{line.cut(':').0}: begin")
  expect trace(set_up + begins + large_bank())
      .analyze(max_length: 2, known_bugs: [["bank:1", "bank:2"]])
    == :nothing_new(5)
}

test "a bug that covers no suspect within the length doesn't settle a short search" {
  longer: List<Text> = ["ring:1", "ring:2"]
  alone = trace(ring("ring"))
  expect alone.analyze(max_length: 2, known_bugs: [longer]) == alone.analyze(max_length: 2)

  both = trace(old_bug() + ring("ring"))
  expect both.analyze(max_length: 2, known_bugs: [k, longer])
    == both.analyze(max_length: 2, known_bugs: [k])
  expect both.analyze(max_length: 3, known_bugs: [k, longer]) == :nothing_new(2)
}
