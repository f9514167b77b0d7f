// Suspects that are set aside because the user already knows their sites.

import nearmiss
import ./scripts { outline, recorded, suspects }

const k: List<Text> = ["x:1", "x:2", "y:1", "y:2"]

fn old_bug() -> List<Text> { ["p: [a,b]@x", "q: [b,a]@y"] }

test "a suspect is known if one bug has its sites, in any order and among any others" {
  known_bugs: List<List<Text>> = each([k], [k.reversed()], [k, k], [k + k], [k + ["z:9"]])
  expect "{recorded(old_bug()).analyze(max_length: 4, known_bugs)}"
    == "Nothing new: 1 known suspect."
}

test "the site of another lock that was held needn't be known" {
  recorder = recorded(["p: +c@c:1"] + old_bug() + ["p: -c"])
  expect recorder.analyze(max_length: 4, known_bugs: [k]) == :nothing_new(1)
}

test "the list holds for one analysis" {
  recorder = recorded(old_bug())
  expect recorder.analyze(max_length: 4, known_bugs: [k]) == :nothing_new(1)
  expect suspects(recorder.analyze(max_length: 4)) == ["p a>b@x:2, q b>a@y:2"]
}

test "a suspect is new unless a single bug has exactly each of its sites" {
  known_bugs: List<List<Text>> = each(
    [["x:1", "x:2", "y:1"]],
    [["x:2", "y:1", "y:2"]],
    [["x:1", "x:2"], ["y:1", "y:2"]],
    [["x", "y"]],
    [["X:1", "x:2", "y:1", "y:2"]],
    [[]],
  )

  recorder = recorded(old_bug())
  verdict = recorder.analyze(max_length: 4, known_bugs)
  expect suspects(verdict) == ["p a>b@x:2, q b>a@y:2"]
    and verdict == recorder.analyze(max_length: 4)
}

test "only the new suspects are listed and counted" {
  recorder = recorded(old_bug() + ["r: [b,a]@z"])
  expect "{recorder.analyze(max_length: 4, known_bugs: [k])}" == """
    1 possible deadlock:
      p holds a (exclusive, at x:1) and wants b (exclusive, at x:2)
      r holds b (exclusive, at z:1) and wants a (exclusive, at z:2)
    """

  both = recorder.analyze(max_length: 4, known_bugs: [k, ["x:1", "x:2", "z:1", "z:2"]])
  expect "{both}" == "Nothing new: 2 known suspects."
}

// Each of three tasks makes all six transfers among three accounts.
fn bank() -> List<Text> {
  var lines = List<Text>()
  for task in ["p", "q", "r"] {
    for locks in ["a,b", "a,c", "b,a", "b,c", "c,a", "c,b"] { lines.push("{task}: [{locks}]@bank") }
  }

  lines
}

test "one bug covers all its suspects, but none that it makes with other code" {
  known_bugs: List<List<Text>> = [["bank:1", "bank:2"]]
  expect "{recorded(bank()).analyze(max_length: 4, known_bugs)}" == "Nothing new: 5 known suspects."

  audited = recorded(bank() + ["audit: [a,b]@audit"]).analyze(max_length: 4, known_bugs)
  :suspects(cycles) = audited else panic("the audit is new")
  expect cycles.map(cycle => cycle.participants.size) == [2, 3]
  expect cycles.all(cycle => cycle.participants.any(one => one.task == "audit"))
}

test "a queued writer's site has to be known too" {
  recorder = recorded(
    ["reader: ( +rw/s@get:1 +rw/s@get:2 )", "w: ( +rw@put:1 )", "v: ( +rw@clear:1 )"],
    prefers_writers: true,
  )

  expect "{recorder.analyze(max_length: 4, known_bugs: [["get:1", "get:2", "put:1"]])}" == """
    1 possible deadlock:
      reader holds rw (shared, at get:1) and wants rw (shared, at get:2)
      v is queued for rw (exclusive, at clear:1)
    """
}

test "with no suspect, the list changes nothing" {
  guarded = recorded(["p: ( +g +a@x:1 +b@x:2 )", "q: ( +g +b@y:1 +a@y:2 )"])
  expect guarded.analyze(max_length: 4, known_bugs: [k]) is :all_dismissed(_)
  expect guarded.analyze(max_length: 4, known_bugs: [k]) == guarded.analyze(max_length: 4)
  expect recorded(["p: [a,b]@x"]).analyze(max_length: 4, known_bugs: [k]) == :order(["a", "b"])
}

// Three tasks that could only deadlock all together.
fn ring(site: Str) -> List<Text> { ["t: [c,d]@{site}", "u: [d,e]@{site}", "v: [e,c]@{site}"] }

test "a known suspect doesn't pass a search that's too short to find a new one" {
  recorder = recorded(old_bug() + ring("new"))
  expect recorder.analyze(max_length: 2, known_bugs: [k]) is :inconclusive(rest)
    and rest.length_needed == 3
  expect suspects(recorder.analyze(max_length: 3, known_bugs: [k]))
    == ["t c>d@new:2, u d>e@new:2, v e>c@new:2"]
}

test "a search that's too short shows a cycle that needs the longer one, and not the known bug" {
  longer: List<Text> = ["r0: [c,d]@r0", "r1: [d,e]@r1", "r2: [e,c]@r2"]
  verdict = if each(true, false) {
    recorded(old_bug() + longer).analyze(max_length: 2, known_bugs: [k])
  } else {
    recorded(["p: [a,b]@x", "p: [b,a]@y"] + longer).analyze(max_length: 2)
  }

  expect "{verdict}" == """
    This search can't rule out a longer suspect, of up to 3 tasks.
    This cycle rules out a lock order:
      r0 holds c (exclusive, at r0:1) and wants d (exclusive, at r0:2)
      r1 holds d (exclusive, at r1:1) and wants e (exclusive, at r1:2)
      r2 holds e (exclusive, at r2:1) and wants c (exclusive, at r2:2)
    """
}

// Five accounts form a ring, and each neighboring pair has a transfer each way, by its own task.
fn large_bank() -> List<Text> {
  ["hi", "ij", "jk", "kl", "lh"].flat_map(pair => [
    "to {pair}: [{pair[..1]},{pair[1..]}]@bank",
    "from {pair}: [{pair[1..]},{pair[..1]}]@bank",
  ])
}

test "a short search passes if any longer suspect would be known too" {
  known_bugs: List<List<Text>> = [k, ["bank:1", "bank:2"]]
  recorder = recorded(large_bank() + old_bug() + ring("bank"))
  expect recorder.analyze(max_length: 2, known_bugs) == :nothing_new(6)
  expect recorder.analyze(max_length: 5, known_bugs) == :nothing_new(9)
}

test "the length that's needed leaves out the locks whose suspects would all be known" {
  recorder = recorded(large_bank() + ring("new"))
  expect recorder.analyze(max_length: 2, known_bugs: [["bank:1", "bank:2"]]) is :inconclusive(rest)
    and rest.length_needed == 3
}

test "a longer suspect among a known bug's own locks can be new" {
  recorder = recorded(large_bank() + ["audit: [h,j]@audit"])
  known_bugs: List<List<Text>> = [["bank:1", "bank:2"], ["audit:1", "audit:2"]]
  expect recorder.analyze(max_length: 2, known_bugs) is :inconclusive(rest)
    and rest.example.participants.any(one => one.task == "audit")
  expect suspects(recorder.analyze(max_length: 3, known_bugs))
    == ["from hi i>h@bank:2, audit h>j@audit:2, from ij j>i@bank:2"]
}

test "so can one that joins two known bugs" {
  recorder = recorded(old_bug() + ["r: [b,c]@z", "s: [c,b]@z", "t: [c,a]@x"])
  known_bugs: List<List<Text>> = [k, ["z:1", "z:2"]]
  expect recorder.analyze(max_length: 2, known_bugs) is :inconclusive(rest)
    and outline(rest.example) == "p a>b@x:2, r b>c@z:2, t c>a@x:2"
  expect suspects(recorder.analyze(max_length: 3, known_bugs))
    == ["p a>b@x:2, r b>c@z:2, t c>a@x:2"]
}

test "other code that's dismissed in bulk doesn't keep a short search from passing" {
  set_up: List<Text> = ["main: [h,j]@init finish"]
  begins = large_bank().map(line => "{line.cut(':').0}: begin")
  expect recorded(set_up + begins + large_bank())
      .analyze(max_length: 2, known_bugs: [["bank:1", "bank:2"]])
    == :nothing_new(5)
}

test "a bug that covers no suspect within the length doesn't settle a short search" {
  longer: List<Text> = ["ring:1", "ring:2"]
  alone = recorded(ring("ring"))
  expect alone.analyze(max_length: 2, known_bugs: [longer]) == alone.analyze(max_length: 2)

  both = recorded(old_bug() + ring("ring"))
  expect both.analyze(max_length: 2, known_bugs: [k, longer])
    == both.analyze(max_length: 2, known_bugs: [k])
  expect both.analyze(max_length: 3, known_bugs: [k, longer]) == :nothing_new(2)
}
