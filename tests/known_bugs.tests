// Suspects that are set aside because the user already knows their sites.

import nearmiss { Recorder, Verdict }
import ./scripts { outline, recorded }

const k: List<Text> = ["x:1", "x:2", "y:1", "y:2"]

// The task nests two locks, at the site's lines 1 and 2.
fn does(task: Str, locks: Str, site: Str) -> Text {
  "{task}: ( +{locks[..1]}@{site}:1 +{locks[1..]}@{site}:2 )"
}

fn trace(lines: [Text]) -> Recorder { recorded(lines.map(line => line[..])) }

fn old_bug() -> List<Text> { [does("p", "ab", "x"), does("q", "ba", "y")] }

fn outlines(verdict: Verdict) -> List<Text> {
  :suspects(cycles) = verdict else panic("there are new suspects")
  cycles.map(cycle => outline(cycle))
}

test "a suspect is known if one bug has its sites, in any order and among any others" {
  known_bugs: List<List<Text>> = each([k], [k.reversed()], [k, k], [k + k], [k + ["z:9"]])
  expect "{trace(old_bug()).analyze(max_length: 4, known_bugs)}" == "Nothing new: 1 known suspect."
}

test "the site of another lock that was held needn't be known" {
  recorder = trace(["p: +c@c:1"] + old_bug() + ["p: -c"])
  expect recorder.analyze(max_length: 4, known_bugs: [k]) == :nothing_new(1)
}

test "the list holds for one analysis" {
  recorder = trace(old_bug())
  expect recorder.analyze(max_length: 4, known_bugs: [k]) == :nothing_new(1)
  expect outlines(recorder.analyze(max_length: 4)) == ["p a>b, q b>a"]
}

test "a suspect is new unless a single bug has exactly each of its sites" {
  known_bugs: List<List<Text>> = each(
    [["x:1", "x:2", "y:1"]],
    [["x:2", "y:1", "y:2"]],
    [["x:1", "x:2"], ["y:1", "y:2"]],
    [["x", "y"]],
    [["X:1", "x:2", "y:1", "y:2"]],
    [[]],
  )

  recorder = trace(old_bug())
  verdict = recorder.analyze(max_length: 4, known_bugs)
  expect outlines(verdict) == ["p a>b, q b>a"] and verdict == recorder.analyze(max_length: 4)
}

test "only the new suspects are listed and counted" {
  recorder = trace(old_bug() + [does("r", "ba", "z")])
  expect "{recorder.analyze(max_length: 4, known_bugs: [k])}" == """
    1 possible deadlock:
      p holds a (exclusive, at x:1) and wants b (exclusive, at x:2)
      r holds b (exclusive, at z:1) and wants a (exclusive, at z:2)
    """

  both = recorder.analyze(max_length: 4, known_bugs: [k, ["x:1", "x:2", "z:1", "z:2"]])
  expect "{both}" == "Nothing new: 2 known suspects."
}

// Each of three tasks makes all six transfers among three accounts.
fn bank() -> List<Text> {
  var lines = List<Text>()
  for task in ["p", "q", "r"] {
    for locks in ["ab", "ac", "ba", "bc", "ca", "cb"] { lines.push(does(task, locks, "bank")) }
  }

  lines
}

test "one bug covers all its suspects, but none that it makes with other code" {
  known_bugs: List<List<Text>> = [["bank:1", "bank:2"]]
  expect "{trace(bank()).analyze(max_length: 4, known_bugs)}" == "Nothing new: 5 known suspects."

  audited = trace(bank() + [does("audit", "ab", "audit")]).analyze(max_length: 4, known_bugs)
  :suspects(cycles) = audited else panic("the audit is new")
  expect cycles.map(cycle => cycle.participants.size) == [2, 3]
  expect cycles.all(cycle => cycle.participants.any(one => one.task == "audit"))
}

test "a queued writer's site has to be known too" {
  recorder = recorded(
    ["reader: ( +rw/s@get:1 +rw/s@get:2 )", "w: ( +rw@put:1 )", "v: ( +rw@clear:1 )"],
    prefers_writers: true,
  )

  expect "{recorder.analyze(max_length: 4, known_bugs: [["get:1", "get:2", "put:1"]])}" == """
    1 possible deadlock:
      reader holds rw (shared, at get:1) and wants rw (shared, at get:2)
      v is queued for rw (exclusive, at clear:1)
    """
}

test "with no suspect, the list changes nothing" {
  guarded = trace(["p: ( +g +a@x:1 +b@x:2 )", "q: ( +g +b@y:1 +a@y:2 )"])
  expect guarded.analyze(max_length: 4, known_bugs: [k]) is :all_dismissed(_)
  expect guarded.analyze(max_length: 4, known_bugs: [k]) == guarded.analyze(max_length: 4)
  expect trace([does("p", "ab", "x")]).analyze(max_length: 4, known_bugs: [k]) == :order(["a", "b"])
}

// Three tasks that could only deadlock all together.
fn ring(site: Str) -> List<Text> {
  [does("t", "cd", site), does("u", "de", site), does("v", "ec", site)]
}

test "a known suspect doesn't pass a search that's too short to find a new one" {
  recorder = trace(old_bug() + ring("new"))
  expect recorder.analyze(max_length: 2, known_bugs: [k]) is :inconclusive(rest)
    and rest.length_needed == 3
  expect outlines(recorder.analyze(max_length: 3, known_bugs: [k])) == ["t c>d, u d>e, v e>c"]
}
