import nearmiss { Acquisition, Cycle, Participant }
import ./scripts { judged, outline, recorded, suspects }

test "opposite orders are a suspect, with the sites of all four acquisitions" {
  verdict = recorded(["t: ( +a@1 +b/s@2 )", "u: ( +b@3 +a@4 )"]).analyze(max_length: 2)
  t = Participant {
    task: "t",
    holds: Acquisition { lock: "a", mode: :exclusive, site: "1" },
    wants: Acquisition { lock: "b", mode: :shared, site: "2" },
  }

  u = Participant {
    task: "u",
    holds: Acquisition { lock: "b", mode: :exclusive, site: "3" },
    wants: Acquisition { lock: "a", mode: :exclusive, site: "4" },
  }

  expect verdict == :suspects([Cycle { participants: [t, u] }])
}

test "cycles are found up to the chosen length, shortest first" {
  lines: List<Text> = ["t: ( +a +b )", "u: ( +b +c )", "v: ( +c +a ) ( +c +b )"]
  expect suspects(judged(lines, 2)) == ["u b>c, v c>b"]
  expect suspects(judged(lines, each(3, Int.max_value())))
    == ["u b>c, v c>b", "t a>b, u b>c, v c>a"]
}

test "a cycle is reported once for each choice of sites, however many tasks share them" {
  expect suspects(judged(["t: ( +a +b )", "u: ( +a +b )", "v: ( +b +a )"])) == ["t a>b, v b>a"]
  expect suspects(judged(["t: ( +a +b@1 )", "u: ( +a +b@2 )", "v: ( +b +a )"]))
    == ["t a>b@1, v b>a", "u a>b@2, v b>a"]
}

test "a lock that's held further out is part of a cycle too" {
  expect suspects(judged(["t: ( +a +x +b )", "u: ( +b +y +a )"])) == ["t a>b, u b>a"]
}

test "each link needs a task of its own" {
  expect suspects(judged(["t: ( +a +b ) ( +b +a )"])) == []
  expect suspects(judged(["t: ( +a +b ) ( +c +d )", "u: ( +b +c )", "v: ( +d +a )"])) == []
}

test "a guard dismisses a cycle, unless both only shared it" {
  expect suspects(judged(["t: ( +g +a +b )", "u: ( +g +b +a )"])) == []
  expect suspects(judged(["t: ( ?g +a +b )", "u: ( +g/s +b +a )"])) == []
  expect suspects(judged(["t: ( +g/s +a +b )", "u: ( +g/s +b +a )"])) == ["t a>b, u b>a"]
}

test "a guard counts only while it's held" {
  expect suspects(judged(["t: +g +a -g +b -a -b", "u: ( +g +b +a )"])).has("t a>b, u b>a")
  expect suspects(judged(["t: ( +g +a +b ) ( +a +b )", "u: ( +g +b +a )"])) == ["t a>b, u b>a"]
}

test "any two participants can dismiss a cycle, even if they aren't neighbors" {
  expect suspects(judged(["t: ( +g +a +b )", "u: ( +b +c )", "v: ( +g +c +d )", "w: ( +d +a )"]))
    == []
  expect suspects(judged([
    "t: ( +a +b ) finish",
    "u: ( +b +c )",
    "v: begin ( +c +d )",
    "w: ( +d +a )",
  ])) == []
}

test "a cycle is dismissed if one task finished before the other began, and not otherwise" {
  expect suspects(judged(["t: ( +a +b ) finish", "u: begin ( +b +a )"])) == []
  expect suspects(judged(["u: begin", "t: ( +a +b ) finish", "u: ( +b +a )"])) == ["t a>b, u b>a"]
  expect suspects(judged(["t: ( +a +b ) finish", "u: ( +b +a )"])) == ["t a>b, u b>a"]
}

test "an attempt never waits, but can be waited for" {
  expect judged(["t: ( +a +b )", "u: ( +b ?a ) ( +b !a )"]) == :order(["a", "b"])
  expect suspects(judged(["t: ( +a +b )", "u: ( ?b +a )"])) == ["t a>b, u b>a"]
}

test "a reader waits for a writer, but not for a reader" {
  expect suspects(judged(["t: ( +a +b/s )", "u: ( +b +a/s )"])) == ["t a>b, u b>a"]
  expect suspects(judged(["t: ( +a +b/s )", "u: ( +b/s +a )"])) == []
  expect suspects(judged(["t: ( +a/s +b )", "u: ( +b +a/s )"])) == []
}

test "a cycle can draw on several runs, and a repeated run adds nothing" {
  expect suspects(judged(["t: ( +a +b ) finish", "next", "u: begin ( +b +a )"])) == ["t a>b, u b>a"]

  run: List<Text> = ["t: ( +a +b ) finish", "u: begin ( +b +a )", "next"]
  expect suspects(judged(run + run)) == []
  expect suspects(judged(run + ["t: begin", "u: begin"])) == ["t a>b, u b>a"]
}

test "two readers that upgrade the same lock are a suspect" {
  expect suspects(judged(["t: ( +a/s +a )", "u: ( +a/s +a )", "v: ( +a/s +a )"]))
    == ["t a>a, u a>a"]
  expect suspects(judged(["t: ( +a/s +a@1 )", "u: ( +a/s +a@2 )"])) == ["t a>a@1, u a>a@2"]
}

test "an upgrade is no suspect if it's alone, guarded or only an attempt" {
  expect suspects(judged(["t: ( +a/s +a )", "u: ( +a/s )"])) == []
  expect suspects(judged(["t: ( +g +a/s +a )", "u: ( +g +a/s +a )"])) == []
  expect suspects(judged(["t: ( +a/s +a )", "u: ( +a/s ?a )"])) == []
}

test "an upgrade waits for a reader that wants another of the upgrader's locks" {
  expect suspects(judged(["t: ( +a/s +b +a )", "u: ( +a/s +b )"])) == ["u a>b, t b>a"]
}

test "a search that's too short says so, and how long a search would settle it" {
  recorder = recorded(["t: ( +a +b )", "u: ( +b +c )", "v: ( +c +a )"])
  :inconclusive(unsearched) = recorder.analyze(max_length: 2) else panic("it's inconclusive")
  expect outline(unsearched.example) == "t a>b, u b>c, v c>a" and unsearched.length_needed == 3
  expect recorder.analyze(unsearched.length_needed) is :suspects(_)
}

test "a short search is enough if there are too few tasks or locks for a longer cycle" {
  two_tasks = recorded(["t: ( +a +b ) ( +b +c )", "u: ( +c +a )", "v: ( +x +y )"])
  expect two_tasks.analyze(max_length: 2) is :all_dismissed(_)

  two_locks = recorded(["t: ( +a +b ) finish", "u: begin ( +b +a )", "v: begin ( +b +a )"])
  expect two_locks.analyze(max_length: 2) is :all_dismissed(_)

  readers = recorded(["t: ( +a/s +b/s )", "u: ( +b/s +a/s )", "v: ( +b/s +a/s )"])
  expect readers.analyze(max_length: 2) is :all_dismissed(_)
}

test "a short search is enough if one guard covers every cycle" {
  recorder = recorded(["t: ( +g +a +b )", "u: ( +g +b +c )", "v: ( +g +c +a )"])
  expect recorder.analyze(max_length: 2) is :all_dismissed(_)
}
