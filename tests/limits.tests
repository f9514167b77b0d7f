// The mistakes in recording that README.md warns of, and the limits that it lists.

import nearmiss
import ./scripts { judged, recorded, suspects }

test "a downgrade hides a suspect unless it's recorded as a release and then an attempt" {
  rest: List<Text> = ["p: [a,b]@x -g", "q: +g/s [b,a]@y -g"]
  expect suspects(judged(["p: +g -g ?g/s"] + rest)) == ["p a>b@x:2, q b>a@y:2"]
  expect judged(["p: +g +g/s -g"] + rest) is :all_dismissed(_)
}

test "an upgrade hides a suspect unless it's released twice" {
  guarded = "q: +g [b,a]@y -g"
  expect suspects(judged([guarded, "p: +g/s +g -g -g [a,b]@x"])) == ["q b>a@y:2, p a>b@x:2"]
  expect judged([guarded, "p: +g/s +g -g [a,b]@x"]) is :all_dismissed(_)
}

test "two tasks that are named for one role count as one" {
  expect judged(["handler: [a,b]@x", "handler: [b,a]@y"]) is :all_dismissed(_)
  expect suspects(judged(["handler 1: [a,b]@x", "handler 2: [b,a]@y"]))
    == ["handler 1 a>b@x:2, handler 2 b>a@y:2"]
}

test "cycles that each pass alone are linked by a writer that can queue ahead of a reader" {
  readers: List<Text> = ["p: ( +j/s +b )", "q: ( +b +j/s )"]
  writer: List<Text> = ["w: [j,c]@x [c,j]@y"]
  expect judged(each(readers, writer), max_length: 2, prefers_writers: true) is :all_dismissed(_)
  expect judged(readers + writer, max_length: 2, prefers_writers: true) is :inconclusive(rest)
    and rest.length_needed == 3
  expect suspects(judged(readers + writer, max_length: 3, prefers_writers: true))
    == ["p j>b, q b>j, w >j@x:1", "p j>b, q b>j, w >j@y:2"]
}

test "a guard between two tasks that aren't neighbors gives a short search a false alarm" {
  ring: List<Text> = ["r0: +g [a,b] -g", "r1: [b,c]", "r2: +g [c,d] -g", "r3: [d,a]"]
  expect judged(ring, max_length: 3) is :inconclusive(rest) and rest.length_needed == 4
  expect judged(ring, max_length: 4) is :all_dismissed(_)
}

test "three tasks that only ever run two at a time are a suspect" {
  runs: List<Text> = [
    "main: >r0 >r1", "r0: [a,b]", "r1: [b,c]", "main: <r0 <r1", "next",
    "main: >r1 >r2", "r1: [b,c]", "r2: [c,a]", "main: <r1 <r2", "next",
    "main: >r2 >r0", "r2: [c,a]", "r0: [a,b]", "main: <r2 <r0",
  ]

  expect suspects(judged(runs)) == ["r0 a>b, r1 b>c, r2 c>a"]
}

test "a join isn't judged as a wait" {
  expect judged(["main: >w", "w: ( +a )", "main: ( +a <w )"]) == :order(["a"])
}

test "tasks that took turns in a run with no locks are dismissed" {
  apart: List<Text> = ["p: [a,b]", "next", "q: [b,a]", "next"]
  expect suspects(judged(apart)) == ["p a>b, q b>a"]
  expect judged(apart + ["p: finish", "q: begin"]) is :all_dismissed(_)
}

test "a safe repeat in the other request's run removes a suspect" {
  first_run: List<Text> = ["main: >w [a,b]", "next"]
  expect suspects(judged(first_run + ["main: >w", "w: [b,a]"])) == ["main a>b, w b>a"]
  expect judged(first_run + ["main: [a,b] >w", "w: [b,a]"]) is :all_dismissed(_)
}

test "an upgrade doesn't wait behind a queued writer" {
  expect judged(["u: ( +rw/s +rw )", "w: ( +rw )"], prefers_writers: true) is :all_dismissed(_)
}

test "a known bug at a helper's sites covers other tasks and locks that use the helper" {
  recorder = recorded(["p: [a,b]@pair", "q: [b,a]@pair", "r: [c,d]@pair", "s: [d,c]@pair"])
  expect recorder.analyze(max_length: 4, known_bugs: [["pair:1", "pair:2"]]) == :nothing_new(2)
}

test "two runs that are ordered in different ways give a suspect, though neither does alone" {
  in_turn: List<Text> = ["p: [a,b] finish", "q: begin [b,a]", "next"]
  joined: List<Text> = ["main: >p", "p: [a,b]", "main: <p >q", "q: [b,a]", "next"]
  expect judged(each(in_turn, joined)) is :all_dismissed(_)
  expect suspects(judged(in_turn + joined)) == ["p a>b, q b>a"]
}
