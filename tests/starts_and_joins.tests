// Tasks that are ordered by who started and who joined whom.

import nearmiss
import ./scripts { judged, suspects }

fn main_and_worker() -> List<Text> {
  ["main: [a,b]@init", "main: >w", "w: [b,a]@work", "main: <w", "main: [a,b]@exit"]
}

test "what's done before a start or after a join is dismissed" {
  expect suspects(judged(main_and_worker())) == []
  expect suspects(judged(main_and_worker().filter(line => line != "main: >w")))
    == ["main a>b@init:2, w b>a@work:2"]

  unjoined = main_and_worker().filter(line => line != "main: <w")
  expect "{judged(unjoined)}" == """
    1 possible deadlock:
      w holds b (exclusive, at work:1) and wants a (exclusive, at work:2)
      main holds a (exclusive, at exit:1) and wants b (exclusive, at exit:2)
    """
}

test "a start isn't a begin, so tasks that missed each other by luck are a suspect" {
  first: List<Text> = ["main: >r1", "r1: [a,b]@x", "r1: finish"]
  expect suspects(judged(first + ["main: >r2", "r2: [b,a]@y", "main: <r1 <r2"]))
    == ["r1 a>b@x:2, r2 b>a@y:2"]
  expect suspects(judged(first + ["main: <r1 >r2", "r2: [b,a]@y", "main: <r2"])) == []
  expect suspects(judged(first + ["main: >r2", "r2: begin", "r2: [b,a]@y", "main: <r1 <r2"])) == []
}

test "a join isn't a finish, and begins and finishes add nothing to a chain" {
  expect suspects(judged(["p: [a,b]@x", "main: <p", "q: begin", "q: [b,a]@y"]))
    == ["p a>b@x:2, q b>a@y:2"]
  expect suspects(judged(["p: [a,b]@x", "p: >c", "c: finish", "q: begin", "q: [b,a]@y"]))
    == ["p a>b@x:2, q b>a@y:2"]
}

test "locks add nothing to a chain" {
  expect suspects(judged(["p: [a,b]@x", "p: >c", "c: ( +g )", "q: ( +g )", "q: [b,a]@y"]))
    == ["p a>b@x:2, q b>a@y:2"]
}

test "both tasks of a start or a join take part in that run" {
  in_turn: List<Text> = ["p: [a,b]@x", "p: finish", "q: begin", "q: [b,a]@y", "next"]
  expect suspects(judged(in_turn)) == []
  expect suspects(judged(in_turn + [each("p: >q", "p: <q", "main: >p <q")]))
    == ["p a>b@x:2, q b>a@y:2"]
}

test "a request that's made where it's safe, and again where it isn't, is reported" {
  safe: List<Text> = ["main: [a,b]@init", "main: >w"]
  expect suspects(judged(safe + ["main: [a,b]@init", "w: [b,a]@work"]))
    == ["main a>b@init:2, w b>a@work:2"]
  expect suspects(
    judged(safe + ["main: ( +g +a@init:1 +b@init:2 )", "w: ( +g +b@work:1 +a@work:2 )"])
  ) == []
}

test "each making may come either before or after" {
  rounds: List<Text> = [
    "main: [a,b]@x",
    "main: >v",
    "v: [b,a]@y",
    "main: <v",
    "main: [a,b]@x",
    "main: >w",
    "w: [b,a]@y",
  ]
  expect suspects(judged(rounds + ["main: <w", "main: [a,b]@x"])) == []
  expect suspects(judged(rounds + ["main: [a,b]@x", "main: <w", "main: [a,b]@x"]))
    == ["main a>b@x:2, w b>a@y:2"]
}

test "a request is made when its task asks for the lock that it wants" {
  expect suspects(judged(["main: ( +a >w +b@x )", "w: [b,a]@y"])) == ["main a>b@x, w b>a@y:2"]
  expect suspects(judged(["main: ( +a +b@x >w )", "w: [b,a]@y"])) == []
  expect suspects(judged(["main: >w", "w: [b,a]@y", "main: ( +a <w +b )"])) == []
}

test "orderings chain through tasks that take no locks" {
  expect suspects(judged(["p: [a,b]@x", "p: >c", "q: <c", "q: [b,a]@y"])) == []
  expect suspects(judged(["p: >c", "p: [a,b]@x", "q: <c", "q: [b,a]@y"]))
    == ["p a>b@x:2, q b>a@y:2"]

  started: List<Text> = ["main: >m", "m: >w", "w: [b,a]@y"]
  expect suspects(judged(started + ["main: <m", "main: [a,b]@x"])) == ["w b>a@y:2, main a>b@x:2"]
  expect suspects(judged(started + ["m: <w", "main: <m", "main: [a,b]@x"])) == []
}

test "a cycle is dismissed if any two of its requests are kept apart" {
  others: List<Text> = ["q: ( +b +c@q )", "r: ( +c +a@r )"]
  expect suspects(judged(["p: [a,b]@x", "p: >r"] + others)) == []
  expect suspects(judged(["p: >r", "p: [a,b]@x"] + others)) == ["p a>b@x:2, q b>c@q, r c>a@r"]
}

test "a queued writer is ordered like any other request" {
  loaded: List<Text> = ["main: ( +rw@load:1 ) >reader", "reader: ( +rw/s +rw/s@len )"]
  put = "main: ( +rw@put:1 )"
  expect suspects(judged(loaded, prefers_writers: true)) == []
  expect suspects(judged(loaded + [put], prefers_writers: true))
    == ["reader rw>rw@len, main >rw@put:1"]
  expect suspects(judged(loaded + ["main: <reader", put], prefers_writers: true)) == []
}

test "one run in which two requests weren't ordered outweighs any number in which they were" {
  runs = List.filled(2000, main_and_worker() + ["next"]).flat_map(run => run)
  expect suspects(judged(runs)) == []
  expect suspects(judged(runs + ["main: >w", "main: [a,b]@init", "w: [b,a]@work"]))
    == ["main a>b@init:2, w b>a@work:2"]
}

test "that run may have no starts or joins, and may come first" {
  plain: List<Text> = ["main: [a,b]@init", "w: [b,a]@work", "next"]
  gap = List.filled(each(0, 63, 200), Text("next"))
  expect suspects(judged(plain + gap + main_and_worker())) == ["main a>b@init:2, w b>a@work:2"]
  expect suspects(judged(main_and_worker() + ["next"] + gap + plain))
    == ["main a>b@init:2, w b>a@work:2"]
}

test "only the runs that had both requests count" {
  expect suspects(judged(["main: [a,b]@x", "main: >w", "next", "main: >w", "w: [b,a]@y"]))
    == ["main a>b@x:2, w b>a@y:2"]
  expect suspects(
    judged(main_and_worker() + ["next", "main: >w", "main: [a,b]@init", "next", "w: [b,a]@work"])
  ) == []
}

test "requests are the same whatever order their locks were taken in, and despite a reentry" {
  ordered: List<Text> = ["main: ( +g +a +b ) >w", "w: [b,a]@y", "next"]
  expect suspects(judged(ordered + [each("main: ( ?a ?g +b )", "main: ( +g +a +a@again +b )")]))
    == []

  // Another mode, site or lock makes another request, which no run had beside the worker's.
  other = each("main: ( +g/s +a +b )", "main: ( +g@other +a +b )", "main: ( +a +b )")
  expect suspects(judged(ordered + [other])) == ["main a>b, w b>a@y:2"]
}

// `main` submits j3 when either of two jobs ends, and that happens to be j1.
fn pool(after_the_wait: [Text]) -> List<Text> {
  submitted: List<Text> = ["main: >j1 >j2", "j1: [a,b]@x"]
  submitted + after_the_wait + ["main: >j3", "j3: [b,a]@y", "main: <j1 <j2 <j3"]
}

test "a pool that waits for whichever job ends first has a suspect, recorded as README.md says" {
  expect suspects(judged(pool(after_the_wait: []))) == ["j1 a>b@x:2, j3 b>a@y:2"]
}

test "a recorded join is trusted" {
  expect suspects(judged(pool(after_the_wait: ["main: <j1"]))) == []
}
