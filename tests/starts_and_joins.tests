// Tasks that are ordered by who started and who joined whom.

import nearmiss { Recorder }
import ./scripts { recorded }

fn ab(task: Str, site: Str = "x") -> Text { "{task}: ( +a@{site}:1 +b@{site}:2 )" }

fn ba(task: Str, site: Str = "y") -> Text { "{task}: ( +b@{site}:1 +a@{site}:2 )" }

// Each suspect, as the task and site of each request. There are none only if the verdict is that
// every cycle was dismissed.
fn suspects(lines: [Text], prefers_writers: Bool = false) -> List<Text> {
  match recorded(lines.map(line => line[..]), prefers_writers).analyze(max_length: 4) {
    :suspects(cycles) =>
      cycles.map(cycle => cycle.participants.map(one => "{one.task} {one.wants.site}").join(", "))
    :all_dismissed(_) => []
    :order(_) | :inconclusive(_) => panic("there's no order, and the search is long enough")
    :nothing_new(_) => panic("no bug is known")
  }
}

fn main_and_worker() -> List<Text> {
  [ab("main", "init"), "main: >w", ba("w", "work"), "main: <w", ab("main", "exit")]
}

test "what's done before a start or after a join is dismissed" {
  expect suspects(main_and_worker()) == []
  expect suspects(main_and_worker().filter(line => line != "main: >w")) == ["main init:2, w work:2"]

  unjoined = main_and_worker().filter(line => line != "main: <w")
  expect "{recorded(unjoined.map(line => line[..])).analyze(max_length: 4)}" == """
    1 possible deadlock:
      w holds b (exclusive, at work:1) and wants a (exclusive, at work:2)
      main holds a (exclusive, at exit:1) and wants b (exclusive, at exit:2)
    """
}

test "a start isn't a begin, so tasks that missed each other by luck are a suspect" {
  first: List<Text> = ["main: >r1", ab("r1"), "r1: finish"]
  expect suspects(first + ["main: >r2", ba("r2"), "main: <r1 <r2"]) == ["r1 x:2, r2 y:2"]
  expect suspects(first + ["main: <r1 >r2", ba("r2"), "main: <r2"]) == []
  expect suspects(first + ["main: >r2", "r2: begin", ba("r2"), "main: <r1 <r2"]) == []
}

test "a join isn't a finish, and begins and finishes add nothing to a chain" {
  expect suspects([ab("p"), "main: <p", "q: begin", ba("q")]) == ["p x:2, q y:2"]
  expect suspects([ab("p"), "p: >c", "c: finish", "q: begin", ba("q")]) == ["p x:2, q y:2"]
}

test "locks add nothing to a chain" {
  expect suspects([ab("p"), "p: >c", "c: ( +g )", "q: ( +g )", ba("q")]) == ["p x:2, q y:2"]
}

test "both tasks of a start or a join take part in that run" {
  in_turn: List<Text> = [ab("p"), "p: finish", "q: begin", ba("q"), "next"]
  expect suspects(in_turn) == []
  expect suspects(in_turn + [each("p: >q", "p: <q", "main: >p <q")]) == ["p x:2, q y:2"]
}

test "a request that's made where it's safe, and again where it isn't, is reported" {
  safe: List<Text> = [ab("main", "init"), "main: >w"]
  expect suspects(safe + [ab("main", "init"), ba("w", "work")]) == ["main init:2, w work:2"]
  expect suspects(safe + ["main: ( +g +a@init:1 +b@init:2 )", "w: ( +g +b@work:1 +a@work:2 )"])
    == []
}

test "each making may come either before or after" {
  rounds: List<Text> = [
    ab("main"),
    "main: >v",
    ba("v"),
    "main: <v",
    ab("main"),
    "main: >w",
    ba("w"),
  ]
  expect suspects(rounds + ["main: <w", ab("main")]) == []
  expect suspects(rounds + [ab("main"), "main: <w", ab("main")]) == ["main x:2, w y:2"]
}

test "a request is made when its task asks for the lock that it wants" {
  expect suspects(["main: ( +a >w +b@x )", ba("w")]) == ["main x, w y:2"]
  expect suspects(["main: ( +a +b@x >w )", ba("w")]) == []
  expect suspects(["main: >w", ba("w"), "main: ( +a <w +b )"]) == []
}

test "orderings chain through tasks that take no locks" {
  expect suspects([ab("p"), "p: >c", "q: <c", ba("q")]) == []
  expect suspects(["p: >c", ab("p"), "q: <c", ba("q")]) == ["p x:2, q y:2"]

  started: List<Text> = ["main: >m", "m: >w", ba("w")]
  expect suspects(started + ["main: <m", ab("main")]) == ["w y:2, main x:2"]
  expect suspects(started + ["m: <w", "main: <m", ab("main")]) == []
}

test "a cycle is dismissed if any two of its requests are kept apart" {
  others: List<Text> = ["q: ( +b +c@q )", "r: ( +c +a@r )"]
  expect suspects([ab("p"), "p: >r"] + others) == []
  expect suspects(["p: >r", ab("p")] + others) == ["p x:2, q q, r r"]
}

test "a queued writer is ordered like any other request" {
  loaded: List<Text> = ["main: ( +rw@load:1 ) >reader", "reader: ( +rw/s +rw/s@len )"]
  put = "main: ( +rw@put:1 )"
  expect suspects(loaded, prefers_writers: true) == []
  expect suspects(loaded + [put], prefers_writers: true) == ["reader len, main put:1"]
  expect suspects(loaded + ["main: <reader", put], prefers_writers: true) == []
}

test "one run in which two requests weren't ordered outweighs any number in which they were" {
  runs = List.filled(2000, main_and_worker() + ["next"]).flat_map(run => run)
  expect suspects(runs) == []
  expect suspects(runs + ["main: >w", ab("main", "init"), ba("w", "work")])
    == ["main init:2, w work:2"]
}

test "that run may have no starts or joins, and may come first" {
  plain: List<Text> = [ab("main", "init"), ba("w", "work"), "next"]
  gap = List.filled(each(0, 63, 200), Text("next"))
  expect suspects(plain + gap + main_and_worker()) == ["main init:2, w work:2"]
  expect suspects(main_and_worker() + ["next"] + gap + plain) == ["main init:2, w work:2"]
}

test "only the runs that had both requests count" {
  expect suspects([ab("main"), "main: >w", "next", "main: >w", ba("w")]) == ["main x:2, w y:2"]
  expect suspects(
    main_and_worker() + ["next", "main: >w", ab("main", "init"), "next", ba("w", "work")]
  ) == []
}

test "requests are the same whatever order their locks were taken in, and despite a reentry" {
  ordered: List<Text> = ["main: ( +g +a +b ) >w", ba("w"), "next"]
  expect suspects(ordered + [each("main: ( ?a ?g +b )", "main: ( +g +a +a@again +b )")]) == []

  // Another mode, site or lock makes another request, which no run had beside the worker's.
  other = each("main: ( +g/s +a +b )", "main: ( +g@other +a +b )", "main: ( +a +b )")
  expect suspects(ordered + [other]) == ["main here, w y:2"]
}

// `main` submits j3 when either of two jobs ends, and that happens to be j1.
fn pool(after_the_wait: [Text]) -> List<Text> {
  submitted: List<Text> = ["main: >j1 >j2", ab("j1")]
  submitted + after_the_wait + ["main: >j3", ba("j3"), "main: <j1 <j2 <j3"]
}

test "a pool that waits for whichever job ends first has a suspect, recorded as README.md says" {
  expect suspects(pool(after_the_wait: [])) == ["j1 x:2, j3 y:2"]
}

test "a recorded join is trusted" { expect suspects(pool(after_the_wait: ["main: <j1"])) == [] }
