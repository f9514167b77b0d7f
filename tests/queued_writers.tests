// Locks that prefer writers.

import nearmiss { Acquisition, Participant, Verdict }
import ./scripts { judged, suspects }

const reader = "reader: ( +rw/s@get:1 +rw/s@len:1 )"
const writer = "writer: ( +rw@put:1 )"

// The verdict, if the locks prefer writers.
fn queuing(lines: [Text], max_length: Int = 4) -> Verdict {
  judged(lines, max_length, prefers_writers: true)
}

test "a writer that arrives between two reads stops both tasks" {
  expect judged([reader, writer]) == :order(["rw"])
  expect "{queuing([reader, writer], each(2, 4))}" == """
    1 possible deadlock:
      reader holds rw (shared, at get:1) and wants rw (shared, at len:1)
      writer is queued for rw (exclusive, at put:1)
    """
}

test "a program can tell a queued writer from a holder, which is listed first" {
  :suspects([cycle]) = queuing([writer, "reader: ( +rw/s +rw/s )"]) else panic("there's one")
  expect cycle.participants.map(one => one.is_queued()) == [false, true]

  put = Acquisition { lock: "rw", mode: :exclusive, site: "put:1" }
  expect cycle.participants[1] == Participant { task: "writer", holds: put, wants: put }
}

test "only a blocking write is queued, and not by a task that has the lock exclusively" {
  expect suspects(queuing([reader])) == []
  expect suspects(queuing([reader, "writer: ( ?rw ) !rw"])) == []
  expect suspects(queuing([reader, "writer: ( ?rw +rw )"])) == []
}

test "each reason for dismissal applies to a queued writer" {
  expect suspects(queuing([reader, "reader: ( +rw )"])) == []
  expect suspects(queuing([writer, "writer: finish", "reader: begin", reader])) == []
  expect suspects(queuing(["reader: ( +g +rw/s +rw/s )", "writer: ( +g +rw )"])) == []
  expect suspects(queuing(["reader: ( +g/s +rw/s +rw/s )", "writer: ( +g/s +rw )"]))
    == ["reader rw>rw, writer >rw"]
}

test "a queued writer's guards are the locks that it held when it asked" {
  expect suspects(queuing(["reader: ( +g +rw/s +rw/s )", "writer: ( +g ) ( +rw ?g )"]))
    == ["reader rw>rw, writer >rw"]
}

test "a queued writer counts toward a cycle's length" {
  lines: List<Text> = ["p: ( +a/s@p:1 +b@p:2 )", "q: ( +b@q:1 +a/s@q:2 )", "w: ( +a@w:1 )"]
  expect judged(lines) is :all_dismissed(_)
  expect queuing(lines, 2) is :inconclusive(rest) and rest.length_needed == 3
  expect "{queuing(lines, 3)}" == """
    1 possible deadlock:
      p holds a (shared, at p:1) and wants b (exclusive, at p:2)
      q holds b (exclusive, at q:1) and wants a (shared, at q:2)
      w is queued for a (exclusive, at w:1)
    """
}

test "a queued writer appears only between two readers" {
  expect suspects(queuing(["p: ( +a +b )", "q: ( +b +a/s )", "w: ( +a )"])) == ["p a>b, q b>a"]
  expect suspects(queuing(["p: ( +a/s +b )", "q: ( +b +a )", "w: ( +a )"])) == ["p a>b, q b>a"]
}

test "a cycle may have a queued writer at each lock, if they're different tasks" {
  readers: List<Text> = ["p: ( +a/s +b/s )", "q: ( +b/s +a/s )"]
  expect suspects(queuing(readers + ["w: ( +a )", "v: ( +b )"])) == ["p a>b, v >b, q b>a, w >a"]
  expect suspects(queuing(readers + ["w: ( +a ) ( +b )"])) == []
}

test "an upgrade may be queued" {
  lines: List<Text> = [reader, "u: ( +rw/s@u:1 +rw@u:2 )"]
  expect suspects(queuing(lines)) == ["reader rw>rw@len:1, u >rw@u:2"]
  expect queuing(lines) is :suspects([cycle]) and cycle.participants[1].wants.site == "u:2"
}

test "a task that has upgraded a lock still holds it shared" {
  expect suspects(queuing(["p: ( +a/s ?a +b )", "q: ( +b +a/s )", "w: ( +a )"]))
    == ["p a>b, q b>a", "p a>b, q b>a, w >a"]
}

test "there's a suspect for each site of a writer, whatever the writers held there" {
  expect suspects(queuing([reader, "w: ( +rw@1 ) ( +x +rw@1 )", "v: ( +rw@1 ) ( +rw@2 )"]))
    == ["reader rw>rw@len:1, w >rw@1", "reader rw>rw@len:1, v >rw@2"]
}

test "the option holds for every run" {
  expect suspects(queuing(["next", reader, "next", writer]))
    == ["reader rw>rw@len:1, writer >rw@put:1"]
}

test "a writer that no reader could wait behind doesn't call for a longer search" {
  lines: List<Text> = ["t: ( +a +b ) ( +b +c )", "u: ( +c +a )", "w: ( +a )"]
  expect queuing(lines, 2) is :all_dismissed(_)
}
