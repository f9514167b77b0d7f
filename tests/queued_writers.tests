// Locks that prefer writers.

import nearmiss { Acquisition, Participant, Verdict }
import ./scripts { outline, recorded }

const reader = "reader: ( +rw/s@get:1 +rw/s@len:1 )"
const writer = "writer: ( +rw@put:1 )"

fn judged(lines: [Text], max_length: Int = 4) -> Verdict {
  recorded(lines, prefers_writers: true).analyze(max_length)
}

// There are none only if the verdict is that every cycle was dismissed.
fn suspects(lines: [Text]) -> List<Text> {
  match judged(lines) {
    :suspects(cycles) => cycles.map(cycle => outline(cycle))
    :all_dismissed(_) => []
    :order(_) | :inconclusive(_) => panic("there's no order, and the search is long enough")
    :nothing_new(_) => panic("no bug is known")
  }
}

test "a writer that arrives between two reads stops both tasks" {
  expect recorded([reader, writer]).analyze(max_length: 4) == :order(["rw"])
  expect "{judged([reader, writer], each(2, 4))}" == """
    1 possible deadlock:
      reader holds rw (shared, at get:1) and wants rw (shared, at len:1)
      writer is queued for rw (exclusive, at put:1)
    """
}

test "a program can tell a queued writer from a holder, which is listed first" {
  :suspects([cycle]) = judged([writer, "reader: ( +rw/s +rw/s )"]) else panic("there's one")
  expect cycle.participants.map(one => one.is_queued()) == [false, true]

  put = Acquisition { lock: "rw", mode: :exclusive, site: "put:1" }
  expect cycle.participants[1] == Participant { task: "writer", holds: put, wants: put }
}

test "only a blocking write is queued, and not by a task that has the lock exclusively" {
  expect suspects([reader]) == []
  expect suspects([reader, "writer: ( ?rw ) !rw"]) == []
  expect suspects([reader, "writer: ( ?rw +rw )"]) == []
}

test "each reason for dismissal applies to a queued writer" {
  expect suspects([reader, "reader: ( +rw )"]) == []
  expect suspects([writer, "writer: finish", "reader: begin", reader]) == []
  expect suspects(["reader: ( +g +rw/s +rw/s )", "writer: ( +g +rw )"]) == []
  expect suspects(["reader: ( +g/s +rw/s +rw/s )", "writer: ( +g/s +rw )"])
    == ["reader rw>rw, writer >rw"]
}

test "a queued writer's guards are the locks that it held when it asked" {
  expect suspects(["reader: ( +g +rw/s +rw/s )", "writer: ( +g ) ( +rw ?g )"])
    == ["reader rw>rw, writer >rw"]
}

test "a queued writer counts toward a cycle's length" {
  lines: List<Text> = ["p: ( +a/s@p:1 +b@p:2 )", "q: ( +b@q:1 +a/s@q:2 )", "w: ( +a@w:1 )"]
  expect recorded(lines).analyze(max_length: 4) is :all_dismissed(_)
  expect judged(lines, 2) is :inconclusive(rest) and rest.length_needed == 3
  expect "{judged(lines, 3)}" == """
    1 possible deadlock:
      p holds a (shared, at p:1) and wants b (exclusive, at p:2)
      q holds b (exclusive, at q:1) and wants a (shared, at q:2)
      w is queued for a (exclusive, at w:1)
    """
}

test "a queued writer appears only between two readers" {
  expect suspects(["p: ( +a +b )", "q: ( +b +a/s )", "w: ( +a )"]) == ["p a>b, q b>a"]
  expect suspects(["p: ( +a/s +b )", "q: ( +b +a )", "w: ( +a )"]) == ["p a>b, q b>a"]
}

test "a cycle may have a queued writer at each lock, if they're different tasks" {
  readers: List<Text> = ["p: ( +a/s +b/s )", "q: ( +b/s +a/s )"]
  expect suspects(readers + ["w: ( +a )", "v: ( +b )"]) == ["p a>b, v >b, q b>a, w >a"]
  expect suspects(readers + ["w: ( +a ) ( +b )"]) == []
}

test "an upgrade may be queued" {
  lines: List<Text> = [reader, "u: ( +rw/s@u:1 +rw@u:2 )"]
  expect suspects(lines) == ["reader rw>rw, u >rw"]
  expect judged(lines) is :suspects([cycle]) and cycle.participants[1].wants.site == "u:2"
}

test "a task that has upgraded a lock still holds it shared" {
  expect suspects(["p: ( +a/s ?a +b )", "q: ( +b +a/s )", "w: ( +a )"])
    == ["p a>b, q b>a", "p a>b, q b>a, w >a"]
}

test "there's a suspect for each site of a writer, whatever the writers held there" {
  expect suspects([reader, "w: ( +rw@1 ) ( +x +rw@1 )", "v: ( +rw@1 ) ( +rw@2 )"])
    == ["reader rw>rw, w >rw", "reader rw>rw, v >rw"]
}

test "the option holds for every run" {
  expect suspects(["next", reader, "next", writer]) == ["reader rw>rw, writer >rw"]
}

test "a writer that no reader could wait behind doesn't call for a longer search" {
  lines: List<Text> = ["t: ( +a +b ) ( +b +c )", "u: ( +c +a )", "w: ( +a )"]
  expect judged(lines, 2) is :all_dismissed(_)
}
