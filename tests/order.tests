import nearmiss
import ./scripts { judged, outline }

// The suggested order, or the cycle that rules one out.
fn order(lines: [Text], prefers_writers: Bool = false) -> Text {
  match judged(lines, max_length: 3, prefers_writers) {
    :order(locks) => locks.join(" ")
    :suspects(_) => "suspects"
    :all_dismissed(cycle) => "none: {outline(cycle)}"
    :inconclusive(_) => "inconclusive"
    :nothing_new(_) => panic("no bug is known")
  }
}

test "an empty trace has an empty order" { expect order([]) == "" }

test "the order has every lock, even one that was never nested or never won" {
  expect order(["t: ( +a ) ( +b ) !c"]) == "a b c"
}

test "one order agrees with all the tasks and runs" {
  expect order(["t: ( +c +d )", "u: ( +b/s +c/s )", "next", "t: ( +a +b )"]) == "a b c d"
}

test "hand-over-hand locking is ordered" {
  expect order(["u: ( +c ) ( +b )", "t: +a +b -a +c -b -c"]) == "a b c"
}

test "an attempt may go against the order" {
  expect order(["u: ( +b ?a ) ( +b !a )", "t: ( +a +b )"]) == "a b"
}

test "a lock that was won by an attempt comes before what's requested under it" {
  expect order(["u: ( +b )", "t: ( ?a +b )"]) == "a b"
}

test "taking a held lock again doesn't go against the order" {
  expect order(["t: ( +a +b +a )"]) == "a b"
}

test "reading a lock twice over doesn't rule out an order, even if another task writes it" {
  expect order(["t: ( +a/s +a/s )", "u: ( +a )"]) == "a"
}

test "if locks prefer writers, reading one twice over rules out an order, even with no writer" {
  expect order(["t: ( +a/s +a/s )", "u: ( +a/s +a/s )"], prefers_writers: true) == "none: t a>a"
  expect order(["t: ( ?a/s +a/s )"], prefers_writers: true) == "none: t a>a"
}

test "if locks prefer writers, a second read is still no wait as an attempt, or under a write" {
  expect order(["reader: ( +rw/s ?rw/s )", "writer: ( +rw )"], prefers_writers: true) == "rw"
  expect order(["reader: ( +rw +rw/s )", "writer: ( +rw )"], prefers_writers: true) == "rw"
  expect order(["t: ( +a +b +a/s +a/s +a )"], prefers_writers: true) == "a b"
}

test "a downgrade, recorded as a release and an attempt, doesn't go against the order" {
  expect order(["t: +a +b -a ?a/s", "u: ( +a/s )", "t: -b -a"]) == "a b"
}

test "no order is suggested against a nested acquisition, however harmless" {
  expect order(["t: ( +a +b ) ( +b +c ) ( +c +a )"]) == "none: t a>b, t b>c, t c>a"
  expect order(["t: ( +a/s +b/s )", "u: ( +b/s +a/s )"]) == "none: t a>b, u b>a"
  expect order(["t: ( +a/s +a )"]) == "none: t a>a"
}
