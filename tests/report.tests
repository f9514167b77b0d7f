import nearmiss
import ./scripts { recorded }

fn shown(lines: [Text]) -> Text { "{recorded(lines).analyze(max_length: 2)}" }

test "an order is shown on one line" {
  expect shown([]) == "No locks were seen."
  expect shown(["t: ( +a +b )"]) == "Every blocking acquisition follows this order: a, b"
}

test "each suspect is shown with its sites" {
  expect shown(["t: ( +a@1 +b@2 )", "u: ( +b/s@3 +a@4 ) ( +b@5 +a@6 )"]) == """
    2 possible deadlocks:
      t holds a (exclusive, at 1) and wants b (exclusive, at 2)
      u holds b (shared, at 3) and wants a (exclusive, at 4)

      t holds a (exclusive, at 1) and wants b (exclusive, at 2)
      u holds b (exclusive, at 5) and wants a (exclusive, at 6)
    """
}

test "a verdict with neither suspects nor an order says why" {
  expect shown(["t: ( +a/s@1 +a@2 )"]) == """
    Every cycle was dismissed, but this one rules out a lock order:
      t holds a (shared, at 1) and wants a (exclusive, at 2)
    """
  expect shown(["t: ( +a@1 +b@2 )", "u: ( +b@3 +c@4 )", "v: ( +c@5 +a@6 )"]) == """
    This search can't rule out a longer suspect, of up to 3 tasks.
    This cycle rules out a lock order:
      t holds a (exclusive, at 1) and wants b (exclusive, at 2)
      u holds b (exclusive, at 3) and wants c (exclusive, at 4)
      v holds c (exclusive, at 5) and wants a (exclusive, at 6)
    """
}

test "a repeated read is shown with the task's first hold" {
  verdict = recorded(["t: ( +a/s@1 ?a/s@2 +a/s@3 )"], prefers_writers: true).analyze(max_length: 2)
  expect "{verdict}" == """
    Every cycle was dismissed, but this one rules out a lock order:
      t holds a (shared, at 1) and wants a (shared, at 3)
    """
}

test "a refusal reads as a sentence in another package too" {
  _ = recorded(["t: -a"]) catch error {
    expect "{error}" == "task t releases a, which it doesn't hold"
    return
  }

  panic("it's refused")
}
