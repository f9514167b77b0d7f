// What the scripts here share. It has no `main`, so it isn't run as one.

import nearmiss { TraceError }
import tasks { Limits, StopReport }

// Each takes a few seconds at most, so only a blowup would reach the limit.
pub fn timed(title: Str, scenario: fn() fails TraceError | StopReport) {
  start = Clock.monotonic()
  tasks.isolated(limits: Limits { cpu: :total(60s) }, () => scenario())
  Console.print("{title}: {Clock.monotonic() - start}")
}

pub fn check(is_right: Bool) {
  if not is_right { panic("the verdict is wrong") }
}
