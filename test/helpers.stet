// What the scripts here share. It has no `main`, so it isn't run as one. tests/ uses it too.

import nearmiss { Mode, Recorder, TraceError }
import tasks { Limits, StopReport }

// The task takes the locks in turn, and then releases them all. It takes them at lines 1, 2 and so
// on of `site`, or with no site, all at "here".
pub fn nest(
  edit recorder: Recorder,
  task: Str,
  locks: [Text],
  site: Str? = none,
  mode: Mode = :exclusive,
) {
  for at, lock in locks {
    recorder.acquire(task, lock, if site is some(file) { "{file}:{at + 1}" } else { "here" }, mode)
  }

  for lock in reverse locks { recorder.release(task, lock) }
}

pub fn names(kind: Str, count: Size) -> List<Text> { List.filled_by(count, n => "{kind} {n}") }

// Each takes a few seconds at most, so only a blowup would reach the limit.
pub fn timed(title: Str, scenario: fn() fails TraceError | StopReport) {
  start = Clock.monotonic()
  tasks.isolated(limits: Limits { cpu: :total(60s) }, () => scenario())
  Console.print("{title}: {Clock.monotonic() - start}")
}

pub fn check(is_right: Bool) {
  if not is_right { panic("the verdict is wrong") }
}
