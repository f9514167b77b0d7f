// Records a nesting, for these tests and for the scripts in test/. It's here because test/ isn't
// published, and isn't a .tests file because a script can't import one.

import nearmiss { Mode, Recorder }

// The task takes the locks in turn, and then releases them all. It takes them at lines 1, 2 and so
// on of `site`, or with no site, all at "here".
pub fn nest(
  edit recorder: Recorder,
  task: Str,
  locks: [Text],
  site: Str? = none,
  mode: Mode = :exclusive,
) {
  for at, lock in locks {
    recorder.acquire(task, lock, if site is some(file) { "{file}:{at + 1}" } else { "here" }, mode)
  }

  for lock in reverse locks { recorder.release(task, lock) }
}

pub fn names(kind: Str, count: Size) -> List<Text> { List.filled_by(count, n => "{kind} {n}") }
