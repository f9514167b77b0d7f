// A short way to write traces in tests.

import nearmiss { Cycle, Mode, Recorder, Verdict }
import ./nesting { nest }

// Records lines such as "t: begin +a +b -b -a finish", or "next" for another run. `+a` acquires a,
// `?a` tries for it and succeeds, `!a` tries and fails, and `-a` releases it. `+a/s` is shared, and
// `+a@x` is at site x. `( … )` releases what was taken inside it. `>u` starts u, and `<u` joins it.
// `[a,b]@x` nests a and b, at sites x:1 and x:2, and releases both.
pub fn recorded(lines: [Text], prefers_writers: Bool = false) -> Recorder {
  var recorder = Recorder.new(prefers_writers)
  for line in lines {
    (task, words) = line.cut(':')
    if words is some(events) { record(edit recorder, task, events) } else { recorder.next_run() }
  }

  recorder
}

fn record(edit recorder: Recorder, task: Str, events: Str) {
  var taken = List<Str>()
  for word in events.words() {
    (rest, named_site) = word[1..].cut('@')
    (lock, shared_mark) = rest.cut('/')
    site = named_site else "here"
    mode: Mode = if shared_mark is none { :exclusive } else { :shared }
    match word[0] {
      'b' => recorder.begin(task)
      'f' => recorder.finish(task)
      '>' => recorder.start(task, rest)
      '<' => recorder.join(task, rest)
      '+' => recorder.acquire(task, lock, site, mode)
      '?' | '!' => recorder.try_acquire(task, lock, site, word[0] == '?', mode)
      '-' => recorder.release(task, lock)
      '[' => nest(
        edit recorder,
        task,
        rest.trim_suffix("]").split(',').map(it => Text(it)),
        named_site,
      )
      '(' => taken.clear()
      ')' => for held in reverse taken { recorder.release(task, held) }
      else => panic("an unknown event")
    }

    if word[0] is '+' | '?' { taken.push(lock) }
  }
}

pub fn judged(lines: [Text], max_length: Int = 4, prefers_writers: Bool = false) -> Verdict {
  recorded(lines, prefers_writers).analyze(max_length)
}

// The outline of each suspect. There are none only if the verdict is that every cycle was
// dismissed.
pub fn suspects(verdict: Verdict) -> List<Text> {
  match verdict {
    :suspects(cycles) => cycles.map(cycle => outline(cycle))
    :all_dismissed(_) => []
    :order(_) | :inconclusive(_) | :nothing_new(_) => panic("the verdict is: {verdict}")
  }
}

// A cycle as in "t a>b, u b>a@x", where u wants a at site x, and t was given no site. "w >a" is a
// writer that's queued for a.
pub fn outline(cycle: Cycle) -> Text {
  outlines = cycle.participants.map(one => {
    held = if one.is_queued() { "" } else { one.holds.lock }
    site = if one.wants.site == "here" { "" } else { "@{one.wants.site}" }
    "{one.task} {held}>{one.wants.lock}{site}"
  })

  outlines.join(", ")
}
