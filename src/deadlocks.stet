// What a possible deadlock is, in the words of SPEC.md and NOTES.md. The claims judge the analysis
// by these terms, so they must call none of its code.

import ./locks { Hold, Request, TaskId }
import ./timeline { RunId, Timeline }

// Whether two tasks couldn't both have these, or one would wait for the other's.
pub spec fn clash(a: Hold, b: Hold) -> Bool {
  a.lock == b.lock and not (a.mode is :shared and b.mode is :shared)
}

pub spec fn share_a_guard(a: [Hold], b: [Hold]) -> Bool {
  any ours in a {
    any theirs in b { clash(ours, theirs) }
  }
}

// They shared a run, and in each run that they shared, one finished before the other began.
pub spec fn ran_in_turn(timeline: Timeline, a: TaskId, b: TaskId) -> Bool {
  have_met = any run: RunId {
    timeline.span(a, run) is not none and timeline.span(b, run) is not none
  }

  have_met and every run: RunId {
    if timeline.span(a, run) is not none and timeline.span(b, run) is not none {
      timeline.finished_before(a, b, run) or timeline.finished_before(b, a, run)
    }
  }
}

pub spec fn can_wait_together(timeline: Timeline, a: Request, b: Request) -> Bool {
  opaque
  a.task != b.task
    and not share_a_guard(a.held, b.held)
    and not ran_in_turn(timeline, a.task, b.task)
}

pub proof fn waiting_together_is_mutual(timeline: Timeline, a: Request, b: Request) {
  claim can_wait_together(timeline, a, b) == can_wait_together(timeline, b, a)
}

pub spec fn can_all_wait(timeline: Timeline, requests: [Request]) -> Bool {
  every i in 0..requests.size {
    every j in 0..requests.size {
      i == j or can_wait_together(timeline, requests[i], requests[j])
    }
  }
}
