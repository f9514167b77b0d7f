// What an analysis returns, in the user's own names.

import ./locks { Mode }

pub data Acquisition { lock: Text, mode: Mode, site: Text }

// A holder, or a queued writer. That keeps new readers out as if it had the lock already, so its
// `holds` is the same as its `wants`.
pub data Participant { task: Text, holds: Acquisition, wants: Acquisition }

// Whether it's a writer that's queued for the lock that it `wants`. This isn't a field, because a
// new field would break the patterns in users' programs.
pub fn Participant.is_queued(self) -> Bool { @holds == @wants and @wants.mode is :exclusive }

// Each participant wants the lock that the next one holds, and the last wants the first one's.
pub data Cycle { participants: List<Participant> }

pub type Verdict =
  // Every lock that was seen, in an order that all the blocking nested acquisitions follow.
  | order(List<Text>)

  // The cycles that could deadlock and aren't known, shortest first. There's at least one.
  | suspects(List<Cycle>)

  // No cycle of any length could deadlock, but this one rules out an order.
  | all_dismissed(Cycle)

  // There's no order, and no new suspect within the chosen length, but there may be a longer one.
  | inconclusive(Unsearched)

  // No suspect of any length is new, and this many within the chosen length are known.
  | nothing_new(Int)

// A search up to `length_needed` would leave nothing new out. `example` rules out an order, and is
// among locks that need so long a search.
pub data Unsearched { example: Cycle, length_needed: Int }

pub Verdict is Shown {
  fn text(self) -> Text {
    match self {
      :order(locks) if locks.is_empty() => "No locks were seen."
      :order(locks) => "Every blocking acquisition follows this order: {locks.join(", ")}"
      :suspects(cycles) => {
        listed = cycles.map(cycle => "{cycle}").join("\n\n")
        "{cycles.size.with_noun("possible deadlock", "possible deadlocks")}:\n{listed}"
      }
      :all_dismissed(example) =>
        "Every cycle was dismissed, but this one rules out a lock order:\n{example}"
      :inconclusive(unsearched) => """
        This search can't rule out a longer suspect, of up to {unsearched.length_needed} tasks.
        This cycle rules out a lock order:
        {unsearched.example}
        """
      :nothing_new(count) => "Nothing new: {count.with_noun("known suspect", "known suspects")}."
    }
  }
}

pub Cycle is Shown {
  fn text(self) -> Text { @participants.map(one => "  {describe(one)}").join("\n") }
}

fn describe(one: Participant) -> Text {
  if one.is_queued() { return "{one.task} is queued for {one.wants}" }
  "{one.task} holds {one.holds} and wants {one.wants}"
}

pub Acquisition is Shown {
  fn text(self) -> Text { "{@lock} ({@mode.name}, at {@site})" }
}
