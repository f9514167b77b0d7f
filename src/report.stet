// What an analysis returns, in the user's own names.

import ./locks { Mode }

pub data Acquisition { lock: Text, mode: Mode, site: Text }

pub data Participant { task: Text, holds: Acquisition, wants: Acquisition }

// Each participant wants the lock that the next one holds, and the last wants the first one's.
pub data Cycle { participants: List<Participant> }

pub type Verdict =
  // Every lock that was seen, in an order that all the blocking nested acquisitions follow.
  | order(List<Text>)

  // The cycles that could deadlock, shortest first. There's at least one.
  | suspects(List<Cycle>)

  // No cycle of any length could deadlock, but this one rules out an order.
  | all_dismissed(Cycle)

  // There's neither an order nor a suspect within the chosen length, and there may be a longer one.
  | inconclusive(Unsearched)

// `example` rules out an order. A search up to `length_needed` would leave no cycle out.
pub data Unsearched { example: Cycle, length_needed: Int }
