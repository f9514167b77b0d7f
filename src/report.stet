// What an analysis returns, in the user's own names.

import ./locks { Mode }

pub data Acquisition { lock: Text, mode: Mode, site: Text }

pub data Participant { task: Text, holds: Acquisition, wants: Acquisition }

// Each participant wants the lock that the next one holds, and the last wants the first one's.
pub data Cycle { participants: List<Participant> }

pub type Verdict =
  // Every lock that was seen, in an order that all the blocking nested acquisitions follow.
  | order(List<Text>)

  // The cycles that could deadlock, shortest first. There's at least one.
  | suspects(List<Cycle>)

  // There's no suspect within the chosen length, but this cycle rules out an order.
  | inconclusive(Cycle)
