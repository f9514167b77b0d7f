// Compares the package's verdict on a trace with the model's.

import nearmiss { Cycle, Participant, Verdict }
import ./model { Model, is_known }
import ./traces { Trace }

// Returns the verdict's kind, with the longest suspect's length and number of queued writers.
pub fn compare(trace: Trace, max_length: Int) -> Text {
  model = trace.model
  match trace.recorder.analyze(max_length) {
    :suspects(suspects) => {
      expect_suspects(suspects, model.suspects(max_length))
      longest = suspects[suspects.size - 1].participants
      queued = longest.count(one => one.is_queued())
      "suspects of {longest.size}{if queued > 0 { ", {queued} queued" } else { "" }}"
    }
    :order(order) => {
      expect not model.has_cycle()
      expect_order(order, model)
      "order"
    }
    :all_dismissed(example) => {
      expect not model.has_cycle()
      expect_rules_out_an_order(example, model)
      "all dismissed"
    }
    :inconclusive(unsearched) => {
      expect not model.has_cycle(max_length)
      expect_rules_out_an_order(unsearched.example, model)
      expect unsearched.length_needed > max_length
      expect compare(trace, unsearched.length_needed) != "inconclusive"
      "inconclusive"
    }
    :nothing_new(_) => panic("no bug is known")
  }
}

// Returns the verdict's kind, and whether a pass left longer known suspects unsearched.
pub fn compare_known(trace: Trace, max_length: Int, known_bugs: [List<Text>]) -> Text {
  plain = trace.recorder.analyze(max_length)
  verdict = trace.recorder.analyze(max_length, known_bugs)
  found = trace.model.suspects(max_length)
  used = known_bugs.filter(bug => found.any(suspect => is_known(suspect, [bug])))
  expect verdict == trace.recorder.analyze(max_length, used)
  if used.is_empty() {
    expect verdict == plain
    return "none known"
  }

  new = found.filter(suspect => not is_known(suspect, known_bugs))
  match verdict {
    :suspects(suspects) => {
      expect not new.is_empty()
      expect_suspects(suspects, new)
      expect plain is :suspects(all)
        and suspects == all.filter(it => not is_known(it.participants, known_bugs))
      "some new"
    }
    :nothing_new(count) => {
      of_any_length = trace.model.suspects(Int.max_value())
      expect of_any_length.all(suspect => is_known(suspect, known_bugs))
      expect count == Set.of(found.map(suspect => habit(suspect))).size
      if of_any_length.size > found.size { "longer ones known" } else { "nothing new" }
    }
    :inconclusive(unsearched) => {
      expect new.is_empty() and unsearched.length_needed > max_length
      expect_rules_out_an_order(unsearched.example, trace.model)
      settled = compare_known(trace, unsearched.length_needed, known_bugs)
      expect not settled.starts_with("inconclusive")
      "inconclusive, then {settled}"
    }
    :order(_) | :all_dismissed(_) => panic("there's a suspect")
  }
}

// A verdict without its tasks and examples. An order counts as every cycle's being dismissed.
pub fn gist(verdict: Verdict) -> Text {
  match verdict {
    :order(_) | :all_dismissed(_) => "all is well"
    :suspects(cycles) => "{cycles.map(cycle => habit(cycle.participants)).sorted()}"
    :inconclusive(rest) => "it needs {rest.length_needed}"
    :nothing_new(count) => "{count} known"
  }
}

// The habit of each suspect that the verdict lists, if it lists any.
pub fn habits(verdict: Verdict) -> Set<Text> {
  :suspects(cycles) = verdict else return Set()
  Set.of(cycles.map(cycle => habit(cycle.participants)))
}

// A cycle without its tasks, the same wherever it starts.
fn habit(cycle: [Participant]) -> Text {
  links = cycle.map(one => "{one.holds} > {one.wants}")
  turns = List.filled_by(links.size, at => (links[at..] + links[..at]).join(", "))
  turns.sorted()[0]
}

fn expect_suspects(suspects: [Cycle], wanted: [List<Participant>]) {
  found = suspects.map(suspect => habit(suspect.participants))
  expect found.sorted() == Set.of(wanted.map(cycle => habit(cycle))).keys().sorted()
  expect suspects.all(suspect => wanted.has(suspect.participants))
  expect suspects.map(suspect => suspect.participants.size).is_sorted()
}

fn expect_order(order: [Text], model: Model) {
  expect order.sorted() == model.locks().keys().sorted()
  for nesting in model.nestings() {
    held_at = order.find(nesting.holds.lock) else panic("it has every lock")
    expect order[held_at + 1..].has(nesting.wants.lock)
  }
}

fn expect_rules_out_an_order(cycle: Cycle, model: Model) {
  expect cycle.participants.size > 0
  for at, participant in cycle.participants {
    expect model.nestings().has(participant)
    expect participant.wants.lock
      == cycle.participants[(at + 1) % cycle.participants.size].holds.lock
  }
}
