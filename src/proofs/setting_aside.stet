// What a list of known bugs can and can't do to a verdict.

part of nearmiss

// Whether a single known bug has every site that the suspect shows, in the user's own names.
spec fn is_listed(cycle: Cycle, known_bugs: [List<Text>]) -> Bool {
  any bug in known_bugs {
    every one in cycle.participants { bug.has(one.holds.site) and bug.has(one.wants.site) }
  }
}

// The list takes just the known suspects out of the verdict. If there are none, it changes nothing.
pub proof fn only_known_suspects_are_set_aside(
  recorder: Recorder,
  max_length: CycleLength,
  known_bugs: [List<Text>],
) {
  claim if recorder.analyze(max_length) returns plain
      and recorder.analyze(max_length, known_bugs) returns verdict {
    if plain is :suspects(all) {
      new = all.filter(cycle => not is_listed(cycle, known_bugs))
      if new.size > 0 {
        verdict is :suspects(cycles) and cycles == new
      } else {
        verdict is :inconclusive(_) or (verdict is :nothing_new(count) and count == all.size)
      }
    } else {
      verdict == plain
    }
  }

  if recorder.analyze(max_length) returns plain
      and recorder.analyze(max_length, known_bugs) returns verdict
      and LockGraph.of(recorder.locks.count(), recorder.requests()) returns nestings
      and recorder.survey(nestings) returns coarse
      and coarse.refined_to(stage_for(max_length)) returns survey
      and survey.find_suspects(max_length) returns found {
    no_bugs = recorder.number_sites([])
    bugs = recorder.number_sites(known_bugs)
    new = found.filter(steps => not is_known(steps, bugs))
    filter_all(found, steps => not is_known(steps, no_bugs))
    prove KnownBugs.of(no_bugs).set_aside(found).new_suspects == found
    prove KnownBugs.of(bugs).set_aside(found).new_suspects == new
    if plain is :suspects(all) {
      prove recorder.shows_each(all, found)
      prove (verdict is :suspects(_)) == (new.size > 0)
      names_agree_with_numbers(recorder, all, found, known_bugs)
      prove all.filter(cycle => not is_listed(cycle, known_bugs)).size == new.size
      if verdict is :suspects(cycles) {
        is_shown_one_way(
          recorder,
          cycles,
          all.filter(cycle => not is_listed(cycle, known_bugs)),
          new,
        )
      }
    } else if plain is :order(_) {
      prove verdict == plain
    } else {
      prove found.is_empty()
      prove verdict == plain
    }
  }
}

// If a search found just the suspects, then those that no bug covers are just the new ones.
proof fn new_suspects_are_the_rest(
  recorder: Recorder,
  found: [List<Step>],
  bugs: [List<SiteId>],
  max_length: Int,
) {
  require every at in 1..found.size { found[at - 1].size <= found[at].size }
  require every cycle in found {
    recorder.could_deadlock(cycle) and is_simple(cycle) and cycle.size <= max_length
  }

  require every cycle: List<Step> {
    if recorder.could_deadlock(cycle) and is_simple(cycle) and cycle.size <= max_length {
      any same in found { deadlocks.have_same_links(cycle, same) }
    }
  }

  spec new = found.filter(cycle => not is_known(cycle, bugs))
  claim every at in 1..new.size { new[at - 1].size <= new[at].size }
  claim every cycle in new {
    recorder.could_deadlock(cycle) and is_simple(cycle) and cycle.size <= max_length
  }

  claim every cycle: List<Step> {
    if recorder.is_new(cycle, bugs) and cycle.size <= max_length {
      any same in new { deadlocks.have_same_links(cycle, same) }
    }
  }

  stays_shortest_first(found, bugs)
}

proof fn stays_shortest_first(found: [List<Step>], bugs: [List<SiteId>]) {
  require every at in 1..found.size { found[at - 1].size <= found[at].size }
  decreases found.size

  spec new = found.filter(cycle => not is_known(cycle, bugs))
  claim every at in 1..new.size { new[at - 1].size <= new[at].size }
  claim every cycle in new { cycle.size <= found[found.size - 1].size }

  if found.size > 0 { stays_shortest_first(found[..found.size - 1], bugs) }
}

// It makes no difference whether the suspects are named before or after they're set aside.
proof fn names_agree_with_numbers(
  recorder: Recorder,
  cycles: [Cycle],
  found: [List<Step>],
  known_bugs: [List<Text>],
) {
  require recorder.shows_each(cycles, found)
  decreases found.size

  spec bugs = recorder.number_sites(known_bugs)
  claim recorder.shows_each(
    cycles.filter(cycle => not is_listed(cycle, known_bugs)),
    found.filter(steps => not is_known(steps, bugs)),
  )

  if found.size > 0 {
    last = found.size - 1
    names_agree_with_numbers(recorder, cycles[..last], found[..last], known_bugs)
    is_known_by_name(recorder, cycles[last], found[last], known_bugs)
  }
}

proof fn is_shown_one_way(recorder: Recorder, a: [Cycle], b: [Cycle], found: [List<Step>]) {
  require recorder.shows_each(a, found) and recorder.shows_each(b, found)
  claim a == b
}

proof fn is_known_by_name(
  recorder: Recorder,
  cycle: Cycle,
  steps: [Step],
  known_bugs: [List<Text>],
) {
  require recorder.shows(cycle, steps)

  spec bugs = recorder.number_sites(known_bugs)
  claim is_listed(cycle, known_bugs) == is_known(steps, bugs)

  prove every id, bug in known_bugs {
    every at, one in cycle.participants {
      bug.has(one.holds.site) == bugs[id].has(steps[at].link.held.site)
        and bug.has(one.wants.site) == bugs[id].has(steps[at].link.wanted.site)
    }
  }
}
