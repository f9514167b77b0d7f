// Judges whether a search was long enough, or a longer suspect could still be new.

part proofs/doubt

import ./blocks { Block }
import ./deadlocks { is_covered_by, is_known, rules_out_an_order }
import ./example { find_example }
import ./known_bugs { KnownBugs }
import ./locks { SiteId, Step }
import ./search { is_suspect, shortest_search }
import ./survey { Survey, is_one_bug, longer_suspects_are_known }

// A cycle among links that may have a new suspect, and how long that suspect could be.
pub data Doubt { example: List<Step>, length_bound: Size }

// The longest search that's still needed after one of `max_length`, if these bugs are known.
pub fn find_doubt(take survey: Survey, max_length: Int, take bugs: List<List<SiteId>>) -> Doubt? {
  proved require max_length >= shortest_search
  claim every cycle: List<Step> {
    if is_suspect((old survey).links, cycle) and not is_known(cycle, old bugs) {
      cycle.size <= (result?.length_bound else max_length)
    }
  }

  claim if result is some(doubt) {
    doubt.length_bound > max_length
      and rules_out_an_order(doubt.example, (old survey).links.requests)
  }

  claim if result is some(doubt) {
    bears_out((old survey).refined_to(:fine), doubt, old bugs)
      and (old survey).refined_to(:fine).is_settled_by(doubt.length_bound, old bugs)
  }

  known = KnownBugs.of(bugs)
  proof longer_suspects_are_known(survey, max_length, known.bugs)

  // If the blocks are settled as they are, there's no need to refine them.
  _ = try longest_unsettled(survey, max_length, known)
  fine = survey.refined_to(:fine)
  proof longer_suspects_are_known(fine, max_length, known.bugs)
  block = try longest_unsettled(fine, max_length, known)
  proof longer_suspects_are_known(fine, block.length_bound, known.bugs)
  Doubt { example: find_example(block, fine.links, known), length_bound: block.length_bound }
}

// A block is settled if the search was long enough for it, or one bug has all of its sites.
fn longest_unsettled(survey: Survey, max_length: Int, known: KnownBugs) -> read Block? {
  from survey
  claim survey.is_settled_by(result?.length_bound else max_length, known.bugs)
  claim if result is some(block) {
    survey.blocks.has(block)
      and block.length_bound > max_length
      and not is_one_bug(block, survey.links, known.bugs)
  }

  // Countless blocks may have the same sites.
  var longest: read Block? = none, covered = Set<List<SiteId>>()
  for at, block in survey.blocks {
    invariant every sites in covered { known.are_in_one(sites) }
    invariant every done in survey.blocks[..at] {
      done.length_bound <= (longest?.length_bound else max_length)
        or is_one_bug(done, survey.links, known.bugs)
    }

    if block.length_bound <= (longest?.length_bound else max_length) { continue }
    sites = block.sites(survey.links)
    prove every id, bug in known.bugs {
      known.has_all(id, sites) == block.is_covered_by(bug, survey.links)
    }

    if covered.has(sites) or known.cover(sites) { covered.add(sites) } else { longest = block }
  }

  longest
}
