// Tells the suspects that the user already knows from the new ones.

part proofs/known_bugs

import ./deadlocks { is_covered_by, is_known }
import ./locks { SiteId, Step }

// A known bug's position in the user's list.
pub type BugId = Size

pub type KnownBugs {
  // The bugs that have each site. The list may have a bug for each of thousands of suspects.
  by_site: Map<SiteId, Set<BugId>>,
  pub readonly bugs: List<List<SiteId>>,
}
  claim every site: SiteId, bug: BugId {
    lists(@by_site, site, bug) == (bug < @bugs.size and @bugs[bug].has(site))
  }

pub fn KnownBugs.of(take bugs: List<List<SiteId>>) -> KnownBugs {
  claim identical(result.bugs, old bugs)

  var by_site = Map<SiteId, Set<BugId>>()
  for bug, sites in bugs {
    invariant every site: SiteId, done: BugId {
      lists(by_site, site, done) == (done < bug and bugs[done].has(site))
    }

    for at, added in sites {
      invariant every site: SiteId, done: BugId {
        lists(by_site, site, done)
          == ((done < bug and bugs[done].has(site)) or (done == bug and sites[..at].has(site)))
      }

      by_site.get_or_insert(added, Set()).add(bug)
    }
  }

  KnownBugs { by_site, bugs }
}

// The suspects that no bug covers, and the bugs that cover any of the others.
pub data Triage { new_suspects: List<List<Step>>, seen_bugs: Set<BugId> }

pub fn KnownBugs.set_aside(self, take suspects: List<List<Step>>) -> Triage {
  proved require every cycle in suspects { cycle.size > 0 }
  claim identical(result.new_suspects, (old suspects).filter(cycle => not is_known(cycle, @bugs)))
  claim every bug: BugId {
    result.seen_bugs.has(bug)
      == (bug < @bugs.size and any cycle in old suspects { is_covered_by(cycle, @bugs[bug]) })
  }

  claim if (old suspects).is_empty() or @bugs.is_empty() { result.seen_bugs.is_empty() }

  var seen = Set<BugId>(), covered = Set<List<SiteId>>()
  if @bugs.is_empty() { return Triage { new_suspects: suspects, seen_bugs: seen } }

  // One bug may give countless suspects, but they share a few sets of sites.
  site_sets = Set.of(suspects.map(cycle => sites_of(cycle))).into_list()
  for at, sites in site_sets {
    invariant every bug: BugId {
      seen.has(bug) == any done in site_sets[..at] { @has_all(bug, done) }
    }

    invariant every done in covered { @are_in_one(done) }
    invariant every done in site_sets[..at] { covered.has(done) or not @are_in_one(done) }

    covering = @having(sites)
    if not covering.is_empty() { covered.add(sites) }
    seen.extend(covering)
  }

  prove every cycle in suspects {
    site_sets.has(sites_of(cycle)) and every bug in 0..@bugs.size {
      @has_all(bug, sites_of(cycle)) == is_covered_by(cycle, @bugs[bug])
    }
  }

  prove every cycle in suspects { covered.has(sites_of(cycle)) == is_known(cycle, @bugs) }
  prove every sites in site_sets {
    any cycle in suspects { sites == sites_of(cycle) }
  }

  suspects.retain(cycle => not covered.has(sites_of(cycle)))
  Triage { new_suspects: suspects, seen_bugs: seen }
}

// The sites of each of these bugs.
pub fn KnownBugs.select(self, chosen: Set<BugId>) -> List<List<SiteId>> {
  proved require every bug in chosen { bug < @bugs.size }
  claim result.size == chosen.size and every bug in chosen { result.has(@bugs[bug]) }
  claim every sites in result {
    any bug in chosen { sites == @bugs[bug] }
  }

  chosen.map(bug => @bugs[bug])
}

// Whether a single bug has all of these sites.
pub fn KnownBugs.cover(self, sites: [SiteId]) -> Bool {
  claim result == @are_in_one(sites)

  if sites.is_empty() { not @bugs.is_empty() } else { not @having(sites).is_empty() }
}

// The bugs that have all of these sites.
fn KnownBugs.having(self, sites: [SiteId]) -> List<BugId> {
  proved require sites.size > 0
  claim every bug: BugId { result.has(bug) == @has_all(bug, sites) }
  claim result.is_empty() == not @are_in_one(sites)

  var bugs_by_site = List<read Set<BugId>>()
  for at, site in sites {
    invariant bugs_by_site.size == at and every done, bugs in bugs_by_site {
      every bug: BugId { bugs.has(bug) == lists(@by_site, sites[done], bug) }
    }

    bugs_by_site.push(@by_site.get(site) else return [])
  }

  fewest = bugs_by_site.min_by(bugs => bugs.size) else never
  fewest.keys().filter(bug => bugs_by_site.all(bugs => bugs.has(bug)))
}

pub fn sites_of(cycle: [Step]) -> List<SiteId> {
  claim are_sites_of(result, cycle)

  var sites = List<SiteId>()
  for at, step in cycle {
    invariant are_sites_of(sites, cycle[..at])

    sites.extend([step.link.held.site, step.link.wanted.site])
  }

  sites.sort()
  sites.dedup()
  sites
}
