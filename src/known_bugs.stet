// Tells the suspects that the user already knows from the new ones.

part proofs/known_bugs

import ./deadlocks { is_covered_by, is_known }
import ./links { Links }
import ./locks { SiteId, Step }
import ./search { find_suspects, is_suspect, is_wanted }

// A known bug's position in the user's list.
pub type BugId = Size

pub type KnownBugs {
  // The bugs that have each site. The list may have a bug for each of thousands of suspects.
  by_site: Map<SiteId, Set<BugId>>,
  pub readonly bugs: List<List<SiteId>>,
}
  claim every site: SiteId, bug: BugId {
    lists(@by_site, site, bug) == (bug < @bugs.size and @bugs[bug].has(site))
  }

pub fn KnownBugs.of(take bugs: List<List<SiteId>>) -> KnownBugs {
  claim identical(result.bugs, old bugs)

  var by_site = Map<SiteId, Set<BugId>>()
  for bug, sites in bugs {
    invariant every site: SiteId, done: BugId {
      lists(by_site, site, done) == (done < bug and bugs[done].has(site))
    }

    for at, added in sites {
      invariant every site: SiteId, done: BugId {
        lists(by_site, site, done)
          == ((done < bug and bugs[done].has(site)) or (done == bug and sites[..at].has(site)))
      }

      by_site.get_or_insert(added, Set()).add(bug)
    }
  }

  KnownBugs { by_site, bugs }
}

// Returns the suspects that no bug covers, and the bugs that cover any of the others.
pub fn KnownBugs.set_aside(
  self,
  take suspects: List<List<Step>>,
) -> (List<List<Step>>, Set<BugId>) {
  proved require every cycle in suspects { cycle.size > 0 }
  claim identical(result.0, (old suspects).filter(cycle => not is_known(cycle, @bugs)))
  claim every bug: BugId {
    result.1.has(bug)
      == (bug < @bugs.size and any cycle in old suspects { is_covered_by(cycle, @bugs[bug]) })
  }

  claim if (old suspects).is_empty() or @bugs.is_empty() { result.1.is_empty() }

  var seen = Set<BugId>(), covered = Set<List<SiteId>>()
  if @bugs.is_empty() { return (suspects, seen) }

  // One bug may give countless suspects, but they share a few sets of sites.
  site_sets = Set.of(suspects.map(cycle => sites_of(cycle))).into_list()
  for at, sites in site_sets {
    invariant every bug: BugId {
      seen.has(bug) == any done in site_sets[..at] { @has_all(bug, done) }
    }

    invariant every done in covered { @cover(done) }
    invariant every done in site_sets[..at] { covered.has(done) or not @cover(done) }

    covering = @having(sites)
    if not covering.is_empty() { covered.add(sites) }
    seen.extend(covering)
  }

  prove every cycle in suspects {
    site_sets.has(sites_of(cycle)) and every bug in 0..@bugs.size {
      @has_all(bug, sites_of(cycle)) == is_covered_by(cycle, @bugs[bug])
    }
  }

  prove every cycle in suspects { covered.has(sites_of(cycle)) == is_known(cycle, @bugs) }
  prove every sites in site_sets {
    any cycle in suspects { sites == sites_of(cycle) }
  }

  suspects.retain(cycle => not covered.has(sites_of(cycle)))
  (suspects, seen)
}

// No new suspect is longer than this. A component has none if one bug has all of its sites. Only
// the bugs that were `seen` count, since one that covers no suspect has to change nothing.
pub fn KnownBugs.length_bound(self, links: Links, components: [u32], seen: Set<BugId>) -> Size {
  proved require links.outgoing.size == components.size
    and every component in components { component < links.length_bounds.size }
  claim result <= links.length_bound and (result == links.length_bound or not seen.is_empty())
  claim every cycle: List<Step> {
    if links.has_room_for(cycle, components) { cycle.size <= result or is_known(cycle, @bugs) }
  }

  claim every length: Int {
    (result <= length) == @is_enough(length, links, bounds_by_sites(links, components), seen)
  }

  if seen.is_empty() { return links.length_bound }

  var bound: Size = 0
  bounds = bounds_by_sites(links, components)
  for sites, longest in bounds {
    invariant bound <= links.length_bound
    invariant every done, its_longest in bounds {
      _rest.has(done) or its_longest <= bound or @are_settled(done, seen)
    }

    invariant bound == 0
      or any done, its_longest in bounds { its_longest == bound and not @are_settled(done, seen) }

    if not @having(sites).any(bug => seen.has(bug)) { bound = max(bound, longest) }
  }

  bound
}

// The bugs that have all of these sites.
fn KnownBugs.having(self, sites: [SiteId]) -> List<BugId> {
  proved require sites.size > 0
  claim every bug: BugId { result.has(bug) == @has_all(bug, sites) }
  claim result.is_empty() == not @cover(sites)

  var bugs_by_site = List<read Set<BugId>>()
  for at, site in sites {
    invariant bugs_by_site.size == at and every done, bugs in bugs_by_site {
      every bug: BugId { bugs.has(bug) == lists(@by_site, sites[done], bug) }
    }

    bugs_by_site.push(@by_site.get(site) else return [])
  }

  fewest = bugs_by_site.min_by(bugs => bugs.size) else never
  fewest.keys().filter(bug => bugs_by_site.all(bugs => bugs.has(bug)))
}

fn sites_of(cycle: [Step]) -> List<SiteId> {
  claim are_sites_of(result, cycle)

  var sites = List<SiteId>()
  for at, step in cycle {
    invariant are_sites_of(sites, cycle[..at])

    sites.extend([step.link.held.site, step.link.wanted.site])
  }

  sites.sort()
  sites.dedup()
  sites
}

// The sites of each component's links, and how long a suspect among those sites could be.
fn bounds_by_sites(links: Links, components: [u32]) -> Map<List<SiteId>, Size> {
  proved require links.outgoing.size == components.size
    and every component in components { component < links.length_bounds.size }
  claim every sites, longest in result { sites.size > 0 and longest <= links.length_bound }
  claim every cycle: List<Step> {
    if links.has_room_for(cycle, components) {
      any sites, longest in result { is_covered_by(cycle, sites) and cycle.size <= longest }
    }
  }

  var by_component = Map<u32, Set<SiteId>>()
  for id in 0..links.count() {
    invariant every component, sites in by_component {
      component < links.length_bounds.size and sites.size > 0
    }

    invariant every done in 0..id {
      link = links.link(done)
      by_component.get(components[link.held.lock]) is some(sites)
        and sites.has(link.held.site)
        and sites.has(link.wanted.site)
    }

    link = links.link(id)
    edit sites = by_component.get_or_insert(components[link.held.lock], Set())
    sites.add(link.held.site)
    sites.add(link.wanted.site)
  }

  var bounds = Map<List<SiteId>, Size>()
  for component, sites in by_component {
    invariant every listed, longest in bounds { listed.size > 0 and longest <= links.length_bound }
    invariant every done, its_sites in by_component {
      _rest.has(done) or any listed, longest in bounds {
        longest >= links.length_bounds[done] and every site in its_sites { listed.has(site) }
      }
    }

    edit bound = bounds.get_or_insert(sites.keys().sorted(), 0)
    bound = max(bound, links.length_bounds[component])
  }

  prove every cycle: List<Step> {
    if links.has_room_for(cycle, components) {
      any sites, longest in bounds { is_covered_by(cycle, sites) and cycle.size <= longest }
    }
  } by {
    component = components[cycle[0].link.held.lock]
    prove every step in cycle {
      by_component.get(component) is some(sites)
        and sites.has(step.link.held.site)
        and sites.has(step.link.wanted.site)
    } by {
      prove links.has(step) and components[step.link.held.lock] == component
    }

    prove by_component.has(component)
    prove any listed, longest in bounds {
      longest >= links.length_bounds[component]
        and every site in by_component[component] { listed.has(site) }
    }
  }

  bounds
}
