// The terms in which known bugs are shown to hide nothing new.

part of known_bugs

spec fn lists(by_site: Map<SiteId, Set<BugId>>, site: SiteId, bug: BugId) -> Bool {
  by_site.get(site) is some(bugs) and bugs.has(bug)
}

spec fn KnownBugs.has_all(self, bug: Int, sites: [SiteId]) -> Bool {
  0 <= bug < @bugs.size and every site in sites { @bugs[bug].has(site) }
}

spec fn KnownBugs.cover(self, sites: [SiteId]) -> Bool {
  any bug: BugId { @has_all(bug, sites) }
}

// Whether they're just the sites that the cycle shows.
spec fn are_sites_of(sites: [SiteId], cycle: [Step]) -> Bool {
  is_covered_by(cycle, sites) and every site in sites {
    any step in cycle { site == step.link.held.site or site == step.link.wanted.site }
  }
}

spec fn KnownBugs.are_settled(self, sites: [SiteId], seen: Set<BugId>) -> Bool {
  any bug in seen { @has_all(bug, sites) }
}

// Whether a search of this length leaves out only components that the bugs in `seen` settle.
spec fn KnownBugs.is_enough(
  self,
  length: Int,
  links: Links,
  bounds: Map<List<SiteId>, Size>,
  seen: Set<BugId>,
) -> Bool {
  if seen.is_empty() { return links.length_bound <= length }
  length >= 0 and every sites, longest in bounds { longest <= length or @are_settled(sites, seen) }
}

// A longer search sees more of the bugs, which can only shorten the length that's needed.
pub proof fn longer_search_needs_no_more(
  known: KnownBugs,
  links: Links,
  components: [u32],
  first: Int,
  second: Int,
) {
  require 2 <= first <= second and links.outgoing.size == components.size
  require every component in components { component < links.length_bounds.size }
  require every cycle: List<Step> {
    if is_suspect(links, cycle) {
      links.has_room_for(cycle, components) and cycle.size <= links.length_bound
    }
  }

  spec fewer = find_suspects(links, min(first, links.length_bound))
  spec more = find_suspects(links, min(second, links.length_bound))
  claim known.length_bound(links, components, known.set_aside(more).1)
    <= known.length_bound(links, components, known.set_aside(fewer).1)

  if find_suspects(links, min(first, links.length_bound)) returns earlier
      and find_suspects(links, min(second, links.length_bound)) returns later
      and known.set_aside(earlier) returns before
      and known.set_aside(later) returns after {
    prove every cycle in earlier {
      any same in later {
        every bug in known.bugs { is_covered_by(cycle, bug) == is_covered_by(same, bug) }
      }
    } by {
      prove is_wanted(links, cycle, min(second, links.length_bound))
      prove every same in later {
        if deadlocks.have_same_links(cycle, same) {
          every bug in known.bugs { is_covered_by(cycle, bug) == is_covered_by(same, bug) }
        }
      } by {
        deadlocks.same_links_have_same_sites(cycle, same)
      }
    }

    prove every bug in before.1 { after.1.has(bug) }
    if not before.1.is_empty() { prove after.1.has(before.1.key_at(0)) }
    if known.length_bound(links, components, before.1) returns needed
        and bounds_by_sites(links, components) returns bounds {
      prove known.is_enough(needed, links, bounds, before.1)
      prove known.is_enough(needed, links, bounds, after.1)
    }
  }
}
