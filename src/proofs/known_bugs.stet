// The terms in which known bugs are shown to hide nothing new.

part of known_bugs

spec fn lists(by_site: Map<SiteId, Set<BugId>>, site: SiteId, bug: BugId) -> Bool {
  by_site.get(site) is some(bugs) and bugs.has(bug)
}

pub spec fn KnownBugs.has_all(self, bug: Int, sites: [SiteId]) -> Bool {
  0 <= bug < @bugs.size and every site in sites { @bugs[bug].has(site) }
}

pub spec fn KnownBugs.are_in_one(self, sites: [SiteId]) -> Bool {
  any bug: BugId { @has_all(bug, sites) }
}

// Whether they're just the sites that the cycle shows.
spec fn are_sites_of(sites: [SiteId], cycle: [Step]) -> Bool {
  is_covered_by(cycle, sites) and every site in sites {
    any step in cycle { site == step.link.held.site or site == step.link.wanted.site }
  }
}
