// Tells the suspects that the user already knows from the new ones.

import ./locks { SiteId, Step }

// A known bug's position in the user's list.
pub type BugId = Size

// The bugs that have each site. The list may have a bug for each of thousands of suspects.
pub type KnownBugs { by_site: Map<SiteId, Set<BugId>> }

pub fn KnownBugs.of(bugs: [List<SiteId>]) -> KnownBugs {
  var by_site = Map<SiteId, Set<BugId>>()
  for bug, sites in bugs {
    for site in sites { by_site.get_or_insert(site, Set()).add(bug) }
  }

  KnownBugs { by_site }
}

// The suspects that no bug covers, in the same order.
pub fn KnownBugs.new_among(self, take suspects: List<List<Step>>) -> List<List<Step>> {
  if @by_site.is_empty() { return suspects }

  // One bug may give countless suspects, but they share a few sets of sites.
  var is_known = Map<List<SiteId>, Bool>()
  suspects.retain(cycle => {
    sites = sites_of(cycle)
    not is_known.get_or_insert_by(sites, () => not @having(sites).is_empty())
  })

  suspects
}

// The bugs that have all of these sites.
fn KnownBugs.having(self, sites: [SiteId]) -> List<BugId> {
  proved require sites.size > 0

  var bugs_by_site = List<read Set<BugId>>()
  for site in sites { bugs_by_site.push(@by_site.get(site) else return []) }
  fewest = bugs_by_site.min_by(bugs => bugs.size) else never
  fewest.keys().filter(bug => bugs_by_site.all(bugs => bugs.has(bug)))
}

fn sites_of(cycle: [Step]) -> List<SiteId> {
  var sites = List<SiteId>()
  for step in cycle { sites.extend([step.link.held.site, step.link.wanted.site]) }
  sites.sort()
  sites.dedup()
  sites
}
