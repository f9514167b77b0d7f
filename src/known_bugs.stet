// Tells the suspects that the user already knows from the new ones.

import ./links { Links }
import ./locks { SiteId, Step }

// A known bug's position in the user's list.
pub type BugId = Size

// The bugs that have each site. The list may have a bug for each of thousands of suspects.
pub type KnownBugs { by_site: Map<SiteId, Set<BugId>> }

pub fn KnownBugs.of(bugs: [List<SiteId>]) -> KnownBugs {
  var by_site = Map<SiteId, Set<BugId>>()
  for bug, sites in bugs {
    for site in sites { by_site.get_or_insert(site, Set()).add(bug) }
  }

  KnownBugs { by_site }
}

// Removes the suspects that a bug covers, and returns the bugs that covered any.
pub fn KnownBugs.set_aside(self, edit suspects: List<List<Step>>) -> Set<BugId> {
  var seen = Set<BugId>()
  if @by_site.is_empty() { return seen }

  // One bug may give countless suspects, but they share a few sets of sites.
  var is_known = Map<List<SiteId>, Bool>()
  suspects.retain(cycle => {
    sites = sites_of(cycle)
    not is_known.get_or_insert_by(sites, () => {
      covering = @having(sites)
      seen.extend(covering)
      not covering.is_empty()
    })
  })

  seen
}

// No new suspect is longer than this. A component has none if one bug has all of its sites. Only
// the bugs that were `seen` count, since one that covers no suspect has to change nothing.
pub fn KnownBugs.length_bound(self, links: Links, components: [u32], seen: Set<BugId>) -> Size {
  if seen.is_empty() { return links.length_bound }

  var bound: Size = 0
  for sites, longest in bounds_by_sites(links, components) {
    if not @having(sites).any(bug => seen.has(bug)) { bound = max(bound, longest) }
  }

  bound
}

// The bugs that have all of these sites.
fn KnownBugs.having(self, sites: [SiteId]) -> List<BugId> {
  proved require sites.size > 0

  var bugs_by_site = List<read Set<BugId>>()
  for site in sites { bugs_by_site.push(@by_site.get(site) else return []) }
  fewest = bugs_by_site.min_by(bugs => bugs.size) else never
  fewest.keys().filter(bug => bugs_by_site.all(bugs => bugs.has(bug)))
}

fn sites_of(cycle: [Step]) -> List<SiteId> {
  var sites = List<SiteId>()
  for step in cycle { sites.extend([step.link.held.site, step.link.wanted.site]) }
  sites.sort()
  sites.dedup()
  sites
}

// The sites of each component's links, and how long a suspect among those sites could be.
fn bounds_by_sites(links: Links, components: [u32]) -> Map<List<SiteId>, Size> {
  var by_component = Map<u32, Set<SiteId>>()
  for id in 0..links.count() {
    link = links.link(id)
    edit sites = by_component.get_or_insert(components[link.held.lock], Set())
    sites.add(link.held.site)
    sites.add(link.wanted.site)
  }

  var bounds = Map<List<SiteId>, Size>()
  for component, sites in by_component {
    edit bound = bounds.get_or_insert(sites.keys().sorted(), 0)
    bound = max(bound, links.length_bounds[component])
  }

  bounds
}
