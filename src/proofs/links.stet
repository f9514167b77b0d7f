// Why no link that a candidate made is left out.

part of links

// Whether each link is listed with some groups, and each of those is one request that made it.
spec fn are_sightings_in(
  sightings: Map<Link, List<(Int, GroupId)>>,
  requests: [read Request],
  groups: Groups,
) -> Bool {
  every link, by_task in sightings {
    by_task.size > 0 and every (_, part) in by_task {
      part < groups.count()
        and groups.requests(part).size == 1
        and requests.has(groups.requests(part)[0])
        and groups.requests(part)[0].makes(link)
    }
  }
}

// Whether each of the request's first `count` links is listed with it, if it's within a component.
spec fn are_all_sighted(
  request: Request,
  count: Int,
  components: [u32],
  sightings: Map<Link, List<(Int, GroupId)>>,
  groups: Groups,
) -> Bool {
  every at, link in request.links() {
    if at < count and components.get(link.held.lock) == components.get(link.wanted.lock) {
      sightings.get(link) is some(by_task)
        and any (_, part) in by_task { groups.requests(part) == [request] }
    }
  }
}

spec fn Links.lists(self, link: Link, request: Request) -> Bool {
  any entry in @entries {
    not entry.is_dropped and entry.link == link and @groups.requests(entry.group).has(request)
  }
}

proof fn sighted_step_is_kept(
  step: Step,
  components: [u32],
  sightings: Map<Link, List<(Int, GroupId)>>,
  singles: Groups,
  links: Links,
) {
  require step.request.makes(step.link)
  require components.get(step.link.held.lock) == components.get(step.link.wanted.lock)
  require are_all_sighted(step.request, step.request.links().size, components, sightings, singles)
  require every link, by_task in sightings {
    every (_, part) in by_task {
      singles.requests(part).size == 1 and links.lists(link, singles.requests(part)[0])
    }
  }

  claim links.has(step)

  prove step.request.links().has(step.link)
  prove sightings.get(step.link) is some(by_task)
    and any (_, part) in by_task { singles.requests(part) == [step.request] }
}
