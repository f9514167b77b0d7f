// Why a dead end, which has nothing to wait for, is in no ring.

part of waits

pub spec fn Waits.is_in(self, groups: Groups) -> Bool {
  every _, listed in @obstacles {
    every group in listed { group < groups.count() }
  }
}

pub spec fn Waits.lists(self, obstacle: Access, request: Request, groups: Groups) -> Bool {
  any group in @get(obstacle) { groups.requests(group).has(request) }
}

// Whether the groups have each request that made one of these links.
spec fn stand_for(groups: [GroupId], ids: [LinkId], links: Links) -> Bool {
  opaque
  every id in ids {
    id < links.count() and every request in links.groups.requests(links.group(id)) {
      any group in groups { links.groups.requests(group).has(request) }
    }
  }
}

proof fn more_groups_change_no_list(links: Links, earlier: Links) {
  require links.extends(earlier)
  claim every groups: List<GroupId>, ids: List<LinkId> {
    if stand_for(groups, ids, earlier) { stand_for(groups, ids, links) }
  }
}

// Whether the request is in a ring whose steps are all listed.
pub spec fn Waits.is_in_a_ring(self, request: Request, groups: Groups) -> Bool {
  opaque
  any cycle: List<Step> {
    @has_ring(cycle, groups) and any step in cycle { step.request == request }
  }
}

pub spec fn Waits.has_ring(self, cycle: [Step], groups: Groups) -> Bool {
  is_ring(cycle, groups.timeline())
    and every step in cycle { @lists(step.link.obstacle(), step.request, groups) }
}

pub spec fn Waits.are_in_no_ring(self, dead_ends: Set<GroupId>, groups: Groups) -> Bool {
  every group in dead_ends {
    every request in groups.requests(group) { not @is_in_a_ring(request, groups) }
  }
}

// Whether the waiter could be held up by that holder of its lock, which has it in that mode.
spec fn Waits.can_wait_for(
  self,
  waiter: Request,
  holder: Request,
  mode: Mode,
  groups: Groups,
) -> Bool {
  can_wait_together(groups.timeline(), waiter, holder)
    and (waiter.wanted.mode is :exclusive or mode is :exclusive or any writer: Request {
      @lists(Access.in_queue(waiter.wanted.lock), writer, groups)
        and can_wait_together(groups.timeline(), writer, waiter)
        and can_wait_together(groups.timeline(), writer, holder)
    })
}

// Whether no ring leads from one of the waiters to one of the holders.
spec fn Waits.no_ring_leads(
  self,
  waiters: GroupId,
  holders: GroupId,
  mode: Mode,
  groups: Groups,
) -> Bool {
  every waiter in groups.requests(waiters) {
    every holder in groups.requests(holders) {
      waiter.wait() != groups.requests(waiters)[0].wait()
        or not @is_in_a_ring(holder, groups)
        or not @can_wait_for(waiter, holder, mode, groups)
    }
  }
}

// A request of a ring waits for a holder that's in the ring too.
proof fn ring_leads_to_a_holder(waits: Waits, request: Request, groups: Groups) {
  claim if waits.is_in_a_ring(request, groups) {
    (not request.is_queued and waits.leads_on(request, :exclusive, groups))
      or waits.leads_on(request, :shared, groups)
  }

  prove every cycle: List<Step> {
    every at, step in cycle {
      if waits.has_ring(cycle, groups) and step.request == request {
        (not request.is_queued and waits.leads_on(request, :exclusive, groups))
          or waits.leads_on(request, :shared, groups)
      }
    }
  } by {
    next = cycle[deadlocks.after(cycle, at)]
    holder = cycle[deadlocks.holder_after(cycle, at)]
    deadlocks.leads_to_a_holder(cycle, at)
    prove deadlocks.is_held_up_by(step.link, next.link)
    prove not next.link.is_queued() or deadlocks.is_held_up_by(next.link, holder.link)
    prove deadlocks.holder_after(cycle, at) != at
    prove waits.is_in_a_ring(holder.request, groups)
    prove waits.can_wait_for(request, holder.request, holder.link.held.mode, groups)
    prove waits.leads_on(request, holder.link.held.mode, groups)
  }
}

spec fn Waits.leads_on(self, waiter: Request, mode: Mode, groups: Groups) -> Bool {
  any holder: Request {
    @lists(Access { lock: waiter.wanted.lock, mode }, holder, groups)
      and @is_in_a_ring(holder, groups)
      and @can_wait_for(waiter, holder, mode, groups)
  }
}
