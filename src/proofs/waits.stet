// Why a request that has nothing to wait for is in no ring.

part of waits

pub spec fn Waits.is_in(self, groups: Groups) -> Bool {
  every _, listed in @obstacles {
    every group in listed { group < groups.count() }
  }
}

pub spec fn Waits.lists(self, obstacle: Access, request: Request, groups: Groups) -> Bool {
  any group in @get(obstacle) { groups.requests(group).has(request) }
}

// Whether the request is in a ring whose steps are all listed.
pub spec fn Waits.is_needed(self, request: Request, groups: Groups) -> Bool {
  opaque
  any cycle: List<Step> {
    @has_ring(cycle, groups) and any step in cycle { step.request == request }
  }
}

pub spec fn Waits.has_ring(self, cycle: [Step], groups: Groups) -> Bool {
  is_ring(cycle, groups.timeline())
    and every step in cycle { @lists(step.link.obstacle(), step.request, groups) }
}

pub spec fn Waits.are_needless(self, dead: Set<GroupId>, groups: Groups) -> Bool {
  every group in dead {
    every request in groups.requests(group) { not @is_needed(request, groups) }
  }
}

// Whether the waiter could be held up by that holder of its lock, which has it in that mode.
spec fn Waits.can_wait_for(
  self,
  waiter: Request,
  holder: Request,
  mode: Mode,
  groups: Groups,
) -> Bool {
  can_wait_together(groups.timeline(), waiter, holder)
    and (waiter.wanted.mode is :exclusive or mode is :exclusive or any writer: Request {
      @lists(Access.in_queue(waiter.wanted.lock), writer, groups)
        and can_wait_together(groups.timeline(), writer, waiter)
        and can_wait_together(groups.timeline(), writer, holder)
    })
}

// Whether no ring leads from one of the waiters to one of the holders.
spec fn Waits.need_none_of(
  self,
  waiters: GroupId,
  holders: GroupId,
  mode: Mode,
  groups: Groups,
) -> Bool {
  every waiter in groups.requests(waiters) {
    every holder in groups.requests(holders) {
      waiter.wait() != groups.requests(waiters)[0].wait()
        or not @is_needed(holder, groups)
        or not @can_wait_for(waiter, holder, mode, groups)
    }
  }
}
