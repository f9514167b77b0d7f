// The quick rule for guards. A request is isolated if one guard keeps it from waiting beside any
// other in its component. Code under one big lock may nest the rest in every order, and the search
// would try each pair of its links.

import ./deadlocks { share_a_guard }
import ./guards { Guards }
import ./locks { Hold, Request }

pub fn leave_out(take requests: List<read Request>, components: [u32]) -> List<read Request> {
  proved require every request in requests { request.wanted.lock < components.size }
  claim every request in result { requests.has(request) }
  claim every request in requests {
    result.has(request) or every other in requests {
      components[other.wanted.lock] != components[request.wanted.lock]
        or share_a_guard(request.held, other.held)
    }
  }

  var common = Map<u32, Guards>()
  for at, request in requests {
    invariant every done in requests[..at] {
      common.get(components[done.wanted.lock]) is some(shared) and shared.are_held_by(done.held)
    }

    own = Guards.of(request.held)
    edit so_far = common.get_or_insert(components[request.wanted.lock], own)
    so_far = so_far.common_with(own)
  }

  requests.retain(request => not is_guarded_by(request, common[components[request.wanted.lock]]))
  requests
}

fn is_guarded_by(request: Request, common: Guards) -> Bool {
  claim every held: List<Hold> {
    if result and common.are_held_by(held) { share_a_guard(request.held, held) }
  }

  Guards.of(request.held).exclude(common)
}
