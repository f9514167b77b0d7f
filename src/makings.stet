// The requests, and when each was made.
//
// A run with no starts or joins still counts against two requests being kept apart, and a later run
// may have some. So every making is kept, but one that repeats from run to run takes only a bit.

import ./locks { Hold, LockId, Request, SiteId, TaskId }
import ./timeline { RunId }

// The run in which a request was made, and its task's time in that run.
pub data Making { run: RunId, time: Size }

// Makings at one time, in some of 64 neighboring runs. `runs` has a bit for each.
type Batch { time: Size, block: Block, runs: u64 }

type Block = Int where 0 <= it <= Int.max_value() / 64

pub type Makings {
  pub readonly requests: Set<Request> = Set(),

  // Each request's latest batch, at its position in `requests`.
  latest: List<Batch> = [],

  // The other batches, each with its request's position.
  earlier: List<(Size, Batch)> = [],
}
  claim @latest.size == @requests.size
  claim every (id, _) in @earlier { id < @requests.size }

pub fn Makings.new() -> Makings {
  claim result.requests.is_empty()

  Makings {}
}

pub fn Makings.add(edit self, take request: Request, making: Making) {
  claim @has_one_more(old request, making, old self)

  batch = Batch.of(making)
  id = @requests.position(request) else {
    @requests.put(request)
    @latest.push(batch)
    return
  }

  if @latest[id].merged_with(batch) is some(merged) {
    @latest[id] = merged
  } else {
    @earlier.push((id, replace(edit @latest[id], batch)))
  }
}

fn Batch.of(making: Making) -> Batch {
  claim every one: Making { result.has(one) == (one == making) }

  Batch { time: making.time, block: making.run / 64, runs: u64(1) << (making.run % 64) }
}

fn Batch.merged_with(self, other: Batch) -> Batch? {
  claim if result is some(merged) {
    every one: Making { merged.has(one) == (@has(one) or other.has(one)) }
  }

  if @time != other.time or @block != other.block { return none }
  Batch { ..self, runs: @runs | other.runs }
}

fn Batch.list(self) -> List<Making> {
  var makings = List<Making>()
  for bit in 0..64 {
    if (@runs >> bit) & 1 == 1 { makings.push(Making { run: @block * 64 + bit, time: @time }) }
  }

  makings
}

// Finds a request's makings, along with those in which its held locks were taken in another order.
pub type MakingIndex { batches: Map<Identity, List<Batch>> }

// What requests have in common if they're the same. Each hold has whether it's shared.
data Identity { task: TaskId, held: List<(LockId, Bool, SiteId)>, wanted: Hold }

fn Identity.of(request: Request) -> Identity {
  var held = request.held.map(hold => (hold.lock, hold.mode is :shared, hold.site))
  held.sort()
  held.dedup()
  Identity { task: request.task, held, wanted: request.wanted }
}

pub fn MakingIndex.of(makings: Makings) -> MakingIndex {
  var batches = Map<Identity, List<Batch>>()
  for (id, batch) in makings.earlier {
    batches.get_or_insert(Identity.of(makings.requests.key_at(id)), []).push(batch)
  }

  for id, batch in makings.latest {
    batches.get_or_insert(Identity.of(makings.requests.key_at(id)), []).push(batch)
  }

  MakingIndex { batches }
}

pub fn MakingIndex.get(self, request: Request) -> List<Making> {
  batches = @batches.get(Identity.of(request)) else return []
  batches.flat_map(batch => batch.list())
}

spec fn Batch.has(self, making: Making) -> Bool {
  opaque
  making.time == @time and making.run / 64 == @block and has_bit(@runs, making.run % 64)
}

// Whether the request was made then, with its held locks in just this order.
pub spec fn Makings.has(self, request: Request, making: Making) -> Bool {
  @requests.position(request) is some(id)
    and (@latest[id].has(making)
      or any (owner, batch) in @earlier { owner == id and batch.has(making) })
}

// Whether this is `earlier`, with that making of that request.
pub spec fn Makings.has_one_more(self, request: Request, making: Making, earlier: Makings) -> Bool {
  every other: Request {
    @requests.has(other) == (other == request or earlier.requests.has(other))
      and every one: Making {
        @has(other, one) == ((other == request and one == making) or earlier.has(other, one))
      }
  }
}
