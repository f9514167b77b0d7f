// The requests, and when each was made.
//
// A run with no starts or joins still counts against two requests being kept apart, and a later run
// may have some. So every making is kept, but one that repeats from run to run takes only a bit.

part proofs/makings

import ./deadlocks { are_the_same }
import ./locks { Hold, LockId, Request, SiteId, TaskId }
import ./timeline { RunId }

// The run in which a request was made, and its task's time in that run.
pub data Making { run: RunId, time: Size }

// Makings at one time, in some of the runs of one chunk. `runs` has a bit for each.
type Batch { time: Size, chunk: Chunk, runs: u64 }
  claim every bit in 0..64 {
    not has_bit(@runs, bit) or @chunk * 64 + bit <= Size.largest()
  }

// Runs are counted off in chunks of 64.
type Chunk = Int where 0 <= it <= Size.largest() / 64

pub type Makings {
  pub readonly requests: Set<Request> = Set(),

  // Each request's latest batch, at its position in `requests`.
  latest: List<Batch> = [],

  // The other batches, each with its request's position.
  earlier: List<(Size, Batch)> = [],
}
  claim @latest.size == @requests.size
  claim every (id, _) in @earlier { id < @requests.size }
  claim every request in @requests {
    any making: Making { @has(request, making) }
  }

pub fn Makings.new() -> Makings {
  claim result.requests.is_empty()

  Makings {}
}

pub fn Makings.add(edit self, take request: Request, making: Making) {
  claim @has_one_more(old request, making, old self)

  batch = Batch.of(making)
  id = @requests.position(request) else {
    @requests.put(request)
    @latest.push(batch)
    return
  }

  if @latest[id].merged_with(batch) is some(merged) {
    @latest[id] = merged
  } else {
    @earlier.push((id, replace(edit @latest[id], batch)))
  }
}

fn Batch.of(making: Making) -> Batch {
  claim every one: Making { result.has(one) == (one == making) }

  Batch { time: making.time, chunk: making.run / 64, runs: u64(1) << (making.run % 64) }
}

fn Batch.merged_with(self, other: Batch) -> Batch? {
  claim if result is some(merged) {
    every one: Making { merged.has(one) == (@has(one) or other.has(one)) }
  }

  if @time != other.time or @chunk != other.chunk { return none }
  Batch { ..self, runs: @runs | other.runs }
}

fn Batch.list(self) -> List<Making> {
  claim every making: Making { result.has(making) == @has(making) }

  var makings = List<Making>()
  for bit in 0..64 {
    invariant every making: Making {
      makings.has(making) == (@has(making) and making.run % 64 < bit)
    }

    if (@runs >> bit) & 1 == 1 { makings.push(Making { run: @chunk * 64 + bit, time: @time }) }
  }

  makings
}

spec fn Batch.has(self, making: Making) -> Bool {
  opaque
  making.time == @time and making.run / 64 == @chunk and has_bit(@runs, making.run % 64)
}

// Whether the request was made then, with its held locks in just this order.
pub spec fn Makings.has(self, request: Request, making: Making) -> Bool {
  @requests.position(request) is some(id)
    and (@latest[id].has(making)
      or any (owner, batch) in @earlier { owner == id and batch.has(making) })
}

// Whether this is `earlier`, with that making of that request.
pub spec fn Makings.has_one_more(self, request: Request, making: Making, earlier: Makings) -> Bool {
  every other: Request {
    @requests.has(other) == (other == request or earlier.requests.has(other))
      and every one: Making {
        @has(other, one) == ((other == request and one == making) or earlier.has(other, one))
      }
  }
}

// Finds a request's makings, along with those in which its held locks were taken in another order.
pub type MakingIndex { batches: Map<Identity, List<Batch>> = Map() }

// What requests have in common if they're the same. Each hold has whether it's shared.
data Identity { task: TaskId, held: List<(LockId, Bool, SiteId)>, wanted: Hold }

fn Identity.of(request: Request) -> Identity {
  claim result.is_of(request)

  var held = request.held.map(sortable)
  held.sort()
  held.dedup()
  Identity { task: request.task, held, wanted: request.wanted }
}

fn sortable(hold: Hold) -> (LockId, Bool, SiteId) { (hold.lock, hold.mode is :shared, hold.site) }

pub fn MakingIndex.of(makings: Makings) -> MakingIndex {
  claim result.is_of(makings)

  var index = MakingIndex {}
  for at, (id, batch) in makings.earlier {
    invariant every key: Identity, making: Making {
      index.has(key, making) == makings.has_among(key, making, at, 0)
    }

    index.add(makings.requests.key_at(id), batch)
  }

  for id, batch in makings.latest {
    invariant every key: Identity, making: Making {
      index.has(key, making) == makings.has_among(key, making, makings.earlier.size, id)
    }

    index.add(makings.requests.key_at(id), batch)
  }

  index
}

fn MakingIndex.add(edit self, request: Request, batch: Batch) {
  claim every key: Identity, making: Making {
    @has(key, making) == ((old self).has(key, making) or (key.is_of(request) and batch.has(making)))
  }

  @batches.get_or_insert(Identity.of(request), []).push(batch)
}

pub fn MakingIndex.get(self, request: Request) -> List<Making> {
  claim every makings: Makings, making: Making {
    if @is_of(makings) {
      result.has(making)
        == any same: Request { are_the_same(same, request) and makings.has(same, making) }
    }
  }

  batches = @batches.get(Identity.of(request)) else return []
  var found = List<Making>()
  for at, batch in batches {
    invariant every making: Making {
      found.has(making) == any done in batches[..at] { done.has(making) }
    }

    found.append(batch.list())
  }

  found
}
