// Why the index finds just the makings of requests that are the same.

part of makings

pub spec fn MakingIndex.is_of(self, makings: Makings) -> Bool {
  opaque
  every key: Identity, making: Making {
    @has(key, making)
      == any request: Request { key.is_of(request) and makings.has(request, making) }
  }
}

spec fn MakingIndex.has(self, key: Identity, making: Making) -> Bool {
  @batches.get(key) is some(batches) and any batch in batches { batch.has(making) }
}

// Whether the making is in one of the first so many earlier batches, or latest ones.
spec fn Makings.has_among(self, key: Identity, making: Making, earlier: Int, latest: Int) -> Bool {
  (any at, (id, batch) in @earlier {
    at < earlier and key.is_of(@requests.key_at(id)) and batch.has(making)
  })
    or any id, batch in @latest {
      id < latest and key.is_of(@requests.key_at(id)) and batch.has(making)
    }
}

spec fn Identity.is_of(self, request: Request) -> Bool {
  opaque
  @task == request.task
    and @wanted == request.wanted
    and (every j in 0..@held.size {
      every i in 0..j { @held[i] < @held[j] }
    })
    and (every hold in request.held { @held.has(sortable(hold)) })
    and every entry in @held {
      any hold in request.held { sortable(hold) == entry }
    }
}

proof fn identity_tells_requests_apart(ours: Identity, a: Request, theirs: Identity, b: Request) {
  about ours.is_of(a), theirs.is_of(b)
  claim if ours.is_of(a) and theirs.is_of(b) { (ours == theirs) == are_the_same(a, b) }

  if ours.is_of(a) and theirs.is_of(b) and are_the_same(a, b) {
    same_members_sorted(ours.held, theirs.held, (x, y) => x < y)
  }
}

proof fn same_requests_share_an_identity(key: Identity, a: Request, b: Request) {
  about key.is_of(a), are_the_same(b, a)
  claim if key.is_of(a) and are_the_same(b, a) { key.is_of(b) }
}
