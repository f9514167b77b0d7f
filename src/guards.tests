fn guards(held: [(LockId, Mode)]) -> Guards {
  Guards.of(held.map(((lock, mode)) => Hold { lock, mode, site: 0 }))
}

test "a lock that both hold is a guard, unless both share it" {
  writer = guards([(1, :exclusive), (2, :exclusive)])
  reader = guards([(1, :shared), (3, :exclusive)])
  expect writer.exclude(guards([(2, :exclusive)]))
  expect writer.exclude(reader) and reader.exclude(writer)
  expect not reader.exclude(guards([(1, :shared)]))
  expect not writer.exclude(guards([(3, :exclusive)]))
}

test "an upgraded lock guards as an exclusive one" {
  expect guards([(1, :shared), (1, :exclusive)]).exclude(guards([(1, :shared)]))
}

test "requests have a guard in common in the weaker of their modes" {
  a = guards([(1, :exclusive), (2, :exclusive), (3, :exclusive)])
  b = guards([(1, :exclusive), (2, :shared), (4, :exclusive)])
  expect a.common_with(b) == guards([(1, :exclusive), (2, :shared)])
}
