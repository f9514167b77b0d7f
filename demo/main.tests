test "only the naive design could deadlock" {
  expect judge(:naive) is :suspects([cycle]) and cycle.participants.size == 3
  expect judge(:guarded) is :all_dismissed(_)
  expect judge(:backing_off) is :order(_)
  expect judge(:sorted) == :order(["ann", "bob", "cy"])
}
