import ./samples { house_with }

test "jobs cost money, and undoing one restores a window that it split" {
  var draft = Draft(house_with("n1+n2+n3"))
  draft.order([:open(3), :merge(2)])
  draft.order([:brick(1)])
  expect draft.home == house_with("n1 n3+n4") and draft.cost() == 6
  draft.undo()
  expect draft.home == house_with("n1+n2+n3+n4") and draft.cost() == 5
}

test "an order with a bad job, or with too many, changes nothing" {
  var draft = Draft(house_with("n1"))
  expect draft.order([:open(1), :open(0)]) fails Refusal { reason: "n1 is already open." }
  expect draft.undo() fails Refusal { .. }
  draft.order([:open(1), :open(2), :open(3), :open(4)])
  expect draft.order([:brick(1), :brick(2)]) fails Refusal { .. }
  draft.order([:brick(0)])
  expect draft.home == house_with("n2 n3 n4 n5")
}

test "undoing every job leaves the house as it was" (jobs: List<Job>) {
  start = house_with("n1+n2 n3 e2 e3+e4+e5 s1 w6")
  var draft = Draft(start)
  for job in jobs {
    draft.order([job]) catch _ {}
  }

  while not draft.jobs.is_empty() { draft.undo() }
  expect draft.home == start and draft.cost() == 0
}
