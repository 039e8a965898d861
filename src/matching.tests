import ./small_drives { Drive, SmallSpan, longest_chain, possible_sets, timelines_of }

test "a set may span exactly the tolerance, and no more" {
  expect latest_sets([[100], [105], [110]], 10) == [[0, 0, 0]]
  expect latest_sets([[100], [105], [111]], 10) == []
}

test "a frame that fits two sets is used once" {
  expect latest_sets([[100], [95, 105]], 10) == [[0, 1]]
}

test "a sensor with no frames leaves no sets" { expect latest_sets([[1, 2], []], 10) == [] }

test "the largest times don't overflow" {
  last = Int.max_value()
  expect latest_sets([[0, last], [last - 1]], 1) == [[1, 0]]
  expect latest_sets([[0], [last]], last) == [[0, 0]]
}

test "no other matching has more sets" (drive: Drive, tolerance: SmallSpan) {
  timelines = timelines_of(drive)
  possible = possible_sets(timelines, tolerance)
  sets = latest_sets(timelines, tolerance)
  expect sets.all(set => possible.has(set))
  expect sets.size == longest_chain(possible)
}
