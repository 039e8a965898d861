import ./small_drives { Drive, SmallSpan, comes_before, longest_chain, possible_sets, timelines_of }

// Returns the positions of each stretch's first and last sets.
fn stretches_of(timelines: List<Timeline>, tolerance: Span, max_gap: Span) -> List<(Int, Int)> {
  limits = Limits { tolerance, max_gap }
  sets = choose_sets(timelines, limits)
  split(timelines, sets, limits).map(stretch => (stretch.first, stretch.last))
}

test "a gap may be exactly the allowed one, and no longer" {
  expect stretches_of([[0, 100, 201, 301]], 0, 100) == [(0, 1), (2, 3)]
}

test "one sensor's gap ends a stretch, even if the sets are close" {
  expect stretches_of([[0, 110], [10, 100]], 10, 100) == [(0, 0), (1, 1)]
}

test "a spare frame within the tolerance doesn't open a gap" {
  expect stretches_of([[0, 90, 101, 200], [0, 100, 200]], 10, 105) == [(0, 2)]
  expect stretches_of([[0, 100, 110, 200], [0, 100, 200]], 10, 105) == [(0, 2)]
}

test "a stretch ends if every choice of frame opens a gap" {
  expect stretches_of([[0, 90, 110, 200], [0, 100, 200]], 10, 105) == [(0, 1), (2, 2)]
}

// The frames at 10, 20 and 10, then 50, 40 and 30, and then 90, 70 and 70 would make one stretch.
test "a stretch can end where another choice of its frames would have gone on" {
  expect stretches_of([[10, 50, 90], [20, 40, 70, 100], [10, 30, 70, 80]], 20, 40)
    == [(0, 0), (1, 2)]
}

test "no sets make no stretches" { expect stretches_of([[0], [50]], 10, 100) == [] }

test "stretches have all the sets, and end only where nothing can follow" (
  drive: Drive,
  tolerance: SmallSpan,
  max_gap: SmallSpan,
) {
  timelines = timelines_of(drive)
  limits = Limits { tolerance, max_gap }
  possible = possible_sets(timelines, tolerance)
  sets = choose_sets(timelines, limits)
  expect sets.size == longest_chain(possible)

  lasts = split(timelines, sets, limits).map(stretch => stretch.last)
  for at, set in sets {
    followers = possible.filter(
      next => comes_before(set, next)
        and every s, times in timelines { times[next[s]] - times[set[s]] <= max_gap }
    )
    if lasts.has(at) { expect followers == [] } else { expect followers.has(sets[at + 1]) }
  }
}
