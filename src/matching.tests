test "a set may span exactly the tolerance, and no more" {
  expect latest_sets([[100], [105], [110]], 10) == [[0, 0, 0]]
  expect latest_sets([[100], [105], [111]], 10) == []
}

test "a frame that fits two sets is used once" {
  expect latest_sets([[100], [95, 105]], 10) == [[0, 1]]
}

test "a sensor with no frames leaves no sets" { expect latest_sets([[1, 2], []], 10) == [] }

test "the largest times don't overflow" {
  last = Int.max_value()
  expect latest_sets([[0, last], [last - 1]], 1) == [[1, 0]]
  expect latest_sets([[0], [last]], last) == [[0, 0]]
}

// Up to three sensors with a few frames each, so that every possible set can be tried.
type Step = Int where 1 <= it <= 9
type Steps = List<Step> where it.size <= 5
type Drive = List<Steps> where 1 <= it.size <= 3
type SmallSpan = Int where 0 <= it <= 12

fn timelines_of(drive: Drive) -> List<Timeline> {
  drive.map(steps => List.filled_by(steps.size, i => Time(steps[..i + 1].sum())))
}

// Every matched set, in an order in which none comes after one that it's before.
fn possible_sets(timelines: [Timeline], tolerance: Int) -> List<FrameSet> {
  var sets: List<FrameSet> = [[]]
  for times in timelines {
    sets = sets.flat_map(set => List.filled_by(times.size, position => set + [position]))
  }

  sets.filter(set => {
    times = List.filled_by(set.size, s => timelines[s][set[s]]).sorted()
    times[times.size - 1] - times[0] <= tolerance
  })
}

fn comes_before(a: [Int], b: [Int]) -> Bool {
  every s in 0..a.size { a[s] < b[s] }
}

fn longest_chain(sets: [FrameSet]) -> Int {
  var lengths = List<Int>()
  for j, set in sets {
    var length = 1
    for i in 0..j {
      if comes_before(sets[i], set) { length = max(length, lengths[i] + 1) }
    }

    lengths.push(length)
  }

  lengths.max() else 0
}

test "no other matching has more sets" (drive: Drive, tolerance: SmallSpan) {
  timelines = timelines_of(drive)
  possible = possible_sets(timelines, tolerance)
  sets = latest_sets(timelines, tolerance)
  expect sets.all(set => possible.has(set))
  expect sets.size == longest_chain(possible)
}
