import ./small_drives { Drive, SmallSpan, comes_before, possible_sets, timelines_of }
import ./stretches { Limits }

test "the nearest frame may be on either side, or at either end" {
  expect [0, 10, 14, 16, 20, 99].map(time => nearest([10, 20], time)) == [0, 0, 0, 1, 1, 1]
}

test "of two frames that are equally near, the earlier is taken" {
  expect nearest([0, 10, 20, 30], 15) == 1
}

test "the largest distances don't overflow" {
  last = Int.max_value()
  expect nearest([0, last], last / 2) == 0
  expect nearest([0, last], last / 2 + 1) == 1
}

// Returns the times in each set, with the first sensor as the anchor.
fn anchored(timelines: List<Timeline>, tolerance: Time, max_gap: Time = 250) -> List<List<Time>> {
  limits = Limits { tolerance, max_gap }
  sets = nearest_sets(timelines, stretches.choose_sets(timelines, limits), 0, tolerance)
  sets.map(set => List.filled_by(set.size, s => timelines[s][set[s]]))
}

test "two frames move together, where either alone would make the set too wide" {
  expect anchored([[100], [90, 145], [90, 145]], 50) == [[100, 90, 90]]
}

test "a frame that's nearest to two of the anchor's is used once" {
  expect anchored([[1000, 1040], [970, 1021, 1080, 1090]], 50) == [[1000, 1021], [1040, 1080]]
  expect anchored([[1000, 1040], [970, 1021]], 50) == [[1000, 970], [1040, 1021]]
}

test "a frame that gives way displaces its neighbors, and no others" {
  expect anchored([[10, 20, 30, 90], [15, 29, 40, 45, 90, 99]], 20)
    == [[10, 15], [20, 29], [30, 40], [90, 90]]
  expect anchored([[10, 70, 80, 90], [10, 20, 55, 71, 85]], 20)
    == [[10, 10], [70, 55], [80, 71], [90, 85]]
}

test "nearest frames on opposite sides don't make a set too wide" {
  expect anchored([[1000], [970, 1035, 1045], [1030], [999, 1040]], 50) == [[1000, 1035, 1030, 999]]
  expect anchored([[1000], [970], [965, 1030]], 50) == [[1000, 970, 965]]
  expect anchored([[1000], [970, 1035], [1030]], 60) == [[1000, 970, 1030]]
}

test "no frame gives way to keep a stretch going" {
  timelines: List<Timeline> = [[1000, 1100], [995, 1030, 1060, 1110, 1140], [1000, 1020, 1100]]
  expect anchored(timelines, 50, 115) == [[1000, 995, 1000], [1100, 1110, 1100]]
  expect anchored(timelines, 50, 114) == [[1000, 995, 1000], [1100, 1110, 1100]]
  expect anchored([[1000, 1100], [990, 1080, 1105]], 50, 110) == [[1000, 990], [1100, 1105]]
}

// The first set gives up 1035 for 995. Unlike 1120, that would be within the allowed gap of 995.
test "a set keeps its nearest frame, and doesn't take one that the set before gave up" {
  expect anchored([[1000, 1080], [995, 1035, 1120]], 50, 82) == [[1000, 995], [1080, 1120]]
}

test "two sets take their nearest frames, though those are more than the allowed gap apart" {
  expect anchored([[1000, 1100], [995, 1030, 1130]], 50, 110) == [[1000, 995], [1100, 1130]]
}

// A sensor's positions from the nearest to `time` to the furthest, with the earlier of two first.
fn by_nearness(times: Timeline, time: Time) -> List<Int> {
  List.filled_by(times.size, at => Int(at)).sorted_by(at => (times[at] - time).abs())
}

// No frame is in two sets, and no set is too wide.
fn are_matched(timelines: [Timeline], sets: [FrameSet], tolerance: Int) -> Bool {
  possible = possible_sets(timelines, tolerance)
  sets.all(set => possible.has(set))
    and every i in 1..sets.size { comes_before(sets[i - 1], sets[i]) }
}

test "the sets keep the rules, are never worse, and are the nearest if those are allowed" (
  drive: Drive,
  tolerance: SmallSpan,
  max_gap: SmallSpan,
) {
  timelines = timelines_of(drive)
  limits = Limits { tolerance, max_gap }
  plain = stretches.choose_sets(timelines, limits)
  for anchor in 0..timelines.size {
    sets = nearest_sets(timelines, plain, anchor, tolerance)
    expect are_matched(timelines, sets, tolerance)
    expect sets.map(set => set[anchor]) == plain.map(set => set[anchor])

    var wanted = List<FrameSet>()
    for i, set in sets {
      time = timelines[anchor][set[anchor]]
      wanted.push(timelines.map(times => by_nearness(times, time)[0]))
      for s, times in timelines {
        expect (times[set[s]] - time).abs() <= (times[plain[i][s]] - time).abs()
      }
    }

    if are_matched(timelines, wanted, tolerance) { expect sets == wanted }
  }
}

test "whatever the allowed gap, a frame gives way only as far as it has to" (
  drive: Drive,
  tolerance: SmallSpan,
  max_gap: SmallSpan,
) {
  timelines = timelines_of(drive)
  limits = Limits { tolerance, max_gap: each(max_gap, 250) }
  sets = nearest_sets(timelines, stretches.choose_sets(timelines, limits), 0, tolerance)
  for i, set in sets {
    for s, times in timelines {
      for nearer in by_nearness(times, timelines[0][set[0]]) {
        if nearer == set[s] { break }
        var other = copy sets
        other[i][s] = nearer
        expect not are_matched(timelines, other, tolerance)
      }
    }
  }
}
