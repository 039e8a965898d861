// Matches the sensors' frames into sets. It sees only times, all in one unit.

pub type Time = Int where it >= 0
pub type Span = Int where it >= 0

// The times of one sensor's sound frames, earliest first.
pub type Timeline = List<Time>

// One frame of each sensor, given by its position in that sensor's timeline.
pub type FrameSet = List<Int>

pub spec fn is_in_order(times: [Time]) -> Bool {
  every j in 0..times.size {
    every i in 0..j { times[i] < times[j] }
  }
}

pub spec fn are_in_order(timelines: [Timeline]) -> Bool {
  every times in timelines { is_in_order(times) }
}

// The set has a frame of every sensor, and no two of them are more than the tolerance apart.
pub spec fn is_matched(timelines: [Timeline], set: [Int], tolerance: Int) -> Bool {
  set.size == timelines.size
    and (every s in 0..set.size { 0 <= set[s] < timelines[s].size })
    and every a in 0..set.size {
      every b in 0..set.size { timelines[a][set[a]] - timelines[b][set[b]] <= tolerance }
    }
}

// Each sensor's position in `a` is before its position in `b`.
pub spec fn is_before(a: [Int], b: [Int]) -> Bool {
  a.size == b.size and every s in 0..a.size { a[s] < b[s] }
}

pub spec fn is_at_or_before(a: [Int], b: [Int]) -> Bool {
  a.size == b.size and every s in 0..a.size { a[s] <= b[s] }
}

// Returns the latest matched set whose positions are all after `after` and before `before`.
pub fn latest_set(
  timelines: [Timeline],
  after: [Int],
  before: [Int],
  tolerance: Span,
) -> FrameSet? {
  require timelines.size > 0, after.size == timelines.size, before.size == timelines.size
  require every s in 0..timelines.size { -1 <= after[s] and 0 <= before[s] <= timelines[s].size }
  claim if result is some(set) {
    is_matched(timelines, set, tolerance) and is_before(after, set) and is_before(set, before)
  }

  claim every other: FrameSet {
    if are_in_order(timelines)
        and is_matched(timelines, other, tolerance)
        and is_before(after, other)
        and is_before(other, before) {
      result is some(set) and is_at_or_before(other, set)
    }
  }

  var set = before.map(position => position - 1)
  loop {
    decreases set.sum(position => max(position + 1, 0))
    invariant is_before(set, before)
    invariant every other: FrameSet {
      if are_in_order(timelines)
          and is_matched(timelines, other, tolerance)
          and is_before(other, before) {
        is_at_or_before(other, set)
      }
    }

    var earliest = 0, latest = 0
    for s in 0..set.size {
      invariant every r in 0..s {
        after[r] < set[r]
          and timelines[earliest][set[earliest]]
            <= timelines[r][set[r]]
            <= timelines[latest][set[latest]]
      }

      if set[s] <= after[s] { return none }
      time = timelines[s][set[s]]
      if time < timelines[earliest][set[earliest]] { earliest = s }
      if time > timelines[latest][set[latest]] { latest = s }
    }

    if timelines[latest][set[latest]] - timelines[earliest][set[earliest]] <= tolerance {
      return set
    }

    // The earliest sensor has nothing later to offer, so the latest frame can't be in any set.
    set[latest] -= 1
  }
}

// Returns whether the frames make any set at all.
pub fn has_set(timelines: [Timeline], tolerance: Span) -> Bool {
  require timelines.size > 0
  claim if are_in_order(timelines) {
    result == any set: FrameSet { is_matched(timelines, set, tolerance) }
  }

  start = List.filled(timelines.size, -1)
  end = timelines.map(times => Int(times.size))
  latest_set(timelines, start, end, tolerance) is not none
}

// A list of sets for claims to range over. Unlike a list in code, it has no largest size.
pub spec data AnySets { sets: List<FrameSet> }

// Every set is matched, and each is before all that come later in the list.
pub spec fn is_matching(timelines: [Timeline], sets: [FrameSet], tolerance: Int) -> Bool {
  (every set in sets { is_matched(timelines, set, tolerance) }) and every j in 0..sets.size {
    every i in 0..j { is_before(sets[i], sets[j]) }
  }
}

// Returns as many sets as the frames can make, in order, with each one as late as it can be.
pub fn latest_sets(timelines: [Timeline], tolerance: Span) -> List<FrameSet> {
  require timelines.size > 0
  claim is_matching(timelines, result, tolerance)
  claim every other: AnySets {
    if are_in_order(timelines) and is_matching(timelines, other.sets, tolerance) {
      other.sets.size <= result.size
    }
  }

  start = List.filled(timelines.size, -1)
  var sets = List<FrameSet>(), before = timelines.map(times => Int(times.size))
  while latest_set(timelines, start, before, tolerance) is some(set) {
    decreases before[0]
    invariant every done in sets {
      is_matched(timelines, done, tolerance) and is_at_or_before(before, done)
    }

    invariant every j in 0..sets.size {
      every i in 0..j { is_before(sets[j], sets[i]) }
    }

    // Any other matching that's longer has a set left for this one to find.
    invariant every other: AnySets {
      if are_in_order(timelines)
          and is_matching(timelines, other.sets, tolerance)
          and other.sets.size > sets.size {
        is_before(other.sets[other.sets.size - 1 - sets.size], before)
      }
    }

    before = set
    sets.push(set)
  }

  sets.reversed()
}
