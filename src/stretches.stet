// Joins matched sets into stretches that have no long gap.
import ./matching {
  FrameSet, Span, Timeline, are_in_order, is_at_or_before, is_before, is_matched, is_matching,
}

pub data Limits { tolerance: Span, max_gap: Span }

// The positions of a stretch's first and last sets, in the list of all sets.
pub data Stretch { first: Int, last: Int }

// No sensor waits longer than `max_gap` from its frame in `set` to its frame in `next`.
pub spec fn is_in_time(timelines: [Timeline], set: [Int], next: [Int], max_gap: Int) -> Bool {
  every s in 0..timelines.size { timelines[s][next[s]] - timelines[s][set[s]] <= max_gap }
}

pub spec fn can_follow(timelines: [Timeline], set: [Int], next: [Int], limits: Limits) -> Bool {
  is_matched(timelines, next, limits.tolerance)
    and is_before(set, next)
    and is_in_time(timelines, set, next, limits.max_gap)
}

// Returns the position of the first frame that's more than `max_gap` after the one at `from`, or
// the timeline's size if there is none.
pub fn first_too_late(times: Timeline, from: Int, max_gap: Span) -> Int {
  require 0 <= from < times.size
  claim 0 <= result <= times.size
  claim if matching.is_in_order(times) {
    every i in 0..times.size { (i < result) == (times[i] - times[from] <= max_gap) }
  }

  times.partition_point(time => time - times[from] <= max_gap)
}

// Returns the latest set that can follow `set`, and isn't after `bound`.
fn latest_follower(
  timelines: [Timeline],
  set: FrameSet,
  bound: FrameSet,
  limits: Limits,
) -> FrameSet? {
  proved require timelines.size > 0 and are_in_order(timelines)
  proved require is_matched(timelines, set, limits.tolerance)
  proved require is_matched(timelines, bound, limits.tolerance) and is_before(set, bound)
  claim if result is some(next) {
    can_follow(timelines, set, next, limits) and is_at_or_before(next, bound)
  }

  claim every other: FrameSet {
    if can_follow(timelines, set, other, limits) { result is not none }
  }

  before = List.filled_by(
    timelines.size,
    s => min(bound[s] + 1, first_too_late(timelines[s], set[s], limits.max_gap)),
  )
  next = matching.latest_set(timelines, set, before, limits.tolerance)

  // The bound hides nothing: if any set can follow, so can one that's within the bound.
  prove every other: FrameSet {
    if can_follow(timelines, set, other, limits) { next is not none }
  } by {
    spec within = range_list(0, other.size).map(s => min(other[s], bound[s]))
    prove is_matched(timelines, within, limits.tolerance)
  }

  next
}

// Returns the sets, earliest first.
//
// Where a sensor has several frames within the tolerance, the wrong choice can open a gap that the
// recording doesn't have. So the latest sets only serve as bounds, and a set takes earlier frames
// where that lets it follow the one before. Staying within the bounds means that no set is lost.
pub fn choose_sets(timelines: [Timeline], limits: Limits) -> List<FrameSet> {
  proved require timelines.size > 0 and are_in_order(timelines)
  claim is_matching(timelines, result, limits.tolerance)
  claim every other: matching.AnySets {
    if is_matching(timelines, other.sets, limits.tolerance) { other.sets.size <= result.size }
  }

  claim every i in 1..result.size {
    follows_if_any_can(timelines, result[i - 1], result[i], limits)
  }

  claim every other: FrameSet {
    if result.size > 0 {
      not can_follow(timelines, result[result.size - 1], other, limits)
    }
  }

  bounds = matching.latest_sets(timelines, limits.tolerance)
  var sets = List<FrameSet>()
  for at, bound in bounds {
    // No set is after its bound, so the next bound is always left to fall back on.
    invariant every i in 0..at {
      is_matched(timelines, sets[i], limits.tolerance) and is_at_or_before(sets[i], bounds[i])
    }

    // No frame is used twice.
    invariant every j in 0..at {
      every i in 0..j { is_before(sets[i], sets[j]) }
    }

    next = if sets.last() is some(last) {
      latest_follower(timelines, last, bound, limits)
    } else {
      none
    }

    sets.push(next else bound)
  }

  proof nothing_follows_the_last(timelines, sets, limits)
  sets
}

// A set after the last would make a longer matching than the longest.
pub proof fn nothing_follows_the_last(timelines: [Timeline], sets: [FrameSet], limits: Limits) {
  require is_matching(timelines, sets, limits.tolerance)
  require every other: matching.AnySets {
    if is_matching(timelines, other.sets, limits.tolerance) { other.sets.size <= sets.size }
  }

  claim every other: FrameSet {
    if sets.size > 0 and can_follow(timelines, sets[sets.size - 1], other, limits) { false }
  } by {
    spec longer = matching.AnySets { sets: sets + [other] }
    prove is_matching(timelines, longer.sets, limits.tolerance)
  }
}

pub spec fn follows_if_any_can(
  timelines: [Timeline],
  set: [Int],
  next: [Int],
  limits: Limits,
) -> Bool {
  every other: FrameSet {
    if can_follow(timelines, set, other, limits) {
      is_in_time(timelines, set, next, limits.max_gap)
    }
  }
}

// There's a long gap after the set at `last`, or else it's the last of all and none could follow.
pub spec fn may_end(timelines: [Timeline], sets: [FrameSet], last: Int, limits: Limits) -> Bool {
  0 <= last < sets.size
    and if last + 1 < sets.size {
      not is_in_time(timelines, sets[last], sets[last + 1], limits.max_gap)
    } else {
      every next: FrameSet { not can_follow(timelines, sets[last], next, limits) }
    }
}

// Divides the sets into stretches, at each gap that's too long and nowhere else.
pub fn split(timelines: [Timeline], sets: [FrameSet], limits: Limits) -> List<Stretch> {
  proved require every set in sets { is_matched(timelines, set, limits.tolerance) }
  claim covers(result, sets.size)
  claim every stretch in result {
    every i in stretch.first..stretch.last {
      is_in_time(timelines, sets[i], sets[i + 1], limits.max_gap)
    }
  }

  claim every stretch in result {
    if stretch.last + 1 < sets.size {
      not is_in_time(timelines, sets[stretch.last], sets[stretch.last + 1], limits.max_gap)
    }
  }

  var stretches = List<Stretch>(), first = 0
  for last, set in sets {
    invariant first <= last and covers(stretches, first) and (last < sets.size or first == last)
    invariant every i in first..last { is_in_time(timelines, sets[i], sets[i + 1], limits.max_gap) }

    goes_on = sets.get(last + 1) is some(next)
      and every s, times in timelines { times[next[s]] - times[set[s]] <= limits.max_gap }
    if not goes_on {
      stretches.push(Stretch { first, last })
      first = last + 1
    }
  }

  stretches
}

// Each of `count` sets is in exactly one of the stretches, which are in order.
pub spec fn covers(stretches: [Stretch], count: Int) -> Bool {
  if stretches.size == 0 { return count == 0 }
  stretches[0].first == 0
    and stretches[stretches.size - 1].last == count - 1
    and (every stretch in stretches { 0 <= stretch.first <= stretch.last < count })
    and every i in 1..stretches.size { stretches[i].first == stretches[i - 1].last + 1 }
}
