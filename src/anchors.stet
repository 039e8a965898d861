// Pairs the frames of one sensor, the anchor, with the other sensors' nearest frames.
import ./matching {
  AnySets, FrameSet, Span, Time, Timeline, are_in_order, is_before, is_matched, is_matching,
}

part proofs/anchors

// Every earlier frame is further from `time` than the one at `position`, and no later one is
// nearer.
spec fn is_nearest(times: [Time], position: Int, time: Int) -> Bool {
  0 <= position < times.size and every other in 0..times.size {
    excess = (times[other] - time).abs() - (times[position] - time).abs()
    if other < position { excess > 0 } else { excess >= 0 }
  }
}

// For each of the anchor's frames in `plain`, `sets` has every sensor's nearest frame.
pub spec fn are_nearest(
  timelines: [Timeline],
  sets: [FrameSet],
  plain: [FrameSet],
  anchor: Int,
) -> Bool {
  sets.size == plain.size and every i, set in sets {
    set.size == timelines.size and every s, times in timelines {
      is_nearest(times, set[s], timelines[anchor][plain[i][anchor]])
    }
  }
}

// The set has the same frame of the anchor as `plain`, and none that's further from it.
pub spec fn is_no_worse(timelines: [Timeline], set: [Int], plain: [Int], anchor: Int) -> Bool {
  time = timelines[anchor][plain[anchor]]
  set.size == timelines.size and set[anchor] == plain[anchor] and every s, times in timelines {
    0 <= set[s] < times.size and (times[set[s]] - time).abs() <= (times[plain[s]] - time).abs()
  }
}

// Returns the position of the frame that's nearest to `time`, or of two, the earlier.
fn nearest(times: Timeline, time: Time) -> Int {
  proved require times.size > 0
  claim if matching.is_in_order(times) { is_nearest(times, result, time) }

  after = times.partition_point(each => each < time)
  if after == 0 { return 0 }
  if after < times.size and times[after] - time < time - times[after - 1] {
    after
  } else {
    after - 1
  }
}

// One of the set's frames isn't that sensor's nearest to the anchor's frame in the set.
pub spec fn lacks_nearest(timelines: [Timeline], set: [Int], anchor: Int) -> Bool {
  any s, times in timelines {
    not is_nearest(times, set[s], timelines[anchor][set[anchor]])
  }
}

// Returns each sensor's frame that's nearest to the anchor's frame in `set`.
fn nearest_frames(timelines: [Timeline], set: FrameSet, anchor: Int) -> FrameSet {
  proved require every times in timelines { times.size > 0 }

  timelines.map(times => nearest(times, timelines[anchor][set[anchor]]))
}

pub fn has_nearest_frames(timelines: [Timeline], set: FrameSet, anchor: Int) -> Bool {
  proved require 0 <= anchor < timelines.size and are_in_order(timelines)
  proved require set.size == timelines.size
    and every s, times in timelines { 0 <= set[s] < times.size }
  claim result == not lacks_nearest(timelines, set, anchor)

  set == nearest_frames(timelines, set, anchor)
}

// Returns the `plain` sets, which were chosen with no anchor, with the other sensors' frames moved
// to those nearest to the anchor's.
//
// The nearest frames can reuse a frame or make a set too wide. Where they do, one frame at a time
// gives way toward its plain one, which can never make it the worse of the two. Starting from the
// plain sets instead would get stuck wherever two frames can only move together.
pub fn nearest_sets(
  timelines: [Timeline],
  plain: [FrameSet],
  anchor: Int,
  tolerance: Span,
) -> List<FrameSet> {
  proved require 0 <= anchor < timelines.size and are_in_order(timelines)
  proved require is_matching(timelines, plain, tolerance)
  claim is_matching(timelines, result, tolerance)
  claim result.size == plain.size
  claim every i, set in result { is_no_worse(timelines, set, plain[i], anchor) }
  claim every wanted: AnySets {
    if are_nearest(timelines, wanted.sets, plain, anchor)
        and is_matching(timelines, wanted.sets, tolerance) {
      result == wanted.sets
    }
  }

  var sets = plain.map(set => nearest_frames(timelines, set, anchor))
  spec start = sets
  prove are_nearest(timelines, start, plain, anchor)
  prove every wanted: AnySets {
    if are_nearest(timelines, wanted.sets, plain, anchor) { wanted.sets == start }
  } by {
    nearest_are_unique(timelines, wanted.sets, start, plain, anchor)
  }

  var at = 0
  while at < sets.size {
    decreases (steps_between(sets, plain), sets.size - at)
    invariant sets.size == plain.size and 0 <= at <= sets.size
    invariant every i, set in sets { is_no_worse(timelines, set, plain[i], anchor) }
    invariant every i in 0..at { keeps_the_rules_at(timelines, sets, i, tolerance) }
    invariant if is_matching(timelines, start, tolerance) { sets == start }

    if (Draft { timelines, plain, sets, tolerance }).needed_move(at) is some(move) {
      spec unmoved = sets
      sets[move.set][move.sensor] = move.to
      proof move_takes_a_step(unmoved, sets, plain, move)
      at = move.set
    } else {
      at += 1
    }
  }

  proof neighbors_give_order(sets, sets.size)
  sets
}

// The sets as they stand, beside the plain ones.
data Draft { timelines: [Timeline], plain: [FrameSet], sets: [FrameSet], tolerance: Span }

// A new position for one sensor's frame in one set.
data Move { set: Int, sensor: Int, to: Int }

// Returns a move if the set at `at` breaks a rule, by itself or with the set before it.
fn Draft.needed_move(self, at: Int) -> Move? {
  proved require @is_valid() and 0 <= at < @sets.size
  claim (result is none) == keeps_the_rules_at(@timelines, @sets, at, @tolerance)
  claim if result is some(move) { move.set <= at and move.leads(@sets, @plain) }

  if at == 0 { return @narrow_span(at) }
  @separate_frames(at) else @narrow_span(at)
}

// No frame is used in two sets.
fn Draft.separate_frames(self, at: Int) -> Move? {
  proved require @is_valid() and 0 < at < @sets.size
  claim (result is none) == is_before(@sets[at - 1], @sets[at])
  claim if result is some(move) { move.set <= at and move.leads(@sets, @plain) }

  for sensor, taken in @sets[at - 1] {
    if taken < @sets[at][sensor] { continue }
    if taken > @plain[at - 1][sensor] { return @give_way(at - 1, sensor) }
    return Move { set: at, sensor, to: taken + 1 }
  }

  none
}

// No set spans more than the tolerance.
fn Draft.narrow_span(self, at: Int) -> Move? {
  proved require @is_valid() and 0 <= at < @sets.size
  claim (result is none) == is_matched(@timelines, @sets[at], @tolerance)
  claim if result is some(move) { move.set <= at and move.leads(@sets, @plain) }

  var earliest = 0, latest = 0
  for sensor in 0..@timelines.size {
    invariant every s in 0..sensor { @time(at, earliest) <= @time(at, s) <= @time(at, latest) }

    if @time(at, sensor) < @time(at, earliest) { earliest = sensor }
    if @time(at, sensor) > @time(at, latest) { latest = sensor }
  }

  if @time(at, latest) - @time(at, earliest) <= @tolerance { return none }
  @give_way(at, if @sets[at][latest] > @plain[at][latest] { latest } else { earliest })
}

// A plain frame is as late as the other sets allowed, so a later one goes straight back to it. An
// earlier one moves a step, which may be enough.
fn Draft.give_way(self, set: Int, sensor: Int) -> Move {
  Move { set, sensor, to: min(@sets[set][sensor] + 1, @plain[set][sensor]) }
}

fn Draft.time(self, set: Int, sensor: Int) -> Time { @timelines[sensor][@sets[set][sensor]] }
