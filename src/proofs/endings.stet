// Lemmas about a sensor's usual wait, and the silences, losses and sets that can follow a stretch.
part of endings

proof fn middle_is_median(waits: [Int], sorted: [Int], middle: Int) {
  require is_permutation(waits, sorted), sorted.sorted((a, b) => a < b)
  require sorted.size == 0 or middle == sorted[(sorted.size - 1) / 2]
  claim is_median(middle, waits)

  if sorted.size > 0 {
    at = (sorted.size - 1) / 2
    count_join(sorted[..at], sorted[at..], wait => wait < middle)
    filter_all(sorted[..at + 1], wait => wait <= middle)
  }
}

proof fn first_silence_is_true(
  boundary: Boundary,
  waits: [Wait],
  silences: [Wait],
  also_silent: [Int],
) {
  require boundary.has_waits(waits), waits.sorted((a, b) => a.start < b.start)
  require silences == waits.filter(wait => wait.is_silence), silences.size > 0
  require also_silent == silences[1..].map(wait => wait.sensor)

  first = silences[0]
  claim boundary.has_wait(first)
    and boundary.has_silence(first.sensor, first.position)
    and first.loss is not none
  claim every s: Int {
    every position: Int {
      if boundary.has_silence(s, position) { first.start <= boundary.tracks[s].times[position] }
    }
  }

  claim every s: Int {
    also_silent.has(s) == (s != first.sensor and boundary.falls_silent(s))
  }

  // A silence outlasts the allowed gap, so a sensor has at most one.
  prove every wait in silences[1..] { wait.sensor != first.sensor }
}

// A sensor's earlier waits come earlier in the list, so none of them has a loss.
proof fn steady_before_first_loss(boundary: Boundary, waits: [Wait], at: Int) {
  require 0 <= at < waits.size
  require boundary.has_waits(waits), waits.sorted((a, b) => a.start < b.start)

  first = waits[at]

  require every i in 0..at { waits[i].sensor != first.sensor or waits[i].loss is none }

  claim boundary.has_wait(first) and boundary.is_steady_until(first.sensor, first.position)

  prove boundary.has_wait(first)

  prove every wait in waits {
    if wait.sensor == first.sensor and wait.position < first.position { wait.loss is none }
  }
}

// The sets that could follow are just those of the frames in time, with their positions shifted.
proof fn followers_are_in_time(boundary: Boundary, in_time: [Timeline]) {
  (last, limits) = (boundary.last, boundary.limits)
  timelines = boundary.tracks.map(track => track.times)
  has_set = any set: FrameSet { matching.is_matched(in_time, set, limits.tolerance) }

  require boundary.has_frames_in_time(in_time)

  claim matching.are_in_order(in_time)
  claim boundary.could_go_on() == has_set

  prove every set: FrameSet {
    if stretches.can_follow(timelines, last, set, limits) { has_set }
  } by {
    spec shifted = range_list(0, set.size).map(s => set[s] - last[s] - 1)
    prove matching.is_matched(in_time, shifted, limits.tolerance)
  }

  prove every set: FrameSet {
    if matching.is_matched(in_time, set, limits.tolerance) { boundary.could_go_on() }
  } by {
    spec shifted = range_list(0, set.size).map(s => set[s] + last[s] + 1)
    prove stretches.can_follow(timelines, last, shifted, limits)
  }
}
