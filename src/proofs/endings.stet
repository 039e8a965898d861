// Lemmas about a sensor's usual wait, and the sensors that fell silent after a stretch.
part of endings

proof fn middle_is_median(waits: [Int], sorted: [Int], middle: Int) {
  require is_permutation(waits, sorted), sorted.sorted((a, b) => a < b)
  require sorted.size == 0 or middle == sorted[(sorted.size - 1) / 2]
  claim is_median(middle, waits)

  if sorted.size > 0 {
    at = (sorted.size - 1) / 2
    count_join(sorted[..at], sorted[at..], wait => wait < middle)
    filter_all(sorted[..at + 1], wait => wait <= middle)
  }
}

proof fn first_silence_is_true(
  boundary: Boundary,
  waits: [Wait],
  silences: [Wait],
  also_silent: [Int],
) {
  require boundary.has_waits(waits), waits.sorted((a, b) => a.start < b.start)
  require silences == waits.filter(wait => wait.is_silence), silences.size > 0
  require also_silent == silences[1..].map(wait => wait.sensor)

  first = silences[0]
  claim boundary.has_wait(first)
    and boundary.has_silence(first.sensor, first.position)
    and first.loss is not none
  claim every s: Int {
    every position: Int {
      if boundary.has_silence(s, position) { first.start <= boundary.tracks[s].times[position] }
    }
  }

  claim every s: Int {
    also_silent.has(s) == (s != first.sensor and boundary.falls_silent(s))
  }

  // A silence outlasts the allowed gap, so a sensor has at most one.
  prove every wait in silences[1..] { wait.sensor != first.sensor }
}
