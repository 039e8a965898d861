// Works out which sensor ended a stretch, and how.
import ./frames { Reject }
import ./matching { FrameSet, Time, Timeline }
import ./stretches { Limits }

pub type Cause =
  | rejected(Reject)  // It wrote this file where a sound frame was due.
  | missing           // It wrote nothing for a while.
  | stopped           // It wrote nothing, and never wrote another sound frame.
  | out_of_step       // It kept writing, but not when the others did.

// Sensors are given by their positions. `also_silent` has the others that fell silent too.
pub data Ending { sensor: Int, cause: Cause, also_silent: List<Int> }

// What's known about one sensor. `usual_wait` is the median time between its sound frames.
pub type Track { times: Timeline, rejects: List<Reject>, usual_wait: Int }

pub fn Track.new(times: Timeline, rejects: List<Reject>) -> Track {
  waits = List.filled_by(max(times.size - 1, 0), i => times[i + 1] - times[i]).sorted()
  usual_wait = if waits.is_empty() { 0 } else { waits[(waits.size - 1) / 2] }
  Track { times, rejects, usual_wait }
}

// The time from one of a sensor's sound frames to its next.
data Wait {
  sensor: Int,
  start: Time,
  cause: Cause,      // the ending's cause, if this wait is to blame
  is_silence: Bool,  // longer than the allowed gap, or endless
  stray: Int,        // how far it is from the usual wait, or 0 if it's endless
}

fn Track.wait_after(self, sensor: Int, position: Int, max_gap: Int) -> Wait {
  start = @times[position]
  length = @times.get(position + 1).map(next => next - start)
  reach = if length is some(span) { min(span, max_gap) } else { max_gap }
  reject = @rejects.get(@rejects.partition_point(each => each.time <= start))
  is_silence = length is not some(span) or span > max_gap
  stray = if length is some(span) { span - @usual_wait } else { 0 }

  cause: Cause = if reject is some(file) and file.time - start <= reach {
    :rejected(file)
  } else if length is none {
    :stopped
  } else if is_silence or stray > @usual_wait / 2 {
    :missing
  } else {
    :out_of_step
  }

  Wait { sensor, start, cause, is_silence, stray: stray.abs() }
}

// Explains why nothing followed the set `last`. `next` is the next stretch's first set.
//
// It looks at the waits that began while a set could still have followed, and takes the strongest
// evidence that they have: a silence, then a lost frame, and then a change of rhythm.
pub fn explain(tracks: [Track], last: FrameSet, next: FrameSet?, limits: Limits) -> Ending {
  var waits = List<Wait>(), in_time = List<Timeline>()
  for sensor, track in tracks {
    too_late = stretches.first_too_late(track.times, last[sensor], limits.max_gap)
    in_time.push(track.times[last[sensor] + 1..too_late])
    end = if next is some(set) { min(too_late, set[sensor]) } else { too_late }
    for position in last[sensor]..end {
      waits.push(track.wait_after(sensor, position, limits.max_gap))
    }
  }

  waits.sort_by_int(wait => wait.start)
  silences = waits.filter(wait => wait.is_silence)
  if silences.first() is some(first) {
    also_silent = silences[1..].map(wait => wait.sensor)
    return Ending { sensor: first.sensor, cause: first.cause, also_silent }
  }

  // A lost frame is no explanation if the sensors that lost none didn't agree either.
  losses = waits.filter(wait => wait.cause is not :out_of_step)
  if losses.first() is some(first)
      and can_match_without(losses.map(wait => wait.sensor), in_time, limits) {
    return Ending { sensor: first.sensor, cause: first.cause, also_silent: [] }
  }

  is_odd_one_out = List.filled_by(tracks.size, s => can_match_without([s], in_time, limits))
  oddest = waits.max_by(wait => (is_odd_one_out[wait.sensor], wait.stray))
    else panic("each sensor has a wait after its frame in the last set")
  Ending { sensor: oddest.sensor, cause: :out_of_step, also_silent: [] }
}

// Returns whether the other sensors' frames make a set.
fn can_match_without(left_out: [Int], timelines: [Timeline], limits: Limits) -> Bool {
  var others = List<Timeline>()
  for sensor, times in timelines {
    if not left_out.has(sensor) { others.push(times) }
  }

  others.is_empty() or not matching.latest_sets(others, limits.tolerance).is_empty()
}
