// Works out which sensor ended a stretch, and how.
import ./frames { Reject }
import ./matching { FrameSet, Span, Time, Timeline }
import ./stretches { Limits }

part proofs/endings

pub type Cause =
  | rejected(Reject)  // It wrote this file where a sound frame was due.
  | missing           // It wrote nothing for a while.
  | stopped           // It wrote nothing, and never wrote another sound frame.
  | out_of_step       // It kept writing, but not when the others did.

// A cause that means that a frame was lost.
type Loss = Cause where it is not :out_of_step

// Sensors are given by their positions. `also_silent` has the others that fell silent too.
pub data Ending { sensor: Int, cause: Cause, also_silent: List<Int> }

// What's known about one sensor. `usual_wait` is the median time between its sound frames.
pub type Track { pub readonly times: Timeline, pub readonly rejects: List<Reject>, usual_wait: Int }
  claim matching.is_in_order(@times) and frames.are_sorted_rejects(@rejects)
  claim @usual_wait >= 0 and is_median(@usual_wait, waits_of(@times))
  claim @times.size < 2 or @usual_wait > 0

spec fn waits_of(times: [Time]) -> [Int] {
  range_list(1, times.size).map(i => times[i] - times[i - 1])
}

// Of two in the middle, it's the lower one.
spec fn is_median(middle: Int, waits: [Int]) -> Bool {
  waits.size == 0
    or 2 * waits.count(wait => wait < middle)
      < waits.size
      <= 2 * waits.count(wait => wait <= middle)
}

pub fn Track.new(times: Timeline, rejects: List<Reject>) -> Track {
  proved require matching.is_in_order(times) and frames.are_sorted_rejects(rejects)
  claim result.times == times and result.rejects == rejects

  var waits = List.filled_by(max(times.size - 1, 0), i => times[i + 1] - times[i])
  waits.sort()
  usual_wait = if waits.is_empty() { 0 } else { waits[(waits.size - 1) / 2] }
  proof middle_is_median(waits_of(times), waits, usual_wait)
  Track { times, rejects, usual_wait }
}

// The sensor has no sound frame in the allowed gap after the one at `position`.
spec fn Track.is_silent_after(self, position: Int, max_gap: Int) -> Bool {
  0 <= position < @times.size and not @times.any(time => 0 < time - @times[position] <= max_gap)
}

// The file is in the allowed gap after the frame at `position`, and before the next sound frame.
spec fn Track.is_due_after(self, position: Int, file: Reject, max_gap: Int) -> Bool {
  0 <= position < @times.size
    and 0 < file.time - @times[position] <= max_gap
    and not @times.any(time => @times[position] < time < file.time)
}

// After its frame at `position`, the sensor had this loss, or it lost nothing if that's none.
spec fn Track.shows(self, position: Int, loss: Cause?, max_gap: Int) -> Bool {
  if not (0 <= position < @times.size) { return false }
  has_reject = @rejects.any(file => @is_due_after(position, file, max_gap))
  is_last = position + 1 == @times.size
  is_late = @is_silent_after(position, max_gap)
    or 2 * (@times[position + 1] - @times[position]) > 3 * @usual_wait
  match loss {
    none => not has_reject and not is_late
    some(:rejected(file)) => @rejects.has(file)
      and @is_due_after(position, file, max_gap)
      and not @rejects.any(other => @times[position] < other.time < file.time)
    some(:stopped) => not has_reject and is_last
    some(:missing) => not has_reject and not is_last and is_late
    some(:out_of_step) => false
  }
}

// The time from one of a sensor's sound frames to its next.
data Wait {
  sensor: Int,
  position: Int,  // of the frame that it starts at
  start: Time,
  loss: Loss?,       // none if no frame was lost in it
  is_silence: Bool,  // longer than the allowed gap, or endless
  stray: Int,        // how far it is from the usual wait, or 0 if it's endless
}

// Blames the wait's sensor for the loss in it.
fn Wait.blame(self, take also_silent: List<Int> = []) -> Ending {
  cause = @loss else panic("only a wait with a loss is blamed")
  Ending { sensor: @sensor, cause, also_silent }
}

fn out_of_step(sensor: Int) -> Ending { Ending { sensor, cause: :out_of_step, also_silent: [] } }

fn Track.wait_after(self, sensor: Int, position: Int, max_gap: Int) -> Wait {
  proved require 0 <= position < @times.size and max_gap >= 0
  claim result.sensor == sensor and result.position == position and result.start == @times[position]
  claim result.is_silence == @is_silent_after(position, max_gap)
  claim @shows(position, result.loss, max_gap)

  start = @times[position]
  length = @times.get(position + 1).map(next => next - start)
  reach = if length is some(span) { min(span, max_gap) } else { max_gap }
  reject = @rejects.get(@rejects.partition_point(each => each.time <= start))
  is_silence = length is not some(span) or span > max_gap
  stray = if length is some(span) { span - @usual_wait } else { 0 }

  loss: Loss? = if reject is some(file) and file.time - start <= reach {
    :rejected(file)
  } else if length is none {
    :stopped
  } else if is_silence or stray > @usual_wait / 2 {
    :missing
  } else {
    none
  }

  Wait { sensor, position, start, loss, is_silence, stray: stray.abs() }
}

// Returns the times on either side of `time` at which a frame was due, or nothing if `time` isn't
// in a wait that ends. A wait is divided evenly, into steps that are about as long as the usual
// one.
fn Track.due_around(self, time: Time) -> List<Time> {
  after = @times.partition_point(each => each <= time)
  if after == 0 or after == @times.size { return [] }

  start = @times[after - 1]
  length = @times[after] - start
  steps = max(length.mul_div(1, @usual_wait, :half_down) else never, 1)
  step = (time - start).mul_div(steps, length, :floor) else never
  [step, step + 1].map(each => Time(start + (length.mul_div(each, steps, :floor) else never)))
}

// Returns the frames that the sensor would have had in the allowed gap after the one at `position`,
// if it had lost none. One that writes in bursts can seem to have lost millions, so this leaves out
// those that aren't next to one of the times in `near`.
fn Track.mended(self, position: Int, near: [Time], max_gap: Span) -> Timeline {
  proved require 0 <= position < @times.size

  from = @times[position]
  first = @rejects.partition_point(file => file.time <= from)
  end = @rejects.partition_point(file => file.time - from <= max_gap)
  rejected = @rejects[first..end].map(file => file.time)
  due = near.flat_map(time => @due_around(Time(from + (time - from).clamp(0, max_gap))))
  (rejected + due).filter(time => 0 < time - from <= max_gap).sorted()
}

// Where a stretch ended. `last` is its last set, and `next` is the next stretch's first.
pub data Boundary { tracks: [Track], last: [Int], next: [Int]?, limits: Limits }

pub spec fn Boundary.is_valid(self) -> Bool {
  @tracks.size > 0
    and @last.size == @tracks.size
    and (every s in 0..@tracks.size { 0 <= @last[s] < @tracks[s].times.size })
    and if @next is some(set) {
      matching.is_before(@last, set) and every s in 0..set.size { set[s] < @tracks[s].times.size }
    } else {
      true
    }
}

// The sensor's frame at `position` is its frame in the last set, or is in the allowed gap after
// that, and before the next stretch.
spec fn Boundary.has_frame(self, sensor: Int, position: Int) -> Bool {
  @is_valid()
    and 0 <= sensor < @tracks.size
    and @last[sensor] <= position < @tracks[sensor].times.size
    and @tracks[sensor].times[position] - @tracks[sensor].times[@last[sensor]] <= @limits.max_gap
    and if @next is some(set) { position < set[sensor] } else { true }
}

spec fn Boundary.has_silence(self, sensor: Int, position: Int) -> Bool {
  @has_frame(sensor, position) and @tracks[sensor].is_silent_after(position, @limits.max_gap)
}

spec fn Boundary.falls_silent(self, sensor: Int) -> Bool {
  any position: Int { @has_silence(sensor, position) }
}

// What's said of the blamed sensor happened. `out_of_step` says only that none fell silent.
pub spec fn Boundary.has_cause(self, ending: Ending) -> Bool {
  if not (0 <= ending.sensor < @tracks.size) { return false }
  if ending.cause is :out_of_step {
    return every s in 0..@tracks.size { not @falls_silent(s) }
  }

  any position: Int {
    @has_frame(ending.sensor, position)
      and @tracks[ending.sensor].shows(position, ending.cause, @limits.max_gap)
  }
}

// If any sensor fell silent, the blamed one was the first, and the cause is that silence's.
pub spec fn Boundary.blames_first_silence(self, ending: Ending) -> Bool {
  (every s in 0..@tracks.size { not @falls_silent(s) }) or any first: Int {
    @has_silence(ending.sensor, first)
      and @tracks[ending.sensor].shows(first, ending.cause, @limits.max_gap)
      and every s in 0..@tracks.size {
        every position: Int {
          if @has_silence(s, position) {
            @tracks[ending.sensor].times[first] <= @tracks[s].times[position]
          }
        }
      }
  }
}

// The other sensors that fell silent are all listed, and no others are.
pub spec fn Boundary.lists_the_silent(self, ending: Ending) -> Bool {
  every s: Int {
    ending.also_silent.has(s) == (s != ending.sensor and @falls_silent(s))
  }
}

// The sensor's frames in the last set and the next are further apart than the allowed gap.
pub spec fn Boundary.is_far_apart(self, sensor: Int) -> Bool {
  @is_valid()
    and 0 <= sensor < @tracks.size
    and @next is some(set)
    and @tracks[sensor].times[set[sensor]] - @tracks[sensor].times[@last[sensor]] > @limits.max_gap
}

// The sensor lost nothing after any of its frames that come before the position `end`.
spec fn Boundary.is_steady_until(self, sensor: Int, end: Int) -> Bool {
  every position in 0..end {
    if @has_frame(sensor, position) { @tracks[sensor].shows(position, none, @limits.max_gap) }
  }
}

// The cause is the sensor's first loss, or `out_of_step` if it had none.
spec fn Boundary.has_first_loss(self, sensor: Int, cause: Cause) -> Bool {
  if not (0 <= sensor < @tracks.size) { return false }
  if cause is :out_of_step { return @is_steady_until(sensor, @tracks[sensor].times.size) }
  any first: Int {
    @has_frame(sensor, first)
      and @tracks[sensor].shows(first, cause, @limits.max_gap)
      and @is_steady_until(sensor, first)
  }
}

// If no sensor fell silent, the blamed one is the first whose frames are too far apart.
pub spec fn Boundary.blames_first_far_apart(self, ending: Ending) -> Bool {
  (any s in 0..@tracks.size { @falls_silent(s) })
    or (@is_far_apart(ending.sensor)
      and (every s in 0..ending.sensor { not @is_far_apart(s) })
      and @has_first_loss(ending.sensor, ending.cause))
}

// A set could have followed the last one in time, which happens only with an anchor.
spec fn Boundary.could_go_on(self) -> Bool {
  @is_valid() and any set: FrameSet {
    stretches.can_follow(@tracks.map(track => track.times), @last, set, @limits)
  }
}

// Explains why the stretch ended.
//
// It takes the strongest evidence that there is, by the four steps in NOTES.md: a silence, then
// nearest frames that are too far apart, then a lost frame, and then a change of rhythm.
pub fn Boundary.explain(self) -> Ending {
  proved require @is_valid()
  proved require if @could_go_on() {
    any s in 0..@tracks.size { @is_far_apart(s) }
  }

  claim @has_cause(result)
  claim @blames_first_silence(result)
  claim @lists_the_silent(result)
  claim if @could_go_on() { @blames_first_far_apart(result) }

  waits = @waits()
  if @blame_silence(waits) is some(ending) { return ending }

  in_time = @frames_in_time()
  if @blame_far_apart(waits, in_time) is some(ending) { return ending }
  if @blame_loss(waits, in_time) is some(ending) { return ending }
  @blame_odd_one_out(waits, in_time)
}

// Step 1. Blames the first sensor to fall silent, if any did.
fn Boundary.blame_silence(self, waits: [Wait]) -> Ending? {
  proved require @has_waits(waits) and waits.sorted((a, b) => a.start < b.start)
  claim if result is some(ending) {
    @has_cause(ending) and @blames_first_silence(ending) and @lists_the_silent(ending)
  } else {
    every s: Int { not @falls_silent(s) }
  }

  silences = waits.filter(wait => wait.is_silence)
  first = try silences.first()
  also_silent = silences[1..].map(wait => wait.sensor)
  proof first_silence_is_true(self, waits, silences, also_silent)
  first.blame(also_silent)
}

// Step 2. If a set could have followed, it blames the first sensor whose frames in the last set and
// the next are too far apart.
fn Boundary.blame_far_apart(self, waits: [Wait], in_time: [Timeline]) -> Ending? {
  proved require @has_frames_in_time(in_time)
  proved require if @could_go_on() {
    any s in 0..@tracks.size { @is_far_apart(s) }
  }

  proved require @has_waits(waits) and waits.sorted((a, b) => a.start < b.start)
  claim (result is not none) == @could_go_on()
  claim if result is some(ending) {
    @is_far_apart(ending.sensor) and every s in 0..ending.sensor { not @is_far_apart(s) }
  }

  claim if result is some(ending) {
    @has_first_loss(ending.sensor, ending.cause) and ending.also_silent.is_empty()
  }

  proof followers_are_in_time(self, in_time)
  if not matching.has_set(in_time, @limits.tolerance) { return none }
  next = @next else panic("no set can follow the last stretch")
  apart = List.filled_by(@tracks.size, s => @tracks[s].times[next[s]] - @tracks[s].times[@last[s]])
  sensor =
    apart.find_where(span => span > @limits.max_gap) else panic("a stretch ends at a long gap")
  Ending { sensor, cause: @first_loss(sensor, waits) else :out_of_step, also_silent: [] }
}

fn Boundary.first_loss(self, sensor: Int, waits: [Wait]) -> Loss? {
  proved require 0 <= sensor < @tracks.size
  proved require @has_waits(waits) and waits.sorted((a, b) => a.start < b.start)
  claim @has_first_loss(sensor, result else :out_of_step)

  at = try waits.find_where(wait => wait.sensor == sensor and wait.loss is not none)
  proof steady_before_first_loss(self, waits, at)
  waits[at].loss
}

// Step 3. Blames the first sensor to lose a frame, of those whose losses cost the set.
fn Boundary.blame_loss(self, waits: [Wait], in_time: [Timeline]) -> Ending? {
  proved require @has_waits(waits) and @has_frames_in_time(in_time)
  claim if result is some(ending) { @has_cause(ending) and ending.also_silent.is_empty() }

  losses = waits.filter(wait => wait.loss is not none)
  lossy = Set.of(losses.map(wait => wait.sensor)).keys()

  // A lost frame is no explanation if the sensors that lost none didn't agree either.
  if not can_match_without(lossy, in_time, @limits) { return none }
  harmless = @harmless_among(lossy, in_time)
  first = try losses.first_where(wait => not harmless.has(wait.sensor))
  first.blame()
}

// Step 4. Blames a sensor without which the others agreed. If there are several, or none, it's the
// one whose wait strayed furthest.
fn Boundary.blame_odd_one_out(self, waits: [Wait], in_time: [Timeline]) -> Ending {
  is_odd_one_out = List.filled_by(@tracks.size, s => can_match_without([s], in_time, @limits))
  oddest = waits.max_by(wait => (is_odd_one_out[wait.sensor], wait.stray))
    else panic("each sensor has a wait after its frame in the last set")
  out_of_step(oddest.sensor)
}

// `in_time` has each sensor's frames that are in the allowed gap after its frame in the last set.
spec fn Boundary.has_frames_in_time(self, in_time: [Timeline]) -> Bool {
  @is_valid() and in_time.size == @tracks.size and every s, track in @tracks {
    from = @last[s]
    from + in_time[s].size < track.times.size
      and (every i, time in in_time[s] { time == track.times[from + 1 + i] })
      and every i, time in track.times {
        (i <= from + in_time[s].size) == (time - track.times[from] <= @limits.max_gap)
      }
  }
}

// Returns the frames that a set would have to be made of, to follow the last one.
fn Boundary.frames_in_time(self) -> List<Timeline> {
  proved require @is_valid()
  claim @has_frames_in_time(result)

  List.filled_by(@tracks.size, s => {
    times = @tracks[s].times
    copy times[@last[s] + 1..stretches.first_too_late(times, @last[s], @limits.max_gap)]
  })
}

// The waits are true, and there is one for each frame that's looked at.
spec fn Boundary.has_waits(self, waits: [Wait]) -> Bool {
  (every wait in waits { @has_wait(wait) })
    and waits.all_distinct(wait => (wait.sensor, wait.position))
    and every s: Int {
      every position: Int {
        if @has_frame(s, position) {
          waits.any(wait => wait.sensor == s and wait.position == position)
        }
      }
    }
}

spec fn Boundary.has_wait(self, wait: Wait) -> Bool {
  @has_frame(wait.sensor, wait.position)
    and wait.start == @tracks[wait.sensor].times[wait.position]
    and wait.is_silence == @has_silence(wait.sensor, wait.position)
    and @tracks[wait.sensor].shows(wait.position, wait.loss, @limits.max_gap)
}

// Returns the waits that began while a set could still have followed `last`, earliest first.
fn Boundary.waits(self) -> List<Wait> {
  proved require @is_valid()
  claim @has_waits(result) and result.sorted((a, b) => a.start < b.start)

  var waits = List<Wait>()
  for sensor, track in @tracks {
    too_late = stretches.first_too_late(track.times, @last[sensor], @limits.max_gap)
    end = if @next is some(set) { min(too_late, set[sensor]) } else { too_late }
    for position in @last[sensor]..end {
      invariant every wait in waits {
        @has_wait(wait)
          and (wait.sensor < sensor or (wait.sensor == sensor and wait.position < position))
      }

      invariant waits.all_distinct(wait => (wait.sensor, wait.position))
      invariant every s in 0..=sensor {
        every p: Int {
          if @has_frame(s, p) and (s < sensor or p < position) {
            waits.any(wait => wait.sensor == s and wait.position == p)
          }
        }
      }

      waits.push(track.wait_after(sensor, position, @limits.max_gap))
    }
  }

  waits.sort_by_int(wait => wait.start)
  waits
}

// Returns the sensors in `lossy` whose losses didn't cost the set, since it would have followed
// `last` if only the others had lost nothing. Where either of two could be cleared, the later in
// `lossy` is.
fn Boundary.harmless_among(self, lossy: [Int], in_time: [Timeline]) -> List<Int> {
  proved require @last.size == @tracks.size and in_time.size == @tracks.size
  proved require every s in lossy {
    0 <= s < @tracks.size and 0 <= @last[s] < @tracks[s].times.size
  }

  sound = in_time.flat_map(times => times)
  var timelines = copy in_time, harmless = List<Int>()
  for s in lossy {
    timelines[s] = @tracks[s].mended(@last[s], sound, @limits.max_gap)
  }

  for s in lossy.reversed() {
    mended = replace(edit timelines[s], in_time[s])
    if can_match_without([], timelines, @limits) { harmless.push(s) } else { timelines[s] = mended }
  }

  harmless
}

// Returns whether the other sensors' frames make a set.
fn can_match_without(left_out: [Int], timelines: [Timeline], limits: Limits) -> Bool {
  var others = List<Timeline>()
  for sensor, times in timelines {
    if not left_out.has(sensor) { others.push(times) }
  }

  others.is_empty() or matching.has_set(others, limits.tolerance)
}
