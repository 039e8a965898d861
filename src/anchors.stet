// Pairs the frames of one sensor, the anchor, with the other sensors' nearest frames.
import ./matching { FrameSet, Time, Timeline }
import ./stretches { Limits }

// Returns the position of the frame that's nearest to `time`, or of two, the earlier.
fn nearest(times: Timeline, time: Time) -> Int {
  require times.size > 0

  after = times.partition_point(each => each < time)
  if after == 0 { return 0 }
  if after < times.size and times[after] - time < time - times[after - 1] {
    after
  } else {
    after - 1
  }
}

// Returns the `plain` sets, which were chosen with no anchor, with the other sensors' frames moved
// to those nearest to the anchor's.
//
// The nearest frames can break rules that the plain ones keep. Where they do, one frame at a time
// gives way toward its plain one, which can never make it the worse of the two. Starting from the
// plain sets instead would get stuck wherever two frames can only move together.
pub fn nearest_sets(
  timelines: [Timeline],
  plain: [FrameSet],
  anchor: Int,
  limits: Limits,
) -> List<FrameSet> {
  var sets =
    plain.map(set => timelines.map(times => nearest(times, timelines[anchor][set[anchor]])))
  var at = 0
  while at < sets.size {
    if (Draft { timelines, plain, sets, limits }).needed_move(at) is some(move) {
      sets[move.set][move.sensor] = move.to
      at = move.set
    } else {
      at += 1
    }
  }

  sets
}

// The sets as they stand, beside the plain ones.
data Draft { timelines: [Timeline], plain: [FrameSet], sets: [FrameSet], limits: Limits }

// A new position for one sensor's frame in one set.
data Move { set: Int, sensor: Int, to: Int }

// Returns a move if the set at `at` breaks a rule, by itself or with the set before it.
fn Draft.needed_move(self, at: Int) -> Move? {
  if at == 0 { return @narrow_span(at) }
  @separate_frames(at) else @narrow_span(at) else @close_gap(at)
}

// No frame is used in two sets.
fn Draft.separate_frames(self, at: Int) -> Move? {
  for sensor, taken in @sets[at - 1] {
    if taken < @sets[at][sensor] { continue }
    if taken > @plain[at - 1][sensor] { return @give_way(at - 1, sensor) }
    return Move { set: at, sensor, to: taken + 1 }
  }

  none
}

// No set spans more than the tolerance.
fn Draft.narrow_span(self, at: Int) -> Move? {
  var earliest = 0, latest = 0
  for sensor in 0..@timelines.size {
    if @time(at, sensor) < @time(at, earliest) { earliest = sensor }
    if @time(at, sensor) > @time(at, latest) { latest = sensor }
  }

  if @time(at, latest) - @time(at, earliest) <= @limits.tolerance { return none }
  @give_way(at, if @sets[at][latest] > @plain[at][latest] { latest } else { earliest })
}

// A stretch ends only when no set could follow its last in time.
fn Draft.close_gap(self, at: Int) -> Move? {
  set = @sets[at]
  before = @sets[at - 1]
  plain_before = @plain[at - 1]
  if every s, from in before { @reaches(s, from, set[s]) } { return none }
  follower = try stretches.latest_follower(@timelines, before, @limits)

  // A frame that opened the gap, from either side, is the first to give way.
  for s, from in before {
    if @reaches(s, from, set[s]) { continue }
    if set[s] > @plain[at][s] { return @give_way(at, s) }
    if @reaches(s, plain_before[s], set[s]) { return @give_way(at - 1, s) }
  }

  // The plain sets end a stretch here too. So the follower has a frame that was freed by a move to
  // an earlier one, or else was brought within reach by a move to a later one.
  for s, position in follower {
    if position <= plain_before[s] or not @reaches(s, plain_before[s], position) {
      return @give_way(at - 1, s)
    }
  }

  panic("no set can follow the last of a plain stretch")
}

// The sensor's frame at `to` is within the allowed gap after its frame at `from`.
fn Draft.reaches(self, sensor: Int, from: Int, to: Int) -> Bool {
  @timelines[sensor][to] - @timelines[sensor][from] <= @limits.max_gap
}

// A plain frame is as late as the other sets allowed, so a later one goes straight back to it. An
// earlier one moves a step, which may be enough.
fn Draft.give_way(self, set: Int, sensor: Int) -> Move {
  Move { set, sensor, to: min(@sets[set][sensor] + 1, @plain[set][sensor]) }
}

fn Draft.time(self, set: Int, sensor: Int) -> Time { @timelines[sensor][@sets[set][sensor]] }
