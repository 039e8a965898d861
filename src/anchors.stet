// Pairs the frames of one sensor, the anchor, with the other sensors' nearest frames.
import ./matching { Time, Timeline }

// Returns the position of the frame that's nearest to `time`, or of two, the earlier.
pub fn nearest(times: Timeline, time: Time) -> Int {
  require times.size > 0

  after = times.partition_point(each => each < time)
  if after == 0 { return 0 }
  if after < times.size and times[after] - time < time - times[after - 1] {
    after
  } else {
    after - 1
  }
}
