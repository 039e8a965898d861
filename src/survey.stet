// Puts the survey together, from each sensor's sifted files.
import ./anchors
import ./endings { Boundary, Ending, Track }
import ./frames { Frame, Sifted }
import ./matching { FrameSet, Timeline }
import ./names
import ./offsets { Correction }
import ./stretches { Limits, Stretch }

part proofs/survey

// `ignored` is how many names in its folder have no time. The files' times already include any
// `correction`, which is only for the report.
pub data Sensor { name: Text, files: Sifted, ignored: Size, correction: Correction? = none }

// Its files, sound or rejected, are of one kind, so a sidecar can't stand in for a missing frame.
pub spec fn Sensor.has_one_extension(self) -> Bool {
  names.have_one_extension(
    @files.sound.map(frame => frame.name) + @files.rejects.map(reject => reject.name)
  )
}

// Every set is in exactly one stretch, and has one sound frame of each sensor. Sets are in order.
pub type Survey {
  pub readonly sensors: List<Sensor>,
  pub readonly sets: List<FrameSet>,
  pub readonly lacks_nearest: List<Bool>,  // one for each set, and all false without an anchor
  pub readonly stretches: List<Stretch>,
  pub readonly endings: List<Ending>,  // one for each stretch
}
  claim @sensors.size > 0 and stretches.covers(@stretches, @sets.size)
  claim every sensor in @sensors { sensor.has_one_extension() }
  claim every set in @sets {
    set.size == @sensors.size
      and every s in 0..set.size { 0 <= set[s] < @sensors[s].files.sound.size }
  }
  claim every j in 0..@sets.size {
    every i in 0..j { matching.is_before(@sets[i], @sets[j]) }
  }

// Returns one sensor's frame in one of the sets.
pub fn Survey.frame(self, set: Int, sensor: Int) -> read Frame {
  @sensors[sensor].files.sound[@sets[set][sensor]]
}

spec fn Survey.time(self, set: Int, sensor: Int) -> Int {
  @sensors[sensor].files.sound[@sets[set][sensor]].time
}

spec fn boundary_after(
  tracks: [Track],
  sets: [FrameSet],
  stretch: Stretch,
  limits: Limits,
) -> Boundary {
  Boundary { tracks, last: sets[stretch.last], next: sets.get(stretch.last + 1), limits }
}

// `anchor` is the position of the sensor whose frames are paired with the others' nearest.
pub fn of(sensors: List<Sensor>, limits: Limits, anchor: Int? = none) -> Survey {
  require sensors.size > 0
  require if anchor is some(sensor) { 0 <= sensor < sensors.size }
  proved require every sensor in sensors { sensor.has_one_extension() }
  proved require limits.tolerance <= limits.max_gap
  spec count = sensors.size
  claim never panics
  claim terminates
  claim result.sensors == sensors and result.endings.size == result.stretches.size

  // Each set has one sound frame of each sensor.
  claim every set in result.sets {
    set.size == count and every s in 0..count { 0 <= set[s] < sensors[s].files.sound.size }
  }

  // No frame is in two sets, since each sensor's times only rise from set to set.
  claim every j in 0..result.sets.size {
    every i in 0..j {
      every s in 0..count { result.time(i, s) < result.time(j, s) }
    }
  }

  // No set spans more than the tolerance.
  claim every i in 0..result.sets.size {
    every a in 0..count {
      every b in 0..count { result.time(i, a) - result.time(i, b) <= limits.tolerance }
    }
  }

  // Within a stretch, no sensor goes longer than the allowed gap without a frame.
  claim every stretch in result.stretches {
    every i in stretch.first..stretch.last {
      every s in 0..count { result.time(i + 1, s) - result.time(i, s) <= limits.max_gap }
    }
  }

  // From a stretch's start to its end, each of its frames has another within the allowed gap.
  claim every stretch in result.stretches {
    every i in stretch.first..=stretch.last {
      every s in 0..count {
        if result.is_during(stretch, result.time(i, s)) {
          result.has_frame_after(stretch, result.time(i, s), limits.max_gap)
        }
      }
    }
  }

  // No other way of matching the sound frames, in order, makes more sets.
  claim every other: matching.AnySets {
    if matching.is_matching(timelines_of(sensors), other.sets, limits.tolerance) {
      other.sets.size <= result.sets.size
    }
  }

  // Two stretches divide only where a sensor's frames are further apart than the allowed gap.
  claim every stretch in result.stretches {
    stretch.last + 1 == result.sets.size or any s in 0..count {
      result.time(stretch.last + 1, s) - result.time(stretch.last, s) > limits.max_gap
    }
  }

  // A stretch ends only when no set of later frames could follow it in time. With an anchor, that
  // holds just for the last one.
  claim every stretch in result.stretches {
    if anchor is none or stretch.last + 1 == result.sets.size {
      every next: FrameSet {
        not stretches.can_follow(timelines_of(sensors), result.sets[stretch.last], next, limits)
      }
    }
  }

  // What's said of the sensors that ended each stretch is true.
  claim every at, stretch in result.stretches {
    boundary = boundary_after(tracks_of(sensors), result.sets, stretch, limits)
    ending = result.endings[at]
    boundary.has_cause(ending)
      and boundary.blames_first_silence(ending)
      and boundary.lists_the_silent(ending)
  }

  // If a set could have followed, the blame goes to the frames that were taken in its place.
  claim every at, stretch in result.stretches {
    boundary = boundary_after(tracks_of(sensors), result.sets, stretch, limits)
    every next: FrameSet {
      if stretches.can_follow(timelines_of(sensors), boundary.last, next, limits) {
        boundary.blames_first_far_apart(result.endings[at])
      }
    }
  }

  // An anchor costs no set, keeps its own frames, and makes no match worse.
  spec plain = stretches.choose_sets(timelines_of(sensors), limits)
  claim if anchor is some(sensor) {
    result.sets.size == plain.size and every i, set in result.sets {
      anchors.is_no_worse(timelines_of(sensors), set, plain[i], sensor)
    }
  } else {
    result.sets == plain
  }

  // Whatever the allowed gap, the sets have the frames nearest to the anchor's, unless those would
  // reuse a frame or make a set too wide.
  claim every wanted: matching.AnySets {
    if anchor is some(sensor)
        and anchors.are_nearest(timelines_of(sensors), wanted.sets, plain, sensor)
        and matching.is_matching(timelines_of(sensors), wanted.sets, limits.tolerance) {
      result.sets == wanted.sets
    }
  }

  // Just the sets that lack the nearest frames are marked.
  claim result.lacks_nearest.size == result.sets.size and every i, set in result.sets {
    result.lacks_nearest[i]
      == (anchor is some(sensor) and anchors.lacks_nearest(timelines_of(sensors), set, sensor))
  }

  timelines = timelines_of(sensors)
  var sets = stretches.choose_sets(timelines, limits)
  if anchor is some(sensor) {
    sets = anchors.nearest_sets(timelines, sets, sensor, limits.tolerance)
  }

  proof stretches.nothing_follows_the_last(timelines, sets, limits)
  prove every i in 0..sets.size - 1 {
    anchor is not none or stretches.follows_if_any_can(timelines, sets[i], sets[i + 1], limits)
  }

  found = stretches.split(timelines, sets, limits)
  explained = endings_of(timelines, tracks_of(sensors), sets, found, limits)
  lacks_nearest = sets.map(
    set => anchor is some(sensor) and not anchors.has_nearest_frames(timelines, set, sensor)
  )
  Survey { sensors, sets, lacks_nearest, stretches: found, endings: explained }
}

// Returns an ending for each of the stretches in `found`.
fn endings_of(
  timelines: [Timeline],
  tracks: List<Track>,
  sets: [FrameSet],
  found: [Stretch],
  limits: Limits,
) -> List<Ending> {
  proved require tracks.size == timelines.size and tracks.size > 0
  proved require every s, times in timelines { tracks[s].times == times }
  proved require matching.is_matching(timelines, sets, limits.tolerance)
  proved require every stretch in found { stretches.may_end(timelines, sets, stretch.last, limits) }
  claim result.size == found.size
  claim every at, stretch in found {
    boundary = boundary_after(tracks, sets, stretch, limits)
    ending = result[at]
    boundary.has_cause(ending)
      and boundary.blames_first_silence(ending)
      and boundary.lists_the_silent(ending)
  }

  claim every at, stretch in found {
    boundary = boundary_after(tracks, sets, stretch, limits)
    every next: FrameSet {
      if stretches.can_follow(timelines, boundary.last, next, limits) {
        boundary.blames_first_far_apart(result[at])
      }
    }
  }

  found.map(stretch => {
    next = sets.get(stretch.last + 1)
    Boundary { tracks, last: sets[stretch.last], next, limits }.explain()
  })
}

// The survey's claims rely on this, so it has claims of its own: no sound frame is left out.
fn timelines_of(sensors: [Sensor]) -> List<Timeline> {
  claim result.size == sensors.size
  claim every s, sensor in sensors {
    result[s].size == sensor.files.sound.size
      and every i, frame in sensor.files.sound { result[s][i] == frame.time }
  }

  sensors.map(sensor => sensor.files.sound.map(frame => frame.time))
}

// The claim about endings relies on this in the same way.
fn tracks_of(sensors: [Sensor]) -> List<Track> {
  claim result.size == sensors.size
  claim every s, sensor in sensors {
    result[s].times == timelines_of(sensors)[s] and result[s].rejects == sensor.files.rejects
  }

  timelines = timelines_of(sensors)
  List.filled_by(sensors.size, s => Track(timelines[s], sensors[s].files.rejects))
}

// Returns the times of a stretch's earliest and latest frames.
pub fn Survey.period(self, stretch: Stretch) -> (Int, Int) {
  proved require 0 <= stretch.first <= stretch.last < @sets.size
  claim any s in 0..@sensors.size { @time(stretch.first, s) == result.0 }
  claim any s in 0..@sensors.size { @time(stretch.last, s) == result.1 }
  claim every i in stretch.first..=stretch.last {
    every s in 0..@sensors.size { result.0 <= @time(i, s) <= result.1 }
  }

  first = List.filled_by(@sensors.size, sensor => @frame(stretch.first, sensor).time)
  last = List.filled_by(@sensors.size, sensor => @frame(stretch.last, sensor).time)
  (some(start), some(end)) = (first.min(), last.max()) else panic("a survey has a sensor")
  (start, end)
}

// The unit of time that begins at `tick` lies between two of the stretch's frames.
spec fn Survey.is_during(self, stretch: Stretch, tick: Int) -> Bool {
  0 <= stretch.first <= stretch.last < @sets.size
    and (any s in 0..@sensors.size { @time(stretch.first, s) <= tick })
    and any s in 0..@sensors.size { tick < @time(stretch.last, s) }
}

// The stretch has a frame, of any sensor, that's later than `time` by at most `span`.
spec fn Survey.has_frame_after(self, stretch: Stretch, time: Int, span: Int) -> Bool {
  any i in stretch.first..=stretch.last {
    any s in 0..@sensors.size { time < @time(i, s) <= time + span }
  }
}

// How many of the units of time before `until` are in at least one of `some_stretches`.
spec fn Survey.ticks_in(self, some_stretches: [Stretch], until: Int) -> Int {
  range_list(0, until).count(tick => some_stretches.any(stretch => @is_during(stretch, tick)))
}

// Returns how long the stretches last in all. With a wide tolerance, neighbors can overlap.
pub fn Survey.usable_time(self) -> Int {
  claim result == @ticks_in(@stretches, 1 << 63)
  claim never panics
  claim terminates

  var total = 0, counted_to = 0
  for at, stretch in @stretches {
    // The total is right for the stretches so far, the last of which ends at `counted_to`.
    invariant total == @ticks_in(@stretches[..at], 1 << 63)

    (start, end) = @period(stretch)
    proof adds_its_ticks(self, at, start, end, counted_to)
    total += end - max(start, counted_to)
    counted_to = end
  }

  total
}
