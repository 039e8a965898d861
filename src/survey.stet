// Puts the survey together, from each sensor's sifted files.
import ./endings { Ending, Track }
import ./frames { Frame, Sifted }
import ./matching { FrameSet, Timeline }
import ./stretches { Limits, Stretch }

// `ignored` is how many names in its folder have no time.
pub data Sensor { name: Text, files: Sifted, ignored: Size }

pub data Survey {
  sensors: List<Sensor>,
  sets: List<FrameSet>,
  stretches: List<Stretch>,
  endings: List<Ending>,  // one for each stretch
}

// Returns one sensor's frame in one of the sets.
pub fn Survey.frame(self, set: Int, sensor: Int) -> read Frame {
  @sensors[sensor].files.sound[@sets[set][sensor]]
}

spec fn Survey.time(self, set: Int, sensor: Int) -> Int {
  @sensors[sensor].files.sound[@sets[set][sensor]].time
}

pub fn of(sensors: List<Sensor>, limits: Limits) -> Survey {
  require sensors.size > 0
  spec count = sensors.size
  claim result.sensors == sensors and result.endings.size == result.stretches.size
  claim stretches.covers(result.stretches, result.sets.size)

  // Each set has one sound frame of each sensor.
  claim every set in result.sets {
    set.size == count and every s in 0..count { 0 <= set[s] < sensors[s].files.sound.size }
  }

  // No frame is in two sets, since each sensor's times only rise from set to set.
  claim every j in 0..result.sets.size {
    every i in 0..j {
      every s in 0..count { result.time(i, s) < result.time(j, s) }
    }
  }

  // No set spans more than the tolerance.
  claim every i in 0..result.sets.size {
    every a in 0..count {
      every b in 0..count { result.time(i, a) - result.time(i, b) <= limits.tolerance }
    }
  }

  // Within a stretch, no sensor goes longer than the allowed gap without a frame.
  claim every stretch in result.stretches {
    every i in stretch.first..stretch.last {
      every s in 0..count { result.time(i + 1, s) - result.time(i, s) <= limits.max_gap }
    }
  }

  // No other way of matching the sound frames, in order, makes more sets.
  claim every other: matching.AnySets {
    if matching.is_matching(timelines_of(sensors), other.sets, limits.tolerance) {
      other.sets.size <= result.sets.size
    }
  }

  // A stretch ends only when no set of later frames could follow it in time.
  claim every stretch in result.stretches {
    every next: FrameSet {
      not stretches.can_follow(timelines_of(sensors), result.sets[stretch.last], next, limits)
    }
  }

  timelines = timelines_of(sensors)
  sets = stretches.choose_sets(timelines, limits)
  found = stretches.split(timelines, sets, limits)
  tracks = List.filled_by(sensors.size, s => Track(timelines[s], sensors[s].files.rejects))
  explained = found.map(
    stretch => endings.explain(tracks, sets[stretch.last], sets.get(stretch.last + 1), limits)
  )

  Survey { sensors, sets, stretches: found, endings: explained }
}

// The survey's claims rely on this, so it has claims of its own: no sound frame is left out.
fn timelines_of(sensors: [Sensor]) -> List<Timeline> {
  claim result.size == sensors.size
  claim every s, sensor in sensors {
    result[s].size == sensor.files.sound.size
      and every i, frame in sensor.files.sound { result[s][i] == frame.time }
  }

  sensors.map(sensor => sensor.files.sound.map(frame => frame.time))
}

// Returns the times of a stretch's earliest and latest frames.
pub fn Survey.period(self, stretch: Stretch) -> (Int, Int) {
  first = List.filled_by(@sensors.size, sensor => @frame(stretch.first, sensor).time)
  last = List.filled_by(@sensors.size, sensor => @frame(stretch.last, sensor).time)
  (some(start), some(end)) = (first.min(), last.max()) else panic("a survey has a sensor")
  (start, end)
}

// Returns how long the stretches last in all. With a wide tolerance, neighbors can overlap.
pub fn Survey.usable_time(self) -> Int {
  var total = 0, counted_to = 0
  for stretch in @stretches {
    (start, end) = @period(stretch)
    total += end - max(start, counted_to)
    counted_to = end
  }

  total
}
