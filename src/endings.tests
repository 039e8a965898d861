import ./anchors
import ./small_drives { Drive, SmallSpan, possible_sets, timelines_of }

fn endings_of(tracks: [Track], limits: Limits) -> List<Ending> {
  timelines = tracks.map(track => track.times)
  sets = stretches.choose_sets(timelines, limits)
  stretches.split(timelines, sets, limits).map(stretch => {
    next = sets.get(stretch.last + 1)
    Boundary { tracks, last: sets[stretch.last], next, limits }.explain()
  })
}

fn first_ending(tracks: [Track]) -> Ending {
  endings_of(tracks, Limits { tolerance: 5, max_gap: 150 })[0]
}

// A sensor that takes a frame every `period` from 0 to 1,000, and loses those in `from..=to`.
fn steady(period: Int, from: Int = -1, to: Int = -1, rejects: List<Reject> = []) -> Track {
  times = List.filled_by(1000 / period + 1, i => Time(i * period))
  Track(times.filter(time => not (from <= time <= to)), rejects)
}

// A sensor that takes a frame every 100, and whose clock jumps ahead at 500.
fn jumping(by: Int) -> Track {
  Track(List.filled_by(11, i => Time(i * 100 + if i >= 5 { by } else { 0 })), [])
}

fn ending(sensor: Int, cause: Cause, also_silent: List<Int> = []) -> Ending {
  Ending { sensor, cause, also_silent }
}

fn short_file(time: Time) -> Reject { Reject { name: "{time}", time, flaw: :short } }

test "the silent sensor is blamed, whether it's the fast one or the slow one" {
  expect first_ending([steady(25), steady(100, 500, 700)]) == ending(1, :missing)
  expect first_ending([steady(100), steady(25, 450, 700)]) == ending(1, :missing)
  expect first_ending([steady(100), steady(25, 450, 1000)]) == ending(1, :stopped)
}

test "of several silent sensors, the first to fall silent is blamed" {
  expect first_ending([steady(100), steady(25, 475, 900), steady(25, 450, 700)])
    == ending(2, :missing, [1])
}

test "the cause is the first rejected file, unless the gap was already too long" {
  rejects = [short_file(50), short_file(500), short_file(600)]
  expect first_ending([steady(25), steady(100, 500, 700, rejects)])
    == ending(1, :rejected(short_file(500)))
  expect first_ending([steady(25), steady(100, 500, 700, [short_file(700)])]) == ending(1, :missing)
}

test "a brief loss is blamed if it costs a set" {
  expect first_ending([steady(100), steady(25, 500, 500, [short_file(500)])])
    == ending(1, :rejected(short_file(500)))
  expect first_ending([steady(100), steady(25, 500, 500), steady(25, 500, 500)])
    == ending(1, :missing)
}

test "a clock that jumps is out of step" {
  expect first_ending([steady(100), jumping(each(-20, 20))]) == ending(1, :out_of_step)
}

test "a loss that costs nothing doesn't take the blame" {
  expect first_ending([steady(50, 450, 450), steady(100), jumping(20)]) == ending(2, :out_of_step)
}

test "a loss that no set needed doesn't take the blame from one that cost the set" {
  camera = steady(25, 500, 500)
  radar = steady(50, 450, 450, each([], [short_file(450)]))
  expect first_ending([steady(100), camera, radar]) == ending(1, :missing)
  expect first_ending([steady(100), camera, radar, camera]) == ending(1, :missing)
  expect first_ending([steady(20, 500, 500), radar]) == ending(0, :missing)
}

test "a sensor that writes in bursts can seem to lose billions of frames, and they aren't listed" {
  period = 10_000_000_000
  camera = List.filled_by(40, i => Time(i * period / 4)).filter(time => time != 5 * period)
  lidar = List.filled_by(10, i => Time(i * period))
  bursts = List.filled_by(30, i => Time(i / 3 * period + i % 3))
  tracks = [Track(bursts, []), Track(camera, []), Track(lidar, [])]
  expect endings_of(tracks, Limits { tolerance: 0, max_gap: period })[0] == ending(1, :missing)
}

// Sensor 1 cost the set at 500.
test "a silence takes the blame from a loss just before it" {
  expect first_ending([steady(100, 600, 800), steady(25, 500, 500)]) == ending(0, :missing)
}

test "a silence after the next stretch has begun isn't blamed" {
  tracks = [Track([0, 50, 148], []), Track([0, 70, 152, 222], [])]
  expect first_ending(tracks).also_silent == []
  expect first_ending(tracks).cause != :stopped
}

test "a sensor with no frame in time is always named" (
  drive: Drive,
  tolerance: SmallSpan,
  max_gap: SmallSpan,
) {
  timelines = timelines_of(drive)
  limits = Limits { tolerance, max_gap }
  sets = stretches.choose_sets(timelines, limits)
  endings = endings_of(timelines.map(times => Track(times, [])), limits)
  for at, stretch in stretches.split(timelines, sets, limits) {
    for sensor, times in timelines {
      last_time = times[sets[stretch.last][sensor]]
      if not times.any(time => 0 < time - last_time <= max_gap) {
        expect endings[at].sensor == sensor or endings[at].also_silent.has(sensor)
      }
    }
  }
}

// What goes wrong with one sensor at 500.
type Fault = outage | short_files | stop | jump_ahead | jump_back

// Every one of these has a frame at each 100, and is too long for a jump to look like a lost frame.
type FaultPeriod = Int where it is 25 | 50 | 100
type FaultPeriods = List<FaultPeriod> where it.size <= 3

// An outage or a run of short files lasts until `to`.
fn faulty(period: Int, fault: Fault, to: Int) -> Track {
  times = steady(period).times
  lost = times.filter(time => 500 <= time <= to)
  match fault {
    :outage => steady(period, 500, to)
    :short_files => steady(period, 500, to, lost.map(short_file))
    :stop => steady(period, 500, 1000)
    :jump_ahead => Track(times.map(time => Time(if time >= 500 { time + 12 } else { time })), [])
    :jump_back => Track(times.map(time => Time(if time >= 500 { time - 12 } else { time })), [])
  }
}

type FaultEnd = Int where 500 <= it <= 800

test "if one sensor fails, it's blamed for what it did, and no healthy one is named" (
  healthy: FaultPeriods,
  period: FaultPeriod,
  place: Size,
  to: FaultEnd,
) {
  // A sensor at the slowest rate means that every fault costs a set.
  var tracks = [steady(100)] + healthy.map(each => steady(each))
  culprit = place % (tracks.size + 1)
  fault = each(Fault.all)
  tracks.insert(culprit, faulty(period, fault, to))

  cause: Cause = match fault {
    :outage => :missing
    :short_files => :rejected(short_file(500))
    :stop => :stopped
    :jump_ahead | :jump_back => :out_of_step
  }

  expect first_ending(tracks) == ending(culprit, cause)
}

// A steady sensor, and what became of each of its first frames after 400.
type FlakyPeriod = Int where it is 20 | 25 | 50 | 100
type Fate = kept | dropped | cut_short
data Flaky { period: FlakyPeriod, fates: [Fate; 6] }
type FlakyDrive = List<Flaky> where 2 <= it.size <= 4

fn Flaky.track(self) -> Track {
  var times = List<Time>(), rejects = List<Reject>()
  for time in steady(@period).times {
    match @fates.get((time - 400) / @period - 1) else :kept {
      :kept => times.push(time)
      :dropped => {}
      :cut_short => rejects.push(short_file(time))
    }
  }

  Track(times, rejects)
}

// Whether a set would have followed `last`, if the sensors in `mended` had lost nothing.
fn would_go_on(drive: [Flaky], mended: [Int], last: FrameSet, limits: Limits) -> Bool {
  in_time = List.filled_by(drive.size, s => {
    real = drive[s].track().times
    times = if mended.has(s) { steady(drive[s].period).times } else { real }
    times.filter(time => 0 < time - real[last[s]] <= limits.max_gap)
  })

  not possible_sets(in_time, limits.tolerance).is_empty()
}

// This knows what was really lost, and none of the rules for blame.
test "mending the blamed sensor helps, by itself or with others" (drive: FlakyDrive) {
  limits = Limits { tolerance: each(0, 5, 20), max_gap: each(100, 150) }
  tracks = drive.map(sensor => sensor.track())
  timelines = tracks.map(track => track.times)
  sets = stretches.choose_sets(timelines, limits)
  var groups: List<List<Int>> = [[]]
  for sensor in 0..drive.size { groups += groups.map(group => group + [sensor]) }

  for stretch in stretches.split(timelines, sets, limits) {
    last = sets[stretch.last]
    blamed = Boundary { tracks, last, next: sets.get(stretch.last + 1), limits }.explain().sensor

    // No stretch can outlast a silence, whatever is mended.
    times = timelines[blamed]
    falls_silent = times.any(
      start => 0 <= start - times[last[blamed]] <= limits.max_gap
        and not times.any(time => 0 < time - start <= limits.max_gap)
    )
    expect falls_silent
      or groups.any(
        others => would_go_on(drive, others + [blamed], last, limits)
          and not would_go_on(drive, others, last, limits)
      )
  }
}

// Drives that mostly keep a rhythm, so that many stretches end with no sensor silent.
type Mishap = skipped | rejected | stray_reject | late | shifted
type Tick = Int where 0 <= it <= 9
type Mishaps = List<(Tick, Mishap)> where it.size <= 4
type RhythmPeriod = Int where it is 6 | 12
data Rhythm { period: RhythmPeriod, mishaps: Mishaps }
type Rhythms = List<Rhythm> where 1 <= it.size <= 4

fn track_of(rhythm: Rhythm) -> Track {
  var times = List<Time>(), rejects = List<Reject>(), shift = 0
  for tick in 0..=120 / rhythm.period {
    has = rhythm.mishaps.filter(mishap => mishap.0 == tick).map(mishap => mishap.1)
    if has.has(:shifted) { shift += 3 }
    time = Time(tick * rhythm.period + shift + if has.has(:late) { 4 } else { 0 })
    if has.has(:rejected) {
      rejects.push(short_file(time))
    } else if not has.has(:skipped) {
      times.push(time)
    }

    if has.has(:stray_reject) { rejects.push(short_file(time + 1)) }
  }

  Track(times, rejects)
}

// A wait as NOTES.md describes it. `loss` is none if the sensor lost no frame in it.
data PlainWait { sensor: Int, start: Int, is_silence: Bool, loss: Cause?, stray: Int }

fn plain_median(track: Track) -> Int {
  lengths = List.filled_by(track.times.size - 1, i => track.times[i + 1] - track.times[i])
  lengths.filter(low => 2 * lengths.count(other => other <= low) >= lengths.size).min() else 0
}

// All the frames that were due in the allowed gap after the one at `position`.
fn plain_mended(track: Track, position: Int, max_gap: Int) -> Timeline {
  median = plain_median(track)
  var due = track.rejects.map(file => file.time)
  for i in 1..track.times.size {
    length = track.times[i] - track.times[i - 1]
    var steps = 1
    while 2 * length > (2 * steps + 1) * median { steps += 1 }
    for step in 1..=steps { due.push(Time(track.times[i - 1] + length * step / steps)) }
  }

  due.filter(time => 0 < time - track.times[position] <= max_gap)
}

fn plain_wait(sensor: Int, track: Track, start: Int, max_gap: Int) -> PlainWait {
  median = plain_median(track)
  end = track.times.first_where(time => time > start)
  length = if end is some(time) { time - start } else { max_gap + 1 }
  file = track.rejects.first_where(file => start < file.time <= start + min(length, max_gap))
  loss: Cause? = if file is some(found) {
    :rejected(found)
  } else if end is none {
    :stopped
  } else if length > max_gap or 2 * length > 3 * median {
    :missing
  } else {
    none
  }

  PlainWait { sensor, start, is_silence: length > max_gap, loss, stray: (length - median).abs() }
}

// The four rules for blame in NOTES.md. Ties go to the earlier wait, and then the earlier sensor.
fn plain_ending(tracks: [Track], last: FrameSet, next: FrameSet?, limits: Limits) -> Ending {
  var waits = List<PlainWait>(), in_time = List<Timeline>()
  for s, track in tracks {
    from = track.times[last[s]]
    in_time.push(track.times.filter(time => from < time <= from + limits.max_gap))
    for start in [from] + in_time[s] {
      if next is some(set) and start >= track.times[set[s]] { break }
      waits.push(plain_wait(s, track, start, limits.max_gap))
    }
  }

  waits.sort_by(wait => (wait.start, wait.sensor))
  silent = waits.filter(wait => wait.is_silence)
  if silent.first() is some(first) and first.loss is some(cause) {
    return ending(first.sensor, cause, silent[1..].map(wait => wait.sensor))
  }

  lossy = waits.filter(wait => wait.loss is not none)
  if next is some(set) and agree_without([], in_time, limits.tolerance) {
    for s, track in tracks {
      if track.times[set[s]] - track.times[last[s]] <= limits.max_gap { continue }
      losses = lossy.filter(wait => wait.sensor == s).filter_map(wait => wait.loss)
      return ending(s, losses.first() else :out_of_step)
    }
  }

  var needed = List<Int>()
  for wait in lossy { needed.push_unique(wait.sensor) }
  for sensor in needed.reversed() {
    others = needed.filter(s => s != sensor)
    mended = List.filled_by(tracks.size, s => if others.has(s) {
      plain_mended(tracks[s], last[s], limits.max_gap)
    } else {
      in_time[s]
    })

    if agree_without([], mended, limits.tolerance) { needed = others }
  }

  if lossy.first_where(wait => needed.has(wait.sensor)) is some(first)
      and first.loss is some(cause)
      and agree_without(lossy.map(wait => wait.sensor), in_time, limits.tolerance) {
    return ending(first.sensor, cause)
  }

  odd = waits.filter(wait => agree_without([wait.sensor], in_time, limits.tolerance))
  suspects = if odd.is_empty() { waits } else { odd }
  ending(suspects.sorted_by(wait => -wait.stray)[0].sensor, :out_of_step)
}

fn agree_without(left_out: [Int], timelines: [Timeline], tolerance: Int) -> Bool {
  others = List.filled_by(timelines.size, s => s).filter(s => not left_out.has(s))
  others.is_empty() or not possible_sets(others.map(s => timelines[s]), tolerance).is_empty()
}

// Tries the drive with no anchor, and with each sensor as the anchor.
fn expect_plain_endings(tracks: List<Track>, limits: Limits) {
  timelines = tracks.map(track => track.times)
  plain = stretches.choose_sets(timelines, limits)
  anchored =
    List.filled_by(tracks.size, s => anchors.nearest_sets(timelines, plain, s, limits.tolerance))
  for sets in [plain] + anchored {
    for stretch in stretches.split(timelines, sets, limits) {
      last = sets[stretch.last]
      next = sets.get(stretch.last + 1)
      expect Boundary { tracks, last, next, limits }.explain()
        == plain_ending(tracks, last, next, limits)
    }
  }
}

test "blame agrees with a plain model, on steady drives with mishaps" (rhythms: Rhythms) {
  limits = Limits { tolerance: each(0, 3), max_gap: each(12, 18, 24) }
  expect_plain_endings(rhythms.map(track_of), limits)
}

test "blame agrees with a plain model, on drives with no rhythm" (
  drive: Drive,
  tolerance: SmallSpan,
  max_gap: SmallSpan,
) {
  tracks = timelines_of(drive).map(times => Track(times, []))
  expect_plain_endings(tracks, Limits { tolerance, max_gap })
}
