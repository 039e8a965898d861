import ./small_drives { Drive, SmallSpan, timelines_of }

fn endings_of(tracks: [Track], limits: Limits) -> List<Ending> {
  timelines = tracks.map(track => track.times)
  sets = stretches.choose_sets(timelines, limits)
  stretches.split(timelines, sets, limits)
    .map(stretch => explain(tracks, sets[stretch.last], sets.get(stretch.last + 1), limits))
}

fn first_ending(tracks: [Track]) -> Ending {
  endings_of(tracks, Limits { tolerance: 5, max_gap: 150 })[0]
}

// A sensor that takes a frame every `period` from 0 to 1,000, and loses those in `from..=to`.
fn steady(period: Int, from: Int = -1, to: Int = -1, rejects: List<Reject> = []) -> Track {
  times = List.filled_by(1000 / period + 1, i => Time(i * period))
  Track(times.filter(time => not (from <= time <= to)), rejects)
}

// A sensor that takes a frame every 100, and whose clock jumps ahead at 500.
fn jumping(by: Int) -> Track {
  Track(List.filled_by(11, i => Time(i * 100 + if i >= 5 { by } else { 0 })), [])
}

fn ending(sensor: Int, cause: Cause, also_silent: List<Int> = []) -> Ending {
  Ending { sensor, cause, also_silent }
}

fn short_file(time: Time) -> Reject { Reject { name: "{time}", time, flaw: :short } }

test "the silent sensor is blamed, whether it's the fast one or the slow one" {
  expect first_ending([steady(25), steady(100, 500, 700)]) == ending(1, :missing)
  expect first_ending([steady(100), steady(25, 450, 700)]) == ending(1, :missing)
  expect first_ending([steady(100), steady(25, 450, 1000)]) == ending(1, :stopped)
}

test "of several silent sensors, the first to fall silent is blamed" {
  expect first_ending([steady(100), steady(25, 475, 900), steady(25, 450, 700)])
    == ending(2, :missing, [1])
}

test "the cause is the first rejected file, unless the gap was already too long" {
  rejects = [short_file(50), short_file(500), short_file(600)]
  expect first_ending([steady(25), steady(100, 500, 700, rejects)])
    == ending(1, :rejected(short_file(500)))
  expect first_ending([steady(25), steady(100, 500, 700, [short_file(700)])]) == ending(1, :missing)
}

test "a brief loss is blamed if it costs a set" {
  expect first_ending([steady(100), steady(25, 500, 500, [short_file(500)])])
    == ending(1, :rejected(short_file(500)))
  expect first_ending([steady(100), steady(25, 500, 500), steady(25, 500, 500)])
    == ending(1, :missing)
}

test "a clock that jumps is out of step" {
  expect first_ending([steady(100), jumping(each(-20, 20))]) == ending(1, :out_of_step)
}

test "a loss that costs nothing doesn't take the blame" {
  expect first_ending([steady(50, 450, 450), steady(100), jumping(20)]) == ending(2, :out_of_step)
}

test "a silence after the next stretch has begun isn't blamed" {
  tracks = [Track([0, 50, 148], []), Track([0, 70, 152, 222], [])]
  expect first_ending(tracks).also_silent == []
  expect first_ending(tracks).cause != :stopped
}

test "a sensor with no frame in time is always named" (
  drive: Drive,
  tolerance: SmallSpan,
  max_gap: SmallSpan,
) {
  timelines = timelines_of(drive)
  limits = Limits { tolerance, max_gap }
  sets = stretches.choose_sets(timelines, limits)
  endings = endings_of(timelines.map(times => Track(times, [])), limits)
  for at, stretch in stretches.split(timelines, sets, limits) {
    for sensor, times in timelines {
      last_time = times[sets[stretch.last][sensor]]
      if not times.any(time => 0 < time - last_time <= max_gap) {
        expect endings[at].sensor == sensor or endings[at].also_silent.has(sensor)
      }
    }
  }
}
