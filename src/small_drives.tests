// Small generated drives, and slow answers about them that try every possible set.
import ./matching { FrameSet, Time, Timeline }

// Up to three sensors with a few frames each, so that every possible set can be tried.
pub type Step = Int where 1 <= it <= 9
pub type Steps = List<Step> where it.size <= 5
pub type Drive = List<Steps> where 1 <= it.size <= 3
pub type SmallSpan = Int where 0 <= it <= 12

pub fn timelines_of(drive: Drive) -> List<Timeline> {
  drive.map(steps => List.filled_by(steps.size, i => Time(steps[..i + 1].sum())))
}

// Every matched set, in an order in which none comes after one that it's before.
pub fn possible_sets(timelines: [Timeline], tolerance: Int) -> List<FrameSet> {
  var sets: List<FrameSet> = [[]]
  for times in timelines {
    sets = sets.flat_map(set => List.filled_by(times.size, position => set + [position]))
  }

  sets.filter(set => {
    times = List.filled_by(set.size, s => timelines[s][set[s]]).sorted()
    times[times.size - 1] - times[0] <= tolerance
  })
}

pub fn comes_before(a: [Int], b: [Int]) -> Bool {
  every s in 0..a.size { a[s] < b[s] }
}

pub fn longest_chain(sets: [FrameSet]) -> Int {
  var lengths = List<Int>()
  for j, set in sets {
    var length = 1
    for i in 0..j {
      if comes_before(sets[i], set) { length = max(length, lengths[i] + 1) }
    }

    lengths.push(length)
  }

  lengths.max() else 0
}
