// Corrects a sensor's clock. Times and amounts are all in the names' unit.
import ./matching { Time }
import ./names { FrameNames }

part proofs/offsets

// At this uncorrected time, the offset is `amount`.
pub data Mark { time: Time, amount: Int }

// What's added to each of a sensor's times. With only one mark, that's always the same.
pub type Offset { pub readonly marks: List<Mark> }
  claim @marks.size > 0
  claim every j in 0..@marks.size {
    every i in 0..j { @marks[i].time < @marks[j].time }
  }

// The marks may be in any order. Of those at one time, the last wins.
pub fn Offset.new(given: [Mark]) -> Offset {
  require given.size > 0
  claim every mark in result.marks { given.has(mark) }
  claim every at, mark in given {
    given[at + 1..].any(later => later.time == mark.time) or result.marks.has(mark)
  }

  var amounts = Map<Time, Int>()
  for mark in given { amounts[mark.time] = mark.amount }

  var marks = amounts.map((time, amount) => Mark { time, amount })
  marks.sort_by_int(mark => mark.time)
  Offset { marks }
}

// Returns the offset at an uncorrected time.
pub fn Offset.at(self, time: Time) -> Int {
  spec first = @marks[0]
  spec last = @marks[@marks.size - 1]
  claim never panics
  claim every mark in @marks {
    if time == mark.time { result == mark.amount }
  }

  claim if time <= first.time { result == first.amount }
  claim if time >= last.time { result == last.amount }
  claim every i in 1..@marks.size {
    if @marks[i - 1].time <= time < @marks[i].time {
      is_on_line(@marks[i - 1], @marks[i], time, result)
    }
  }

  // No time is moved further than some mark says, in either direction.
  claim @marks.any(mark => mark.amount <= result) and @marks.any(mark => result <= mark.amount)

  next = @marks.partition_point(mark => mark.time <= time)
  if next == 0 { return @marks[0].amount }
  from = @marks[next - 1]
  to = @marks.get(next) else return from.amount

  // Two amounts can be further apart than an Int holds.
  rise = (i128(to.amount) - from.amount) * (time - from.time)
  Int(from.amount + rise.floor_div(to.time - from.time))
}

// `amount` is the height at `time` of the straight line through two marks, rounded down.
spec fn is_on_line(from: Mark, to: Mark, time: Int, amount: Int) -> Bool {
  width = to.time - from.time
  amount * width
    <= from.amount * (to.time - time) + to.amount * (time - from.time)
    < (amount + 1) * width
}

// The offsets at a sensor's earliest and latest frames.
pub data Correction { first: Int, last: Int }

// Returns none if there are no frames. Their times have to be the uncorrected ones.
pub fn Offset.correction(self, frames: FrameNames) -> Correction? {
  times = frames.timed.map(frame => frame.time)
  Correction { first: @at(try times.min()), last: @at(try times.max()) }
}

// Why a sensor's frames can't be corrected. The times are uncorrected.
pub type Fault =
  | out_of_range(Time)  // This frame would be before 0, or after the largest time.
  | clash(Time, Time)   // These neighbors would get the same time, or change order.

// Returns the same files, in the same order, with their corrected times. It fails with the earliest
// frame that's out of range, or else with the earliest clash.
pub fn Offset.correct(self, frames: FrameNames) -> FrameNames {
  spec times = frames.timed.map(frame => frame.time)
  claim never panics
  claim terminates
  claim succeeds == @suits(times)
  claim if fails Fault(fault) { @is_earliest_fault(fault, times) }
  claim if succeeds {
    result.ignored == frames.ignored
      and result.timed.size == frames.timed.size
      and every i, frame in frames.timed {
        result.timed[i].name == frame.name and result.timed[i].time == frame.time + @at(frame.time)
      }
  }

  // No two times are reordered or merged, and files that shared a time still do.
  claim if succeeds {
    every i in 0..times.size {
      every j in 0..times.size {
        (result.timed[i].time < result.timed[j].time) == (times[i] < times[j])
      }
    }
  }

  in_order = frames.timed.map(frame => frame.time).sorted()
  if @first_fault(in_order) is some(fault) {
    proof order_is_ignored(self, fault, in_order, times)
    fail fault
  }

  frames.with_times(frames.timed.map(frame => Time(frame.time + @at(frame.time))))
}

fn Offset.first_fault(self, times: [Time]) -> Fault? {
  proved require is_rising(times)
  claim (result is none) == @suits(times)
  claim if result is some(fault) { @is_earliest_fault(fault, times) }

  var corrected = List<Time>()
  for at, time in times {
    invariant every i in 0..at { corrected[i] == times[i] + @at(times[i]) }

    corrected.push(Time.of(i128(time) + @at(time)) else return :out_of_range(time))
  }

  for i in 1..times.size {
    // It's enough to compare neighbors: if none so far clash, then no two so far do.
    invariant every b in 0..min(i, times.size) {
      every a in 0..b {
        corrected[a] <= corrected[b] and (times[a] == times[b] or corrected[a] < corrected[b])
      }
    }

    if times[i - 1] < times[i] and corrected[i - 1] >= corrected[i] {
      return :clash(times[i - 1], times[i])
    }
  }

  none
}

spec fn is_rising(times: [Time]) -> Bool {
  every j in 0..times.size {
    every i in 0..j { times[i] <= times[j] }
  }
}

spec fn Offset.is_in_range(self, time: Time) -> Bool { 0 <= time + @at(time) < 1 << 63 }

spec fn Offset.clashes(self, earlier: Time, later: Time) -> Bool {
  earlier < later and earlier + @at(earlier) >= later + @at(later)
}

// Every corrected time is in range, and no two clash, whether or not they're neighbors.
spec fn Offset.suits(self, times: [Time]) -> Bool {
  (every time in times { @is_in_range(time) }) and every a in times {
    every b in times { not @clashes(a, b) }
  }
}

spec fn Offset.is_earliest_fault(self, fault: Fault, times: [Time]) -> Bool {
  match fault {
    :out_of_range(first) => times.has(first)
      and not @is_in_range(first)
      and every time in times { time >= first or @is_in_range(time) }
    :clash(first, second) => times.has(first)
      and times.has(second)
      and @clashes(first, second)
      and (every time in times { @is_in_range(time) and not (first < time < second) })
      and every a in times {
        every b in times { b > first or not @clashes(a, b) }
      }
  }
}
