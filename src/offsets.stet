// Corrects a sensor's clock. Times and amounts are all in the names' unit.
import ./matching { Time }

// At this uncorrected time, the offset is `amount`.
pub data Mark { time: Time, amount: Int }

// What's added to each of a sensor's times. With only one mark, that's always the same.
pub type Offset { pub readonly marks: List<Mark> }
  claim @marks.size > 0
  claim every j in 0..@marks.size {
    every i in 0..j { @marks[i].time < @marks[j].time }
  }

// The marks may be in any order. Of those at one time, the last wins.
pub fn Offset.new(given: [Mark]) -> Offset {
  require given.size > 0
  claim every mark in result.marks { given.has(mark) }
  claim every at, mark in given {
    given[at + 1..].any(later => later.time == mark.time) or result.marks.has(mark)
  }

  var amounts = Map<Time, Int>()
  for mark in given { amounts[mark.time] = mark.amount }

  var marks = amounts.map((time, amount) => Mark { time, amount })
  marks.sort_by_int(mark => mark.time)
  Offset { marks }
}

// Returns the offset at an uncorrected time.
pub fn Offset.at(self, time: Time) -> Int {
  spec first = @marks[0]
  spec last = @marks[@marks.size - 1]
  claim never panics
  claim every mark in @marks {
    if time == mark.time { result == mark.amount }
  }

  claim if time <= first.time { result == first.amount }
  claim if time >= last.time { result == last.amount }
  claim every i in 1..@marks.size {
    if @marks[i - 1].time <= time < @marks[i].time {
      is_on_line(@marks[i - 1], @marks[i], time, result)
    }
  }

  // No time is moved further than some mark says, in either direction.
  claim @marks.any(mark => mark.amount <= result) and @marks.any(mark => result <= mark.amount)

  next = @marks.partition_point(mark => mark.time <= time)
  if next == 0 { return @marks[0].amount }
  from = @marks[next - 1]
  to = @marks.get(next) else return from.amount

  // Two amounts can be further apart than an Int holds.
  rise = (i128(to.amount) - from.amount) * (time - from.time)
  Int(from.amount + rise.floor_div(to.time - from.time))
}

// `amount` is the height at `time` of the straight line through two marks, rounded down.
spec fn is_on_line(from: Mark, to: Mark, time: Int, amount: Int) -> Bool {
  width = to.time - from.time
  amount * width
    <= from.amount * (to.time - time) + to.amount * (time - from.time)
    < (amount + 1) * width
}
