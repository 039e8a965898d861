fn offset_of(marks: [(Time, Int)]) -> Offset {
  Offset(marks.map(((time, amount)) => Mark { time, amount }))
}

test "one mark holds at every time" (mark: Mark, time: Time) {
  expect Offset([mark]).at(time) == mark.amount
}

test "an offset is straight between neighboring marks, and level outside them" {
  offset = offset_of([(4000, -50), (1000, -20), (5000, 50)])
  times: List<Time> = [0, 1000, 2500, 4000, 4500, 5000, Int.max_value()]
  expect times.map(time => offset.at(time)) == [-20, -20, -35, -50, 0, 50, 50]
}

test "an offset is rounded down, whatever its sign and slope" {
  expect offset_of([(0, -20), (4, -21)]).at(1) == -21
  expect offset_of([(0, -21), (4, -20)]).at(3) == -21
  expect offset_of([(0, 20), (4, 21)]).at(3) == 20
  expect offset_of([(0, 21), (4, 20)]).at(1) == 20
}

test "of the marks at one time, the last wins" {
  expect offset_of([(5, 1), (3, 2), (5, 9), (3, 7), (5, 4)]) == offset_of([(3, 7), (5, 4)])
}

test "the steepest and longest lines are exact" {
  (low, high) = (Int.min_value(), Int.max_value())
  expect offset_of([(0, low), (high, high)]).at(high - 1) == high - 3
  expect offset_of([(0, high), (high, low)]).at(high - 1) == low + 2
  expect offset_of([(0, low), (2, high)]).at(1) == -1
}

// Returns the corrected times of the files that are frames.
fn corrected(files: Str, marks: [(Time, Int)]) -> List<Time> {
  frames = names.choose_frames(files.words().map(name => copy name), none)
  offset_of(marks).correct(frames).timed.map(frame => frame.time)
}

test "files keep their order in the listing, and those that share a time still do" {
  expect corrected("010 10 200 30 notes", [(0, -10)]) == [0, 0, 190, 20]
  expect corrected("notes", [(0, -10)]) == []
}

test "a corrected time may be at either end of the range, but not past it" {
  high = Int.max_value()
  expect corrected("0", [(0, high)]) == [high]
  expect corrected("{high}", [(0, -high)]) == [0]
  expect corrected("0 10 2", [(0, high)]) fails Fault.out_of_range(2)
  expect corrected("10 20 9", [(0, -11)]) fails Fault.out_of_range(9)
  expect corrected("{high}", [(0, Int.min_value())]) fails Fault.out_of_range(_)
}

test "the earliest neighbors that would merge or change order are refused" {
  expect corrected("100 200 80 90", [(90, 0), (100, -9)]) == [91, 191, 80, 90]
  expect corrected("100 200 80 90", [(90, 0), (100, each(-10, -30))]) fails Fault.clash(90, 100)
  expect corrected("100 200 80 90", [(80, 200), (200, 0)]) fails Fault.clash(80, 90)
}

test "rounding alone can merge two frames" {
  expect corrected("100 101", [(100, 0), (1000, -1)]) fails Fault.clash(100, 101)
}

test "a clock may run backward between its frames" {
  expect corrected("100 300", [(200, 0), (201, -150)]) == [100, 150]
}

test "a time that's out of range comes before an earlier clash" {
  expect corrected("10 20 30", [(10, 0), (20, -10), (30, -31)]) fails Fault.out_of_range(30)
}
