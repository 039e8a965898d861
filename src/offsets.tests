fn offset_of(marks: [(Time, Int)]) -> Offset {
  Offset(marks.map(((time, amount)) => Mark { time, amount }))
}

test "one mark holds at every time" (mark: Mark, time: Time) {
  expect Offset([mark]).at(time) == mark.amount
}

test "an offset is straight between neighboring marks, and level outside them" {
  offset = offset_of([(4000, -50), (1000, -20), (5000, 50)])
  times: List<Time> = [0, 1000, 2500, 4000, 4500, 5000, Int.max_value()]
  expect times.map(time => offset.at(time)) == [-20, -20, -35, -50, 0, 50, 50]
}

test "an offset is rounded down, whatever its sign and slope" {
  expect offset_of([(0, -20), (4, -21)]).at(1) == -21
  expect offset_of([(0, -21), (4, -20)]).at(3) == -21
  expect offset_of([(0, 20), (4, 21)]).at(3) == 20
  expect offset_of([(0, 21), (4, 20)]).at(1) == 20
}

test "of the marks at one time, the last wins" {
  expect offset_of([(5, 1), (3, 2), (5, 9), (3, 7), (5, 4)]) == offset_of([(3, 7), (5, 4)])
}

test "the steepest and longest lines are exact" {
  (low, high) = (Int.min_value(), Int.max_value())
  expect offset_of([(0, low), (high, high)]).at(high - 1) == high - 3
  expect offset_of([(0, high), (high, low)]).at(high - 1) == low + 2
  expect offset_of([(0, low), (2, high)]).at(1) == -1
}
