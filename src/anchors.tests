test "the nearest frame may be on either side, or at either end" {
  expect [0, 10, 14, 16, 20, 99].map(time => nearest([10, 20], time)) == [0, 0, 0, 1, 1, 1]
}

test "of two frames that are equally near, the earlier is taken" {
  expect nearest([0, 10, 20, 30], 15) == 1
}

test "the largest distances don't overflow" {
  last = Int.max_value()
  expect nearest([0, last], last / 2) == 0
  expect nearest([0, last], last / 2 + 1) == 1
}
