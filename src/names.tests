test "a time keeps every digit" {
  expect capture_time("1798761600123456789.jpg", none) == 1798761600123456789
  expect capture_time("9223372036854775807.bin", none) == Int.max_value()
  expect capture_time("000120.png", none) == 120
  expect capture_time("0", none) == 0
}

test "any time reads back" (time: Time) { expect capture_time("{time}.jpg", none) == time }

test "other names have no time" {
  name = each(
    "",
    ".jpg",
    "calib.txt",
    "cam_12.jpg",
    "12a.jpg",
    "-12.jpg",
    "+12.jpg",
    " 12.jpg",
    "1e9.jpg",
    "12.",
    "12.5",
    "12.5.png",
    "12.png.part",
    "9223372036854775808.jpg",
  )
  expect capture_time(name, none) is none
}

test "a chosen extension has to be the whole ending" {
  expect capture_time("12.pcd.bin", "pcd.bin") == 12
  expect capture_time(each("12", "12.pcd", "12.bin", "12.pcd.bin.part"), "pcd.bin") is none
}

test "an empty extension chooses the names that have none" {
  expect capture_time("12", "") == 12
  expect capture_time(each("", "12.", "12.jpg", "12.5", "notes"), "") is none
}
