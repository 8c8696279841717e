test "a time is in minutes and seconds" {
  expect clock(0) == "0:00" and clock(65) == "1:05" and clock(3600) == "60:00"
}

test "an average is rounded to the nearest tenth" {
  expect average(1, 3) == "0.3" and average(2, 3) == "0.7" and average(1, 4, " s") == "0.3 s"
  expect average(199, 20) == "10.0" and average(0, 0) == "-"
}

test "only nobody is 0%, and only everybody is 100%" {
  expect share(0, 1000) == "0%" and share(1, 1000) == "<1%" and share(125, 1000) == "13%"
  expect share(999, 1000) == ">99%" and share(1000, 1000) == "100%" and share(0, 0) == "-"
}
