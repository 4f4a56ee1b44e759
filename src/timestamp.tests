import ./helpers { stamp }

test "a timestamp follows the clock, and counts when the clock is behind" {
  expect stamp(5, 3).next(9) == stamp(9, 0)
  expect stamp(5, 3).next(5) == stamp(5, 4)
  expect stamp(5, 3).next(0) == stamp(5, 4)
}

expect stamp(5, 9) < stamp(5, 10) < end_of(5) < stamp(6)
expect "{stamp(5, 10)} {end_of(5)}" == "5.10 5.*"
