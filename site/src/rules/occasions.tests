import ./fixtures { occasion }

test "dates are numbered as the calendar numbers a leap year's" {
  start = fixtures.date("2028-01-01")
  for number in 0..per_year {
    date = start.plus_days(number) else panic("this is in 2028")
    expect Yearday.numbered(number) == Yearday { day: date.day, month: date.month }
    expect Yearday.numbered(number).number() == number
  }
}

test "an occasion's length counts both its ends, and 29 February" {
  expect occasion((31, 12), (31, 12)).length() == 1
  expect occasion((31, 12), (1, 1)).length() == 2
  expect occasion((28, 2), (1, 3)).length() == 3
  expect occasion((1, 3), (28, 2)).length() == 365
  expect occasion((1, 3), (29, 2)).length() == 366
}
