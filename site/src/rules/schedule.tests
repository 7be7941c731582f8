import ./fixtures { daily, date, give, occasion, tavern }
import ./license { License }
import ./week { Day, clock }

// The hour is in the licensing day, so 2 is that night's.
fn is_open(license: License, day: Str, hour: Int) -> Bool {
  quarter = week.during(Day.all[date(day).weekday() - 1], clock(hour))
  setting = calendar.setting_on(license.occasions.items, date(day))
  license.schedule_of(:opening).covers(Instant { quarter, setting })
}

test "a line belongs to the date that it starts on, at an occasion's edges and the year's end" {
  var license = License { opening: daily(22, 9) }
  give(edit license, :opening, occasion((31, 12), (31, 12)), daily(18, 11))
  hours = [8, 10, 19, 23, 2]
  expect hours.filter(it => is_open(license, "2027-12-30", it)) == [8, 23, 2]
  expect hours.filter(it => is_open(license, "2027-12-31", it)) == [8, 19, 23, 2]
  expect hours.filter(it => is_open(license, "2028-01-01", it)) == [8, 10, 23, 2]
}

test "the shortest occasion wins, and then the first added, even once it has been restored" {
  var license = tavern()
  give(edit license, :opening, occasion((1, 10), (31, 3), id: 1), daily(7, 8))
  give(edit license, :opening, occasion((27, 2), (28, 2), id: 2), daily(8, 9))
  give(edit license, :opening, occasion((26, 2), (27, 2), id: 3), daily(9, 10))

  // This has three days, counting 29 February.
  give(edit license, :opening, occasion((28, 2), (1, 3), id: 4), daily(10, 11))
  license.occasions.delete(2)
  expect is_open(license, "2027-02-27", 9) and is_open(license, "2027-02-28", 10)
  license.occasions.restore(2)
  for (day, hour) in [
    ("02-25", 7), ("02-26", 9), ("02-27", 8), ("02-28", 8), ("03-01", 10), ("04-01", 12),
  ] {
    expect [7, 8, 9, 10, 12].filter(it => is_open(license, "2027-{day}", it)) == [hour]
  }
}

test "other years skip 29 February" {
  var license = tavern()
  give(edit license, :opening, occasion((29, 2), (29, 2)), [])
  expect ["2027-02-28", "2027-03-01", "2028-02-28", "2028-03-01"].all(
    it => is_open(license, it, 13)
  )
  expect not is_open(license, "2028-02-29", 13)
}
