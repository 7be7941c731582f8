import ./fixtures { date, occasion }

// Each date of a leap year is an occasion, so that a setting says which dates it's made of.
fn each_date() -> List<Occasion> {
  List.filled_by(per_year, number => {
    Occasion { id: number, first: Yearday.numbered(number), last: Yearday.numbered(number) }
  })
}

test "the scenes are just those of the real calendar, where each falls on every day of the week" {
  set_time_limit(2m)
  all = each_date()
  var seen = Set<(Setting, Int)>()

  // 2100 isn't a leap year.
  for today in date("2071-01-01").through(date("2101-01-01")) {
    setting = setting_on(all, today)
    for i, found in [setting.yesterday, setting.today, setting.tomorrow] {
      real = today.plus_days(i - 1) else panic("this is a date")
      expect found.map(it => (it.first.day, it.first.month)) == [(real.day, real.month)]
    }

    seen.add((setting, today.weekday()))
  }

  expect seen == Set.of(scenes(all).flat_map(it => List.filled_by(7, i => (it.setting, i + 1))))
}

test "28 February is the eve of both 29 February and 1 March" {
  spring = occasion((1, 3), (2, 3))
  found =
    scenes([spring]).map(it => (it.setting.today.size, it.setting.tomorrow.size, it.dates.size))
  expect found == [(0, 0, 362), (0, 1, 2), (1, 1, 1), (1, 0, 1), (0, 0, 1)]
}
