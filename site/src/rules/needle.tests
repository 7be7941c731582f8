import ./fixtures { date, give, occasion, tavern }
import ./week { clock }

fn at(day: Str, hour: Int) -> Needle {
  Needle { quarter: clock(hour) }.on(date(day)) else panic("this week is in the calendar")
}

test "the next change can be months away, and there may be none" {
  var license = tavern()
  give(edit license, :opening, occasion((1, 10), (31, 3)), [])
  expect next_change(license, at("2027-12-01", 13), 1) == at("2028-04-01", 12)
  expect next_change(license, at("2027-12-01", 13), -1) == at("2027-09-30", 1)
  license.opening = []
  expect next_change(license, at("2027-12-01", 13), 1) is none
  expect next_change(license, Needle { quarter: 0 }, -1) is none
}

test "the next change is where stepping would first find one" (seed: u32, hour: u8) {
  set_time_limit(2m)
  license = fixtures.drawn(seed)
  direction = each(1, -1)
  from = at(each("2028-02-28", "2028-12-31"), hour % 24)
  for distance in 1..=per_week {
    [before, here] = [-1, 0].map(
      it => from.moved(direction * distance + it) else panic("this is a date")
    ) else panic("there are two")
    if read_off(license, before.instant(license)) != read_off(license, here.instant(license)) {
      expect next_change(license, from, direction) == here
      return
    }
  }
}

test "the needle stops at the calendar's end" {
  expect at("9999-12-26", 5).moved(4) is none
  expect at("9999-12-26", 5).on(date("9999-12-31")) is none
}

test "a problem is shown at its next time, which may be today or decades away" {
  var license = tavern()
  give(edit license, :opening, occasion((29, 2), (29, 2)), fixtures.weekly([:friday], 12, 2))
  problem = problems.find(license)[0]
  expect at_problem(license, problem, date("2036-02-29")) == at("2036-02-29", 1)
  expect at_problem(license, problem, date("2092-03-01")) == at("2104-02-29", 1)
}
