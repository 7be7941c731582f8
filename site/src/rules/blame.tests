import ./fixtures { bar, daily, give, occasion, permit, tavern }
import ./stock
import ./week
import ./hours

const summer = occasion((1, 4), (30, 9), name: "Summer", id: 1)
const winter = occasion((1, 10), (31, 3), name: "Winter", id: 2)
const feast = occasion((25, 12), (25, 12), name: "Feast", id: 3)

// The occasions that each problem is blamed on, which are none for the usual week's.
fn blamed(license: License) -> List<Text> {
  problems.find(license).map(it => match it.cause {
    :usual_week => ""
    :occasions(setting) => each_once(setting).map(cause => cause.name).join(" and ")
  })
}

// It has no usual opening hours, so its usual week is at fault whenever there's dancing.
fn seasonal(summer_until: Int, winter_until: Int) -> License {
  var license = License { ..tavern(), opening: [] }
  permit(edit license, :dancing, [bar], daily(19, 23))
  give(edit license, :opening, summer, daily(12, summer_until))
  give(edit license, :opening, winter, daily(12, winter_until))
  license
}

test "where seasons fill the year, the one that's at fault is blamed, and not the usual week" {
  expect blamed(seasonal(23, 23)).is_empty()
  expect blamed(seasonal(23, 22)) == ["Winter"]
  var license = seasonal(23, 23)
  give(edit license, :opening, feast, [])
  expect blamed(license) == ["Feast"]
}

test "where seasons fill the year, a fault that's the same in all of them is flagged once" {
  expect blamed(seasonal(22, 22)) == [""]

  var license = tavern()
  permit(edit license, :dancing, [bar], daily(19, 2))
  duty = Clause.condition(stock.adopt(edit license, "N4"))
  for season in [summer, winter] { give(edit license, duty, season, daily(22, 7)) }
  give(edit license, :permission(1), feast, [])
  expect blamed(license) == [""]
}

test "a season whose door staff fall short is blamed, though there are no usual ones" {
  var license = License { ..tavern(), opening: daily(12, 2) }
  staff = Clause.condition(stock.adopt(edit license, town.door_staff_code))
  license.set_hours(staff, [])
  give(edit license, staff, summer, daily(21, 3))
  give(edit license, staff, winter, daily(21, 1))
  expect blamed(license) == ["Winter"]
}

test "a usual problem is the usual week's too, and any other has an occasion to name" (seed: u32) {
  license = fixtures.drawn(seed)
  var plain = copy license
  for id in 1..=3 { plain.occasions.delete(id) }
  weekly = problems.find(plain)
  for problem in problems.find(license).filter(it => not it.spells.is_empty()) {
    is_dated = not license.occasions_of(problem.clause).is_empty()
    if problem.is_usual() and problem.fault == :runs_into_next_day and is_dated {
      // A line on all seven days is only at fault while there's an occasion, but it's a usual line.
      early = license.hours_of(problem.clause).filter(it => it.is_early())
      expect not early.is_empty()
        and problem.times.list() == week.quarters_where(it => hours.covers(early, it))
    } else if problem.is_usual() {
      same = weekly.first_where(it => it.clause == problem.clause and it.fault == problem.fault)
      expect same is some(found)
        and not problem.times.is_empty()
        and found.times.includes(problem.times)
    } else {
      expect problem.dates is some(dates) and not dates.is_empty()
    }
  }
}
