// The week, counted in quarter hours, which is how the town sets all of its times.
import json { Json }

pub const per_hour = 4
pub const per_day = 24 * per_hour
pub const per_week = 7 * per_day

// A licensing day runs from 06:00 to 06:00, so the small hours are part of the night before.
pub const dawn = 6 * per_hour

// A time on the clock, in quarter hours since midnight.
pub type Time = Int where 0 <= it < per_day

// A quarter hour of the week, counted from the midnight at which Monday begins.
pub type Quarter = Int where 0 <= it < per_week

pub table Day | number: Int | label: Str  | short: Str | previous: Day {
  monday      | 0           | "Monday"    | "Mon"      | :sunday
  tuesday     | 1           | "Tuesday"   | "Tue"      | :monday
  wednesday   | 2           | "Wednesday" | "Wed"      | :tuesday
  thursday    | 3           | "Thursday"  | "Thu"      | :wednesday
  friday      | 4           | "Friday"    | "Fri"      | :thursday
  saturday    | 5           | "Saturday"  | "Sat"      | :friday
  sunday      | 6           | "Sunday"    | "Sun"      | :saturday
}

pub Day is Json

pub fn clock(hour: Int, minute: Int = 0) -> Time {
  require 0 <= hour < 24 and minute is 0 | 15 | 30 | 45
  claim result * 15 == hour * 60 + minute

  hour * per_hour + minute / 15
}

// The week is a circle, so a count that runs off either end comes round to the other.
pub fn wrap(quarters: Int) -> Quarter { quarters.floor_mod(per_week) }

// The quarter at which the calendar says `day` and the clock says `time`.
pub fn at(day: Day, time: Time) -> Quarter { day.number * per_day + time }

// The quarter at which the clock says `time` during a licensing day. Friday's 00:30 is on Saturday.
pub fn during(day: Day, time: Time) -> Quarter {
  wrap(at(day, time) + if time < dawn { per_day } else { 0 })
}

pub fn time_of(quarter: Quarter) -> Time { quarter % per_day }

pub fn calendar_day(quarter: Quarter) -> Day {
  claim at(result, time_of(quarter)) == quarter

  Day.all[quarter / per_day]
}

pub fn licensing_day(quarter: Quarter) -> Day {
  claim during(result, time_of(quarter)) == quarter

  calendar_day(wrap(quarter - dawn))
}

// A quarter of an hour after 23:45 it's midnight on the next date, on Sunday too.
pub proof fn the_clock_runs_on(quarter: Quarter) {
  spec next = wrap(quarter + 1)
  claim if time_of(quarter) == clock(23, minute: 45) {
    time_of(next) == clock(0) and calendar_day(next).previous == calendar_day(quarter)
  } else {
    time_of(next) == time_of(quarter) + 1 and calendar_day(next) == calendar_day(quarter)
  }
}

// How far a quarter is through the licensing week, which begins at dawn on Monday.
pub fn since_start(quarter: Quarter) -> Quarter { wrap(quarter - dawn) }

// How far a quarter is through its licensing day.
pub fn since_dawn(quarter: Quarter) -> Time { since_start(quarter) % per_day }

// The quarter that comes this long after a day's dawn.
pub fn after_dawn(day: Day, position: Int) -> Quarter { wrap(at(day, dawn) + position) }

// Returns every quarter of the week at which something holds.
pub fn quarters_where(holds: pure fn(Quarter) -> Bool) -> List<Quarter> {
  claim every quarter in 0..per_week { result.has(quarter) == holds(quarter) }
  claim result.is_empty() == every quarter in 0..per_week { not holds(quarter) }

  var found = List<Quarter>()
  for quarter in 0..per_week {
    invariant every other in 0..per_week { found.has(other) == (other < quarter and holds(other)) }

    if holds(quarter) { found.push(quarter) }
  }

  found
}
