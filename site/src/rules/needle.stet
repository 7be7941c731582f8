// Where the strip's needle is: in the usual week, or in a week of the calendar.
import time
import ./calendar { Instant, Setting }
import ./license { License }
import ./problems { Problem }
import ./quarters
import ./reading { read_off }
import ./week { Day, Quarter, per_day, per_week }

// `monday` is none for the usual week.
pub data Needle { quarter: Quarter, monday: time.Date? = none }

// Within this many days every date falls on every weekday, even 29 February around 2100.
const horizon = 41 * 366

fn weekday(date: time.Date) -> Day { Day.all[date.weekday() - 1] }

// It's none if that week runs off the calendar, which ends with the year 9999.
fn in_week_of(date: time.Date, quarter: Quarter) -> Needle? {
  monday = try date.plus_days(-weekday(date).number)
  _ = try monday.plus_days(6)
  Needle { quarter, monday }
}

pub fn date_in(monday: time.Date?, day: Day) -> time.Date? { (try monday).plus_days(day.number) }

pub fn setting_in(license: License, monday: time.Date?, day: Day) -> Setting {
  calendar.setting_on(license.occasions.items, date_in(monday, day) else return Setting {})
}

// The licensing day, so 02:15 is that night's.
pub fn Needle.date(self) -> time.Date? { date_in(@monday, week.licensing_day(@quarter)) }

pub fn Needle.instant(self, license: License) -> Instant {
  Instant { quarter: @quarter, setting: setting_in(license, @monday, week.licensing_day(@quarter)) }
}

// Goes to the same time of day on a date, or to the same place in the usual week for none.
pub fn Needle.on(self, date: time.Date?) -> Needle? {
  day = date else return Needle { quarter: @quarter }
  in_week_of(day, week.during(weekday(day), week.time_of(@quarter)))
}

// The usual week comes round, and any other leads into its neighbors.
pub fn Needle.moved(self, steps: Int) -> Needle? {
  quarter = week.wrap(@quarter + steps)
  monday = @monday else return Needle { quarter }
  weeks = (week.since_start(@quarter) + steps).floor_div(per_week)
  in_week_of(try monday.plus_days(7 * weeks), quarter)
}

// Returns the nearest time at which the reading changes, looking forward for a `direction` of 1 and
// back for -1. It's none if the reading never does.
pub fn next_change(license: License, from: Needle, direction: Int) -> Needle? {
  var at = if direction > 0 { from } else { try from.moved(-1) }
  before = read_off(license, at.instant(license))

  // A season may be shut for months, so a day is skipped if one just like it had no change.
  var unchanging = Set<(Setting, Day)>()
  var days = 0
  while days <= if from.monday is none { 7 } else { horizon } {
    at = try at.moved(direction)
    now = at.instant(license)
    if week.since_dawn(at.quarter) == if direction > 0 { 0 } else { per_day - 1 } {
      days += 1
      kind = (copy now.setting, week.licensing_day(at.quarter))
      if unchanging.has(kind) {
        at = try at.moved(direction * (per_day - 1))
        continue
      }

      unchanging.add(kind)
    }

    if read_off(license, now) != before {
      return if direction > 0 { at } else { at.moved(1) }
    }
  }

  none
}

// A problem that comes on every date is shown in the usual week, and any other at its next time.
pub fn at_problem(license: License, problem: Problem, today: time.Date) -> Needle? {
  if problem.dates is none {
    return Needle { quarter: try problem.times.list().min_by(week.since_start) }
  }

  for wait in 0..horizon {
    date = try today.plus_days(wait)
    setting = calendar.setting_on(license.occasions.items, date)
    spell = problem.spells.first_where(it => it.scene.setting == setting) else continue
    if problem.times.is_empty() { return in_week_of(date, week.after_dawn(weekday(date), 0)) }
    times = spell.times.within(quarters.of_day(weekday(date)))
    if times.list().min_by(week.since_dawn) is some(first) { return in_week_of(date, first) }
  }

  none
}
