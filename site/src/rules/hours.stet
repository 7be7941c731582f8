// Weekly hours, as a license writes them.
import json { Json }
import ./quarters { Quarters, Reach }
import ./soundness
import ./week { Day, Quarter, Time, at, dawn, per_day }

// One line of hours, such as "Friday and Saturday, 18:00 to 01:00". It begins during each of its
// licensing days, and ends when the clock next says `until`.
pub data Period { days: List<Day>, from: Time, until: Time }
pub Period is Json

// The same whole hours on all seven days.
pub fn nightly(from: Int, until: Int) -> Period {
  Period { days: Day.all, from: week.clock(from), until: week.clock(until) }
}

pub fn Period.length(self) -> Int {
  if @until > @from { @until - @from } else { @until - @from + per_day }
}

pub fn Period.covers(self, quarter: Quarter) -> Bool {
  @days.any(day => week.wrap(quarter - week.during(day, @from)) < @length())
}

// A line's start and end count from the dawn of its own licensing day, so it may end in the next.
pub fn Period.start(self) -> Time { (@from - dawn).floor_mod(per_day) }

pub fn Period.end(self) -> Int { @start() + @length() }

pub fn Period.reaches(self, day: Day, position: Int) -> Bool {
  @start() <= position < @end() and @days.has(day)
}

pub fn Period.covers_from_today(self, quarter: Quarter) -> Bool {
  @reaches(week.licensing_day(quarter), week.since_dawn(quarter))
}

pub fn Period.covers_from_yesterday(self, quarter: Quarter) -> Bool {
  week.since_dawn(quarter) + per_day < @end() and @days.has(week.licensing_day(quarter).previous)
}

// Whatever a line covers, it began in that licensing day or else in the one before.
pub proof fn a_line_began_today_or_yesterday(period: Period, quarter: Quarter) {
  spec (today, yesterday) =
    (period.covers_from_today(quarter), period.covers_from_yesterday(quarter))
  claim period.covers(quarter) == (today or yesterday) and not (today and yesterday)
}

// An early line starts before 06:00 and lasts until noon. "Sunday, 00:00 to 15:00" reads as
// Sunday's daytime, but takes Monday's. `Schedule.is_overrun` says when that matters.
pub fn Period.is_early(self) -> Bool {
  claim result == not soundness.keeps_to_its_days(self, true)

  @from < dawn and @from + @length() >= week.clock(12) and not @days.is_empty()
}

pub fn Period.toggle(edit self, day: Day) {
  claim every other: Day {
    @days.has(other) == ((old @days).has(other) != (other == day))
  }

  @days = Day.all.filter(other => @days.has(other) != (other == day))
}

pub fn covers(hours: [Period], quarter: Quarter) -> Bool {
  hours.any(period => period.covers(quarter))
}

// Writes times as lines that cover just those, and never overlap. It joins times across dawn, so a
// time may come to start on another day, whose date may have other hours.
pub fn lines_ignoring_occasions(times: Quarters) -> List<Period> {
  var periods = List<Period>()
  for stretch in stretches(times) {
    day = week.licensing_day(stretch.start)
    add_day(edit periods, day, week.time_of(stretch.start), week.time_of(stretch.end()))
  }

  periods
}

// These are the two parts of an early line.
pub fn Period.until_dawn(self) -> Period { Period { ..self, until: dawn } }

pub fn Period.from_dawn(self) -> Period {
  Period { days: Day.all.filter(day => @days.has(day.previous)), from: dawn, until: @until }
}

// Writes lines in which every time still starts on the day that it did, so none moves onto a date
// that has other hours. A stretch that would have to start in the next day is left out.
pub fn lines_safe_beside_occasions(reach: Reach) -> List<Period> {
  var lines = List<Period>()
  for day in Day.all {
    var start = 0
    while start < per_day {
      var end = start
      while end < 2 * per_day - 1 and reach.has(day, end) { end += 1 }
      if end == start {
        start += 1
        continue
      }

      // A line lasts a day at most, and the one that takes over has to start today too.
      if end - start > per_day { end -= per_day }
      add_day(edit lines, day, (start + dawn) % per_day, (end + dawn) % per_day)
      start = end
    }
  }

  lines
}

// Days that have the same times share a line.
fn add_day(edit lines: List<Period>, day: Day, from: Time, until: Time) {
  if edit lines.first_where(it => it.from == from and it.until == until) is some(line) {
    line.days.push(day)
  } else {
    lines.push(Period { days: [day], from, until })
  }
}

data Stretch { start: Quarter, length: Int }

fn Stretch.end(self) -> Quarter { week.wrap(@start + @length) }

// Joins neighboring quarters into stretches of at most a day, which is the longest that a period
// can be.
fn stretches(times: Quarters) -> List<Stretch> {
  // Starting at a gap keeps a stretch whole if it runs over the end of the week.
  gaps = week.quarters_where(quarter => not times.has(quarter))
  origin = gaps.min_by(week.since_start) else dawn

  var found = List<Stretch>()
  for step in 0..week.per_week {
    quarter = week.wrap(origin + step)
    if not times.has(quarter) { continue }
    if edit found.last() is some(last) and last.end() == quarter and last.length < per_day {
      last.length += 1
    } else {
      found.push(Stretch { start: quarter, length: 1 })
    }
  }

  found.sorted_by(stretch => week.since_start(stretch.start))
}

// The claims below say by the calendar just when each kind of period is in force. `previous` comes
// from a table, so they share no arithmetic with the code about the end of the week.
pub proof fn daytime_hours_stay_on_their_day(period: Period, day: Day, time: Time) {
  require dawn <= period.from < period.until
  claim period.covers(at(day, time))
    == (period.days.has(day) and period.from <= time < period.until)
}

pub proof fn late_hours_belong_to_their_evening(period: Period, day: Day, time: Time) {
  require dawn <= period.from and period.until <= period.from

  spec began_today = period.days.has(day) and time >= period.from
  spec began_yesterday = period.days.has(day.previous) and time < period.until
  claim period.covers(at(day, time)) == (began_today or began_yesterday)
}

pub proof fn small_hours_belong_to_the_night_before(period: Period, day: Day, time: Time) {
  require period.from < dawn and period.from < period.until

  spec is_between = period.from <= time < period.until
  claim period.covers(at(day, time)) == (period.days.has(day.previous) and is_between)
}

// "Sunday, 05:00 to 01:00" starts in the last hour of Sunday night, so it ends on Tuesday's date.
pub proof fn small_hours_can_run_past_the_next_midnight(period: Period, day: Day, time: Time) {
  require period.until <= period.from < dawn

  spec began_today = period.days.has(day.previous) and time >= period.from
  spec began_yesterday = period.days.has(day.previous.previous) and time < period.until
  claim period.covers(at(day, time)) == (began_today or began_yesterday)
}

// This has no `require`, so no kind of period and no quarter can fall between the cases above.
pub proof fn all_hours_follow_the_calendar(hours: [Period], quarter: Quarter) {
  spec date = week.calendar_day(quarter)
  spec time = week.time_of(quarter)
  claim covers(hours, quarter) == any period in hours {
    if period.from < period.until {
      starts_on(period, date) and period.from <= time < period.until
    } else {
      (starts_on(period, date) and period.from <= time)
        or (starts_on(period, date.previous) and time < period.until)
    }
  }
}

spec fn starts_on(period: Period, date: Day) -> Bool {
  period.days.has(if period.from < week.clock(6) { date.previous } else { date })
}

// A venue never loses the end of its Sunday night because the week has run out.
pub proof fn sunday_night_runs_into_monday(period: Period, time: Time) {
  require period.days.has(:sunday) and dawn <= period.from and time < period.until <= period.from
  claim period.covers(at(:monday, time))
}
