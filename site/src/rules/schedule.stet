// A clause's hours through the year: its usual lines, and those that replace them on occasions.
import ./calendar { Instant, Scene, Setting }
import ./hours { Period }
import ./occasions { Occasion }
import ./quarters { Quarters }
import ./roll { Id }
import ./soundness
import ./week { Day }

pub data OccasionHours { occasion: Id, lines: List<Period> }

// A set of hours is known by its occasion, which is none for the usual set.
pub data Schedule { usual: [Period], occasional: [OccasionHours] }

pub fn Schedule.has(self, occasion: Id) -> Bool { @occasional.any(it => it.occasion == occasion) }

pub fn Schedule.has_any(self, occasions: [Occasion]) -> Bool { occasions.any(it => @has(it.id)) }

pub fn Schedule.lines_of(self, occasion: Id?) -> [Period] {
  claim if occasion is some(id) and @has(id) {
    any given in @occasional { given.occasion == id and result == given.lines }
  } else {
    result == @usual
  }

  if @occasional.first_where(it => it.occasion == occasion) is some(it) { it.lines } else { @usual }
}

// The sets for occasions, but for one's. They're put in order, so that the same hours are the same
// terms in whichever order they were given.
pub fn Schedule.sets_without(self, occasion: Id) -> List<OccasionHours> {
  @occasional.filter(it => it.occasion != occasion).sorted_by(it => it.occasion)
}

pub fn Schedule.sets_with(self, occasion: Id, take lines: List<Period>) -> List<OccasionHours> {
  (@sets_without(occasion) + [OccasionHours { occasion, lines }]).sorted_by(it => it.occasion)
}

// Says whose hours these are on a date that falls in these occasions.
pub fn Schedule.prevailing(self, occasions: [Occasion]) -> Id? {
  claim (result is none) == every it in occasions { not @has(it.id) }
  claim result is none or any winner in occasions {
    result == winner.id and @has(winner.id) and every other in occasions {
      if @has(other.id) {
        winner.length() < other.length()
          or (winner.length() == other.length() and winner.id <= other.id)
      }
    }
  }

  occasions.filter(it => @has(it.id)).min_by(it => it.rank())?.id
}

pub fn Schedule.lines_on(self, occasions: [Occasion]) -> [Period] {
  claim if @prevailing(occasions) is some(winner) {
    any given in @occasional { given.occasion == winner and result == given.lines }
  } else {
    result == @usual
  }

  @lines_of(@prevailing(occasions))
}

// A line belongs to the licensing day on which it starts, and runs to its end.
pub fn Schedule.covers(self, now: Instant) -> Bool {
  @lines_on(now.setting.today).any(it => it.covers_from_today(now.quarter))
    or @lines_on(now.setting.yesterday).any(it => it.covers_from_yesterday(now.quarter))
}

// What it covers on a date with this setting, for each day of the week that the date might be.
pub fn Schedule.quarters(self, setting: Setting) -> Quarters {
  claim every quarter in 0..week.per_week {
    result.has(quarter) == @covers(Instant { quarter, setting })
  }

  own = quarters.of_any(@lines_on(setting.today), quarters.from_today)
  still_running = @lines_on(setting.yesterday).filter(it => it.end() > week.per_day)
  if still_running.is_empty() { return own }
  own.plus(quarters.of_any(still_running, quarters.from_yesterday))
}

// Whether it covers every time that the other does, in these scenes.
pub fn Schedule.includes(self, other: Schedule, year: [Scene]) -> Bool {
  claim result == every scene in year {
    every quarter in 0..week.per_week {
      now = Instant { quarter, setting: scene.setting }
      if other.covers(now) { @covers(now) }
    }
  }

  year.all(it => @quarters(it.setting).includes(other.quarters(it.setting)))
}

// Lines only overlap within one set, so yesterday's count only if they're from the same one.
pub fn Schedule.overlaps(self, setting: Setting) -> Quarters {
  claim every quarter in 0..week.per_week {
    result.has(quarter) == not soundness.are_apart(self, Instant { quarter, setting })
  }

  lines = @lines_on(setting.today)
  if lines.size < 2 { return quarters.empty }
  if @prevailing(setting.yesterday) == @prevailing(setting.today) {
    quarters.of_several(lines, quarters.of_line)
  } else {
    quarters.of_several(lines, quarters.from_today)
  }
}

// Whether a line would take the daytime of a date that it doesn't seem to be for. An early line on
// all seven days treats every date alike, unless one of the license's occasions has other hours.
pub fn Schedule.is_overrun(self, line: Period, occasions: [Occasion]) -> Bool {
  spec has_occasions = any it in occasions { @has(it.id) }
  claim result == not soundness.keeps_to_its_days(line, has_occasions)

  line.is_early() and (Day.all.any(day => not line.days.has(day)) or @has_any(occasions))
}

pub fn Schedule.overruns(self, set: Id?, occasions: [Occasion]) -> List<Period> {
  @lines_of(set).filter(it => @is_overrun(it, occasions))
}

// A time is covered by just the lines of the date on which they began. This goes by the clock: a
// line began today if it has run for no longer than it's been since 06:00.
pub proof fn hours_belong_to_the_date_they_began(schedule: Schedule, now: Instant) {
  spec since_dawn = quarters_since(week.clock(6), now)
  spec began_today = any line in schedule.lines_on(now.setting.today) {
    line.covers(now.quarter) and quarters_since(line.from, now) <= since_dawn
  }

  spec began_yesterday = any line in schedule.lines_on(now.setting.yesterday) {
    line.covers(now.quarter) and quarters_since(line.from, now) > since_dawn
  }

  claim schedule.covers(now) == (began_today or began_yesterday)
}

spec fn quarters_since(time: week.Time, now: Instant) -> Int {
  (week.time_of(now.quarter) - time).floor_mod(week.per_day)
}

// Where one set of lines holds both today and yesterday, they read as any weekly hours do.
pub proof fn one_set_reads_as_weekly_hours(schedule: Schedule, now: Instant) {
  require schedule.prevailing(now.setting.yesterday) == schedule.prevailing(now.setting.today)
  claim schedule.covers(now) == hours.covers(schedule.lines_on(now.setting.today), now.quarter)
}

// An occasion does nothing to a clause that it gives no hours, or away from its own dates.
pub proof fn other_clauses_and_dates_are_as_usual(schedule: Schedule, now: Instant) {
  require every it in now.setting.today { not schedule.has(it.id) }
  require every it in now.setting.yesterday { not schedule.has(it.id) }
  claim schedule.covers(now) == hours.covers(schedule.usual, now.quarter)
}

// Whatever occasions come before or after a date, a line of that date runs whole. It's measured
// from its start on the clock, and may end in the next licensing day.
pub proof fn a_line_runs_to_its_end(schedule: Schedule, began: Instant, line: Period, wait: Int) {
  require schedule.lines_on(began.setting.today).has(line)
  require line.days.has(week.licensing_day(began.quarter))
    and week.time_of(began.quarter) == line.from
  require 0 <= wait < line.length()
  claim schedule.covers(began.later(wait))
}
