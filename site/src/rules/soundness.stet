// What it means for a license to have no conflict and no broken reference. None of this runs. It's
// the specification that problems.stet is proved to match, so keep the two apart. It builds on
// meaning.stet, and names the music and the standard conditions' codes for itself.
import ./calendar { Instant, Setting }
import ./hours { Period }
import ./license { Activity, Area, Condition, License, Permission }
import ./meaning {
  allows, governs, grants, has_area, has_condition, is_area_open, is_in_force, is_in_opening_hours,
  is_in_permitted_hours, is_open, is_standard,
}
import ./occasions { Occasion, per_year }
import ./problems
import ./roll { Id }
import ./schedule { Schedule }
import ./week { Day, Time, clock, per_week, time_of }
import ./wording

pub spec fn is_sound(license: License) -> Bool {
  is_opening_sound(license)
    and (every permission in license.permissions.items { is_permission_sound(license, permission) })
    and (every condition in license.conditions.items { is_condition_sound(license, condition) })
}

// A license that lacks any of this may be sound, but can't be issued.
pub spec fn is_complete(license: License) -> Bool {
  given = license.particulars
  (every text in [given.venue, given.address, given.holder, given.number] { not text.is_blank() })
    and not license.permissions.items.is_empty()
}

// Each of these stands for some dates, on every day of the week.
pub spec fn occurs(license: License, setting: Setting) -> Bool {
  calendar.occurs(setting, license.occasions.items)
}

pub spec fn are_apart(schedule: Schedule, now: Instant) -> Bool {
  is_one_set = schedule.prevailing(now.setting.yesterday) == schedule.prevailing(now.setting.today)
  lines = schedule.lines_on(now.setting.today)
  if is_one_set {
    lines.count(line => line.covers(now.quarter)) <= 1
  } else {
    lines.count(line => line.covers_from_today(now.quarter)) <= 1
  }
}

pub spec fn are_apart_on(schedule: Schedule, setting: Setting) -> Bool {
  opaque
  every quarter in 0..per_week { are_apart(schedule, Instant { quarter, setting }) }
}

pub spec fn covers_some_time(license: License, schedule: Schedule) -> Bool {
  any setting: Setting {
    occurs(license, setting)
      and any quarter in 0..per_week { schedule.covers(Instant { quarter, setting }) }
  }
}

// This is asked of every clause that has hours.
pub spec fn is_schedule_sound(license: License, schedule: Schedule) -> Bool {
  never_overlaps = every setting: Setting {
    if occurs(license, setting) { are_apart_on(schedule, setting) }
  }

  never_overlaps and has_its_occasions(license, schedule) and has_no_clash(license, schedule)
}

pub spec fn has_its_occasions(license: License, schedule: Schedule) -> Bool {
  every given in schedule.occasional {
    any occasion in license.occasions.items { occasion.id == given.occasion }
  }
}

pub spec fn has_no_clash(license: License, schedule: Schedule) -> Bool {
  every one in license.occasions.items {
    every other in license.occasions.items {
      if one.id < other.id and schedule.has(one.id) and schedule.has(other.id) {
        can_share_a_clause(one, other)
      }
    }
  }
}

pub spec fn can_share_a_clause(one: Occasion, other: Occasion) -> Bool {
  share_a_date = any date in 0..per_year { one.includes(date) and other.includes(date) }
  not share_a_date or is_nested_in(one, other) or is_nested_in(other, one)
}

pub spec fn is_nested_in(inner: Occasion, outer: Occasion) -> Bool {
  inner.length() < outer.length() and every date in 0..per_year {
    if inner.includes(date) { outer.includes(date) }
  }
}

pub spec fn is_opening_sound(license: License) -> Bool {
  opaque
  is_schedule_sound(license, Schedule {
    usual: license.opening,
    occasional: license.occasional_opening,
  })
    and every setting: Setting {
      if occurs(license, setting) { is_opening_sound_on(license, setting) }
    }
}

pub spec fn is_opening_sound_on(license: License, setting: Setting) -> Bool {
  every quarter in 0..per_week {
    now = Instant { quarter, setting }
    keeps_dead_hours(license, now)
      and staffs_the_doors(license, now)
      and (if is_in_opening_hours(license, now) { admits_the_public(license, now) })
  }
}

pub spec fn keeps_dead_hours(license: License, now: Instant) -> Bool {
  if clock(3) <= time_of(now.quarter) < clock(6) { not is_in_opening_hours(license, now) }
}

pub spec fn staffs_the_doors(license: License, now: Instant) -> Bool {
  if clock(1) <= time_of(now.quarter) < clock(6) and is_open(license, now) {
    any it in license.conditions.items {
      is_standard(it, "D1") and it.area is none and is_in_force(it, now)
    }
  }
}

pub spec fn admits_the_public(license: License, now: Instant) -> Bool {
  has_an_open_area = any area in license.areas.items { is_area_open(license, area.id, now) }
  is_open(license, now) and (license.areas.items.is_empty() or has_an_open_area)
}

pub spec fn is_permission_sound(license: License, permission: Permission) -> Bool {
  opaque
  schedule = Schedule { usual: permission.hours, occasional: permission.occasional }
  not permission.areas.is_empty()
    and (every area in permission.areas { has_area(license, area) })
    and has_no_idle_area(license, permission)
    and covers_some_time(license, schedule)
    and is_schedule_sound(license, schedule)
    and every setting: Setting {
      if occurs(license, setting) { is_permission_sound_on(license, permission, setting) }
    }
}

pub spec fn is_permission_sound_on(
  license: License,
  permission: Permission,
  setting: Setting,
) -> Bool {
  every quarter in 0..per_week {
    now = Instant { quarter, setting }
    if is_in_permitted_hours(permission, now) {
      fits_the_license(license, permission, now) and fits_the_bylaws(license, permission, now)
    }
  }
}

pub spec fn is_used_in(license: License, permission: Permission, area: Id) -> Bool {
  opaque
  any setting: Setting {
    occurs(license, setting) and is_used_on(license, permission, area, setting)
  }
}

pub spec fn is_used_on(
  license: License,
  permission: Permission,
  area: Id,
  setting: Setting,
) -> Bool {
  opaque
  any quarter in 0..per_week {
    now = Instant { quarter, setting }
    is_in_permitted_hours(permission, now) and allows(license, permission.activity, area, now)
  }
}

pub spec fn has_no_idle_area(license: License, permission: Permission) -> Bool {
  is_used = any area in permission.areas { is_used_in(license, permission, area) }
  not is_used or every area in permission.areas {
    not has_area(license, area) or is_used_in(license, permission, area)
  }
}

spec fn fits_the_license(license: License, permission: Permission, now: Instant) -> Bool {
  is_in_opening_hours(license, now)
    and is_the_first(license, permission, now)
    and has_a_place(license, permission, now)
}

pub spec fn is_the_first(license: License, permission: Permission, now: Instant) -> Bool {
  every other in license.permissions.items {
    other.id >= permission.id
      or every area in permission.areas { not grants(other, permission.activity, area, now) }
  }
}

pub spec fn has_a_place(license: License, permission: Permission, now: Instant) -> Bool {
  has_an_area = any area in permission.areas { has_area(license, area) }
  if has_an_area {
    any area in permission.areas { allows(license, permission.activity, area, now) }
  }
}

spec fn fits_the_bylaws(license: License, permission: Permission, now: Instant) -> Bool {
  leaves_drinking_up(license, permission, now)
    and checks_ages(license, permission, now)
    and keeps_quiet(license, permission, now)
}

pub spec fn leaves_drinking_up(license: License, permission: Permission, now: Instant) -> Bool {
  if permission.activity == :alcohol and is_open(license, now) {
    is_open(license, now.later(1)) and is_open(license, now.later(2))
  }
}

pub spec fn checks_ages(license: License, permission: Permission, now: Instant) -> Bool {
  permission.activity != :alcohol or every area in permission.areas {
    if allows(license, :alcohol, area, now) {
      any it in license.conditions.items { is_standard(it, "C1") and governs(it, area, now) }
    }
  }
}

pub spec fn keeps_quiet(license: License, permission: Permission, now: Instant) -> Bool {
  stays_indoors = every area in license.areas.items {
    if area.is_outdoors and permission.areas.has(area.id) {
      not allows(license, permission.activity, area.id, now)
    }
  }

  is_music = permission.activity is :live_music | :recorded_music
  if is_music {
    stays_indoors or clock(9) <= time_of(now.quarter) < clock(22)
  }
}

pub spec fn is_condition_sound(license: License, condition: Condition) -> Bool {
  opaque
  has_its_targets = every piece in condition.wording {
    (piece is not :unmatched(_) | :range(_) | :unlinked(_))
      and (if piece is :area(id) { has_area(license, id) })
      and (if piece is :condition(id) { has_condition(license, id) })
  }

  fits_its_place = if condition.area is some(id) {
    any area in license.areas.items {
      area.id == id and (if condition.effect is :limit(people) { people <= area.capacity })
    }
  } else if condition.effect is :limit(people) {
    people <= license.areas.items.sum(area => area.capacity)
  }

  has_its_targets
    and not wording.cites_by_number(condition.title)
    and fits_its_place
    and if condition.hours is some(usual) {
      are_set_hours_sound(license, Schedule { usual, occasional: condition.occasional })
    }
}

pub spec fn are_set_hours_sound(license: License, schedule: Schedule) -> Bool {
  covers_some_time(license, schedule)
    and is_schedule_sound(license, schedule)
    and has_no_overrun(license, schedule)
}

pub spec fn has_no_overrun(license: License, schedule: Schedule) -> Bool {
  has_occasions = any occasion in license.occasions.items { schedule.has(occasion.id) }
  (every period in schedule.usual { keeps_to_its_days(period, has_occasions) })
    and every occasion in license.occasions.items {
      if schedule.has(occasion.id) {
        every period in schedule.lines_of(occasion.id) { keeps_to_its_days(period, true) }
      }
    }
}

// A line that starts in the small hours ends before noon, unless it treats all dates alike.
pub spec fn keeps_to_its_days(period: Period, has_occasions: Bool) -> Bool {
  picks_days = (any day: Day { period.days.has(day) })
    and (has_occasions or any day: Day { not period.days.has(day) })
  if picks_days and period.from < clock(6) { period.from < period.until < clock(12) }
}

// A licensee who follows an unstamped certificate is never caught out by its own closing time.
pub proof fn unstamped_hours_end_by_closing(
  license: License,
  permission: Permission,
  now: Instant,
) {
  require problems.find(license).is_empty() and license.permissions.items.has(permission)
  require occurs(license, now.setting)
  claim if is_in_permitted_hours(permission, now) { is_in_opening_hours(license, now) }
}

// Whoever comes at a time that Part 1 of an unstamped certificate gives finds somewhere to go in.
pub proof fn unstamped_opening_hours_are_true(license: License, now: Instant) {
  require problems.find(license).is_empty() and is_in_opening_hours(license, now)
  require occurs(license, now.setting)
  claim is_open(license, now)
  claim license.areas.items.is_empty()
    or any area in license.areas.items { is_area_open(license, area.id, now) }
}

// Each activity on an unstamped certificate can really take place, somewhere and at some time.
pub proof fn unstamped_permissions_can_be_used(license: License, permission: Permission) {
  require problems.find(license).is_empty() and license.permissions.items.has(permission)
  claim any area in permission.areas { is_used_in(license, permission, area) }
}

// Whoever is sold a drink under an unstamped certificate has somewhere to finish it.
pub proof fn unstamped_drinkers_have_half_an_hour(
  license: License,
  bar: Id,
  now: Instant,
  wait: Int,
) {
  require problems.find(license).is_empty() and allows(license, :alcohol, bar, now)
  require 0 <= wait <= 2
  require occurs(license, now.setting)
  claim any area in license.areas.items { is_area_open(license, area.id, now.later(wait)) }

  // The dead hours come between any sale and the next dawn, so the date's the same.
  prove keeps_dead_hours(license, Instant { quarter: now.quarter, setting: now.setting })
  prove now.later(wait) == Instant { quarter: week.wrap(now.quarter + wait), setting: now.setting }
  prove is_open(license, now.later(wait))
}

// An unstamped certificate never lets music outdoors keep the neighbors awake.
pub proof fn unstamped_nights_are_quiet(
  license: License,
  music: Activity,
  area: Area,
  now: Instant,
) {
  require problems.find(license).is_empty() and license.areas.items.has(area)
  require area.is_outdoors and music is :live_music | :recorded_music
  require occurs(license, now.setting)
  claim if allows(license, music, area.id, now) { clock(9) <= time_of(now.quarter) < clock(22) }
}

// Hours such as "Sunday, 05:00 to 01:00" take in Monday's daytime, which a reader might not expect.
// An unstamped certificate never opens the premises or permits anything by such a line.
pub proof fn unstamped_nights_never_take_in_the_next_day(
  license: License,
  setting: Setting,
  period: Period,
  day: Day,
) {
  require problems.find(license).is_empty() and period.days.has(day) and period.from < clock(6)
  require occurs(license, setting)
  require license.opening_schedule().lines_on(setting.today).has(period)
    or any it in license.permissions.items { it.schedule().lines_on(setting.today).has(period) }
  claim period.from < period.until <= clock(3)

  spec dead_hour = Instant { quarter: week.during(day, max(period.from, clock(3))), setting }

  // Any longer line would reach the dead hours, when the premises can't be open.
  prove period.from < period.until <= clock(3) or period.covers_from_today(dead_hour.quarter)
  prove not is_in_opening_hours(license, dead_hour)
}

// On an unstamped certificate, a condition's line that starts in the small hours never takes the
// lunch, afternoon or evening of a day that it doesn't name.
pub proof fn unstamped_conditions_fall_on_the_days_they_name(
  license: License,
  condition: Condition,
  period: Period,
  date: Day,
  time: Time,
) {
  require problems.find(license).is_empty() and license.conditions.items.has(condition)
  require condition.hours is some(periods) and periods.has(period)
  require period.from < clock(6) and time >= clock(11, minute: 45)
  claim if period.covers(week.at(date, time)) { period.days.has(date) }
}

// Nor does such a line for an occasion take the lunch of the day after it.
pub proof fn unstamped_occasions_end_with_their_last_night(
  license: License,
  condition: Condition,
  occasion: Occasion,
  period: Period,
  day: Day,
  time: Time,
) {
  require problems.find(license).is_empty() and license.conditions.items.has(condition)
  require license.occasions.items.has(occasion)
    and condition.schedule() is some(schedule)
    and schedule.has(occasion.id)
    and schedule.lines_of(occasion.id).has(period)
  require period.from < clock(6) and time >= clock(11, minute: 45)
  claim not period.covers(week.at(day, time))
}

// Nor does any such line take the lunch of a date that has other hours, or none.
pub proof fn unstamped_conditions_keep_off_dates_with_other_hours(
  license: License,
  condition: Condition,
  period: Period,
  now: Instant,
) {
  require problems.find(license).is_empty() and license.conditions.items.has(condition)
  require occurs(license, now.setting)
  require period.from < clock(6) and time_of(now.quarter) >= clock(11, minute: 45)
  claim if condition.schedule() is some(schedule)
      and schedule.lines_on(now.setting.yesterday).has(period)
      and period.covers(now.quarter) {
    schedule.prevailing(now.setting.today) == schedule.prevailing(now.setting.yesterday)
  }

  prove every it in now.setting.yesterday { license.occasions.items.has(it) }
  prove every it in now.setting.today { license.occasions.items.has(it) }
  prove if period.covers(now.quarter) { not keeps_to_its_days(period, true) }

  if condition.schedule() is some(schedule) { prove has_no_overrun(license, schedule) }
}
