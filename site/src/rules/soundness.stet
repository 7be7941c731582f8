// What it means for a license to have no conflict and no broken reference. None of this runs. It's
// the specification that problems.stet is proved to match, so keep the two apart. It builds on
// meaning.stet, and names the music and the standard conditions' codes for itself.
import ./hours { Period, covers }
import ./license { Activity, Area, Condition, License, Permission }
import ./meaning {
  allows, governs, grants, has_area, has_condition, is_area_open, is_in_force, is_open, is_standard,
}
import ./problems
import ./roll { Id }
import ./week { Day, Quarter, Time, clock, per_week, time_of, wrap }
import ./wording

pub spec fn is_sound(license: License) -> Bool {
  is_opening_sound(license)
    and (every permission in license.permissions.items { is_permission_sound(license, permission) })
    and (every condition in license.conditions.items { is_condition_sound(license, condition) })
}

// A license that lacks any of this may be sound, but can't be issued.
pub spec fn is_complete(license: License) -> Bool {
  given = license.particulars
  (every text in [given.venue, given.address, given.holder, given.number] { not text.is_blank() })
    and not license.permissions.items.is_empty()
}

spec fn are_apart(periods: [Period]) -> Bool {
  every now in 0..per_week { periods.count(period => period.covers(now)) <= 1 }
}

spec fn cover_some_time(periods: [Period]) -> Bool {
  any now in 0..per_week { covers(periods, now) }
}

pub spec fn is_opening_sound(license: License) -> Bool {
  are_apart(license.opening) and every now in 0..per_week {
    has_door_staff = any it in license.conditions.items {
      is_standard(it, "D1") and it.area is none and is_in_force(it, now)
    }

    (if clock(3) <= time_of(now) < clock(6) { not covers(license.opening, now) })
      and (if clock(1) <= time_of(now) < clock(6) and is_open(license, now) { has_door_staff })
      and (if covers(license.opening, now) { admits_the_public(license, now) })
  }
}

pub spec fn admits_the_public(license: License, now: Quarter) -> Bool {
  has_an_open_area = any area in license.areas.items { is_area_open(license, area.id, now) }
  is_open(license, now) and (license.areas.items.is_empty() or has_an_open_area)
}

pub spec fn is_permission_sound(license: License, permission: Permission) -> Bool {
  not permission.areas.is_empty()
    and (every area in permission.areas { has_area(license, area) })
    and has_no_idle_area(license, permission)
    and cover_some_time(permission.hours)
    and are_apart(permission.hours)
    and every now in 0..per_week {
      if covers(permission.hours, now) {
        fits_the_license(license, permission, now) and fits_the_bylaws(license, permission, now)
      }
    }
}

pub spec fn is_used_in(license: License, permission: Permission, area: Id) -> Bool {
  any now in 0..per_week {
    covers(permission.hours, now) and allows(license, permission.activity, area, now)
  }
}

pub spec fn has_no_idle_area(license: License, permission: Permission) -> Bool {
  is_used = any area in permission.areas { is_used_in(license, permission, area) }
  not is_used or every area in permission.areas {
    not has_area(license, area) or is_used_in(license, permission, area)
  }
}

spec fn fits_the_license(license: License, permission: Permission, now: Quarter) -> Bool {
  covers(license.opening, now)
    and is_the_first(license, permission, now)
    and has_a_place(license, permission, now)
}

pub spec fn is_the_first(license: License, permission: Permission, now: Quarter) -> Bool {
  every other in license.permissions.items {
    other.id >= permission.id
      or every area in permission.areas { not grants(other, permission.activity, area, now) }
  }
}

pub spec fn has_a_place(license: License, permission: Permission, now: Quarter) -> Bool {
  has_an_area = any area in permission.areas { has_area(license, area) }
  if has_an_area {
    any area in permission.areas { allows(license, permission.activity, area, now) }
  }
}

spec fn fits_the_bylaws(license: License, permission: Permission, now: Quarter) -> Bool {
  leaves_drinking_up(license, permission, now)
    and checks_ages(license, permission, now)
    and keeps_quiet(license, permission, now)
}

pub spec fn leaves_drinking_up(license: License, permission: Permission, now: Quarter) -> Bool {
  if permission.activity == :alcohol and is_open(license, now) {
    is_open(license, wrap(now + 1)) and is_open(license, wrap(now + 2))
  }
}

pub spec fn checks_ages(license: License, permission: Permission, now: Quarter) -> Bool {
  permission.activity != :alcohol or every area in permission.areas {
    if allows(license, :alcohol, area, now) {
      any it in license.conditions.items { is_standard(it, "C1") and governs(it, area, now) }
    }
  }
}

pub spec fn keeps_quiet(license: License, permission: Permission, now: Quarter) -> Bool {
  stays_indoors = every area in license.areas.items {
    if area.is_outdoors and permission.areas.has(area.id) {
      not allows(license, permission.activity, area.id, now)
    }
  }

  is_music = permission.activity is :live_music | :recorded_music
  if is_music { stays_indoors or clock(9) <= time_of(now) < clock(22) }
}

pub spec fn is_condition_sound(license: License, condition: Condition) -> Bool {
  has_its_targets = every piece in condition.wording {
    (piece is not :unmatched(_) | :range(_) | :unlinked(_))
      and (if piece is :area(id) { has_area(license, id) })
      and (if piece is :condition(id) { has_condition(license, id) })
  }

  fits_its_place = if condition.area is some(id) {
    any area in license.areas.items {
      area.id == id and (if condition.effect is :limit(people) { people <= area.capacity })
    }
  } else if condition.effect is :limit(people) {
    people <= license.areas.items.sum(area => area.capacity)
  }

  has_its_targets
    and not wording.cites_by_number(condition.title)
    and fits_its_place
    and (if condition.hours is some(periods) { are_set_hours_sound(periods) })
}

pub spec fn are_set_hours_sound(periods: [Period]) -> Bool {
  cover_some_time(periods)
    and are_apart(periods)
    and every period in periods { keeps_to_its_days(period) }
}

// A line that starts in the small hours ends before noon, unless it treats all days alike.
pub spec fn keeps_to_its_days(period: Period) -> Bool {
  picks_days = (any day: Day { period.days.has(day) }) and any day: Day { not period.days.has(day) }
  if picks_days and period.from < clock(6) { period.from < period.until < clock(12) }
}

// A licensee who follows an unstamped certificate is never caught out by its own closing time.
pub proof fn unstamped_hours_end_by_closing(
  license: License,
  permission: Permission,
  now: Quarter,
) {
  require problems.find(license).is_empty() and license.permissions.items.has(permission)
  claim if covers(permission.hours, now) { covers(license.opening, now) }
}

// Whoever comes at a time that Part 1 of an unstamped certificate gives finds somewhere to go in.
pub proof fn unstamped_opening_hours_are_true(license: License, now: Quarter) {
  require problems.find(license).is_empty() and covers(license.opening, now)
  claim is_open(license, now)
  claim license.areas.items.is_empty()
    or any area in license.areas.items { is_area_open(license, area.id, now) }
}

// Each activity on an unstamped certificate can really take place, somewhere and at some time.
pub proof fn unstamped_permissions_can_be_used(license: License, permission: Permission) {
  require problems.find(license).is_empty() and license.permissions.items.has(permission)
  claim any area in permission.areas { is_used_in(license, permission, area) }
}

// Whoever is sold a drink under an unstamped certificate has somewhere to finish it.
pub proof fn unstamped_drinkers_have_half_an_hour(
  license: License,
  bar: Id,
  now: Quarter,
  wait: Int,
) {
  require problems.find(license).is_empty() and allows(license, :alcohol, bar, now)
  require 0 <= wait <= 2
  claim any area in license.areas.items { is_area_open(license, area.id, wrap(now + wait)) }
}

// An unstamped certificate never lets music outdoors keep the neighbors awake.
pub proof fn unstamped_nights_are_quiet(
  license: License,
  music: Activity,
  area: Area,
  now: Quarter,
) {
  require problems.find(license).is_empty() and license.areas.items.has(area)
  require area.is_outdoors and music is :live_music | :recorded_music
  claim if allows(license, music, area.id, now) { clock(9) <= time_of(now) < clock(22) }
}

// Hours such as "Sunday, 05:00 to 01:00" take in Monday's daytime, which a reader might not expect.
// An unstamped certificate never opens the premises or permits anything by such a line.
pub proof fn unstamped_nights_never_take_in_the_next_day(
  license: License,
  period: Period,
  day: Day,
) {
  require problems.find(license).is_empty() and period.days.has(day) and period.from < clock(6)
  require license.opening.has(period)
    or any it in license.permissions.items { it.hours.has(period) }
  claim period.from < period.until <= clock(3)

  spec dead_hour = week.during(day, max(period.from, clock(3)))

  // Any longer line would reach the dead hours, when the premises can't be open.
  prove period.from < period.until <= clock(3) or period.covers(dead_hour)
  prove not covers(license.opening, dead_hour)
}

// On an unstamped certificate, a condition's line that starts in the small hours never takes the
// lunch, afternoon or evening of a day that it doesn't name.
pub proof fn unstamped_conditions_fall_on_the_days_they_name(
  license: License,
  condition: Condition,
  period: Period,
  date: Day,
  time: Time,
) {
  require problems.find(license).is_empty() and license.conditions.items.has(condition)
  require condition.hours is some(periods) and periods.has(period)
  require period.from < clock(6) and time >= clock(11, minute: 45)
  claim if period.covers(week.at(date, time)) { period.days.has(date) }
}
