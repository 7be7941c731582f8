// What a license allows at a given time, as the specification has it. None of this runs. It reads a
// license's fields for itself, so that a slip in one of the code's helpers can't change it too. It
// only borrows `Schedule.covers`, which schedule.stet and hours.stet prove against the calendar.
import ./calendar { Instant }
import ./license { Activity, Area, Condition, Effect, License, Permission }
import ./roll { Id }
import ./schedule { Schedule }

pub spec fn has_area(license: License, id: Id) -> Bool {
  any area in license.areas.items { area.id == id }
}

pub spec fn has_condition(license: License, id: Id) -> Bool {
  any condition in license.conditions.items { condition.id == id }
}

pub spec fn is_in_opening_hours(license: License, now: Instant) -> Bool {
  Schedule { usual: license.opening, occasional: license.occasional_opening }.covers(now)
}

pub spec fn is_in_permitted_hours(permission: Permission, now: Instant) -> Bool {
  Schedule { usual: permission.hours, occasional: permission.occasional }.covers(now)
}

pub spec fn grants(permission: Permission, activity: Activity, area: Id, now: Instant) -> Bool {
  permission.activity == activity
    and permission.areas.has(area)
    and is_in_permitted_hours(permission, now)
}

pub spec fn is_in_force(condition: Condition, now: Instant) -> Bool {
  if condition.hours is some(usual) {
    Schedule { usual, occasional: condition.occasional }.covers(now)
  }
}

pub spec fn governs(condition: Condition, area: Id, now: Instant) -> Bool {
  is_in_force(condition, now) and (if condition.area is some(only) { only == area })
}

pub spec fn is_standard(condition: Condition, code: Str) -> Bool {
  is_emptied = every piece in condition.wording {
    if piece is :words(text) { text.is_blank() }
  }

  condition.stock_code == code and not is_emptied
}

pub spec fn is_open(license: License, now: Instant) -> Bool {
  is_in_opening_hours(license, now) and every it in license.conditions.items {
    if it.effect == :shut and it.area is none { not is_in_force(it, now) }
  }
}

pub spec fn is_under(license: License, effect: Effect, area: Id, now: Instant) -> Bool {
  any it in license.conditions.items { it.effect == effect and governs(it, area, now) }
}

pub spec fn is_area_open(license: License, area: Id, now: Instant) -> Bool {
  has_area(license, area) and is_open(license, now) and not is_under(license, :shut, area, now)
}

pub spec fn is_granted(license: License, activity: Activity, area: Id, now: Instant) -> Bool {
  any permission in license.permissions.items { grants(permission, activity, area, now) }
}

pub spec fn allows(license: License, activity: Activity, area: Id, now: Instant) -> Bool {
  is_area_open(license, area, now)
    and is_granted(license, activity, area, now)
    and not is_under(license, :ban(activity), area, now)
}

// Permitted at this hour in an open area, but banned there.
pub spec fn is_barred(license: License, activity: Activity, area: Id, now: Instant) -> Bool {
  is_area_open(license, area, now)
    and is_granted(license, activity, area, now)
    and is_under(license, :ban(activity), area, now)
}

// A `place` of none is the whole premises, and a condition on those applies to each area too.
spec fn applies_to(condition: Condition, place: Id?, now: Instant) -> Bool {
  is_in_force(condition, now) and (if condition.area is some(only) { place == only })
}

// `people` is the most that both the room and every limit in force let into a place.
pub spec fn is_the_most(
  license: License,
  place: Id?,
  now: Instant,
  room: Int,
  people: Int,
) -> Bool {
  keeps_each_limit = every it in license.conditions.items {
    if it.effect is :limit(most) and applies_to(it, place, now) { people <= most }
  }

  reaches_a_limit = any it in license.conditions.items {
    it.effect is :limit(most) and applies_to(it, place, now) and people == most
  }

  people <= room and keeps_each_limit and (people == room or reaches_a_limit)
}

pub spec fn area_holds(license: License, area: Area, now: Instant, people: Int) -> Bool {
  if not is_area_open(license, area.id, now) { return people == 0 }
  is_the_most(license, area.id, now, area.capacity, people)
}
