// What a license allows at a given time. The opening hours and the permissions give, and the
// conditions take away.
import ./hours
import ./license { Activity, Area, Condition, Effect, License }
import ./meaning
import ./roll { Id }
import ./week { Quarter }

pub fn is_open(license: License, quarter: Quarter) -> Bool {
  claim result == meaning.is_open(license, quarter)

  is_shut = license.conditions.items.any(
    it => it.effect == :shut and it.area is none and it.is_in_force(quarter)
  )
  hours.covers(license.opening, quarter) and not is_shut
}

fn is_under(license: License, effect: Effect, area: Id, quarter: Quarter) -> Bool {
  license.conditions.items.any(it => it.effect == effect and it.governs(area, quarter))
}

pub fn is_area_open(license: License, area: Id, quarter: Quarter) -> Bool {
  claim result == meaning.is_area_open(license, area, quarter)
  claim if result { is_open(license, quarter) }

  license.areas.has(area)
    and hours.covers(license.opening, quarter)
    and not is_under(license, :shut, area, quarter)
}

pub fn allows(license: License, activity: Activity, area: Id, quarter: Quarter) -> Bool {
  spec is_granted = any permission in license.permissions.items {
    permission.activity == activity
      and permission.areas.has(area)
      and hours.covers(permission.hours, quarter)
  }

  spec is_stopped = any condition in license.conditions.items {
    (condition.effect == :shut or condition.effect == :ban(activity))
      and (if condition.area is some(only) { only == area })
      and (if condition.hours is some(periods) { hours.covers(periods, quarter) })
  }

  spec is_there = license.areas.has(area) and hours.covers(license.opening, quarter)
  claim result == (is_there and is_granted and not is_stopped)
  claim result == meaning.allows(license, activity, area, quarter)

  license.permissions.items.any(it => it.grants(activity, area, quarter))
    and is_area_open(license, area, quarter)
    and not is_under(license, :ban(activity), area, quarter)
}

// The limit that a condition sets just now on one area, or on the whole premises for none.
pub fn limit_on(condition: Condition, area: Id?, quarter: Quarter) -> Int? {
  :limit(people) = condition.effect else return none
  is_there = condition.area is none or condition.area == area
  if is_there and condition.is_in_force(quarter) { people } else { none }
}

fn lowest_limit(license: License, area: Id?, quarter: Quarter, room: Int) -> Int {
  claim meaning.is_the_most(license, area, quarter, room, result)

  limits = license.conditions.items.filter_map(it => limit_on(it, area, quarter))
  min(room, limits.min() else room)
}

pub fn area_capacity(license: License, area: Area, quarter: Quarter) -> Int {
  claim meaning.area_holds(license, area, quarter, result)
  claim 0 <= result <= area.capacity

  if not is_area_open(license, area.id, quarter) { return 0 }
  lowest_limit(license, area.id, quarter, area.capacity)
}

pub fn capacity(license: License, quarter: Quarter) -> Int {
  spec in_all_areas = license.areas.items.sum(area => area_capacity(license, area, quarter))
  claim meaning.is_the_most(license, none, quarter, in_all_areas, result)

  // Nobody is let into closed premises.
  claim if not meaning.is_open(license, quarter) { result == 0 }

  room = license.areas.items.sum(area => area_capacity(license, area, quarter))
  lowest_limit(license, none, quarter, room)
}

// Dragging conditions about changes their numbers, and never what the venue may do.
pub proof fn order_changes_nothing(
  before: License,
  after: License,
  activity: Activity,
  area: Id,
  quarter: Quarter,
) {
  require identical(after, License { ..before, conditions: after.conditions })
  require is_permutation(after.conditions.items, before.conditions.items)
  claim allows(after, activity, area, quarter) == allows(before, activity, area, quarter)
}
