// What a license allows at a given time. The opening hours and the permissions give, and the
// conditions take away.
import ./calendar { Instant }
import ./license { Activity, Area, Condition, Effect, License }
import ./meaning
import ./roll { Id }

pub fn is_open(license: License, now: Instant) -> Bool {
  claim result == meaning.is_open(license, now)

  is_shut = license.conditions.items.any(
    it => it.effect == :shut and it.area is none and it.is_in_force(now)
  )
  license.opening_schedule().covers(now) and not is_shut
}

fn is_under(license: License, effect: Effect, area: Id, now: Instant) -> Bool {
  license.conditions.items.any(it => it.effect == effect and it.governs(area, now))
}

pub fn is_area_open(license: License, area: Id, now: Instant) -> Bool {
  claim result == meaning.is_area_open(license, area, now)
  claim if result { is_open(license, now) }

  license.areas.has(area)
    and license.opening_schedule().covers(now)
    and not is_under(license, :shut, area, now)
}

pub fn allows(license: License, activity: Activity, area: Id, now: Instant) -> Bool {
  spec is_granted = any permission in license.permissions.items {
    permission.activity == activity
      and permission.areas.has(area)
      and permission.schedule().covers(now)
  }

  spec is_stopped = any condition in license.conditions.items {
    (condition.effect == :shut or condition.effect == :ban(activity))
      and (if condition.area is some(only) { only == area })
      and (if condition.schedule() is some(schedule) { schedule.covers(now) })
  }

  spec is_there = license.areas.has(area) and license.opening_schedule().covers(now)
  claim result == (is_there and is_granted and not is_stopped)
  claim result == meaning.allows(license, activity, area, now)

  license.permissions.items.any(it => it.grants(activity, area, now))
    and is_area_open(license, area, now)
    and not is_under(license, :ban(activity), area, now)
}

// The limit that a condition sets just now on one area, or on the whole premises for none.
pub fn limit_on(condition: Condition, area: Id?, now: Instant) -> Int? {
  :limit(people) = condition.effect else return none
  is_there = condition.area is none or condition.area == area
  if is_there and condition.is_in_force(now) { people } else { none }
}

fn lowest_limit(license: License, area: Id?, now: Instant, room: Int) -> Int {
  claim meaning.is_the_most(license, area, now, room, result)

  limits = license.conditions.items.filter_map(it => limit_on(it, area, now))
  min(room, limits.min() else room)
}

pub fn area_capacity(license: License, area: Area, now: Instant) -> Int {
  claim meaning.area_holds(license, area, now, result)
  claim 0 <= result <= area.capacity

  if not is_area_open(license, area.id, now) { return 0 }
  lowest_limit(license, area.id, now, area.capacity)
}

pub fn capacity(license: License, now: Instant) -> Int {
  spec in_all_areas = license.areas.items.sum(area => area_capacity(license, area, now))
  claim meaning.is_the_most(license, none, now, in_all_areas, result)

  // Nobody is let into closed premises.
  claim if not meaning.is_open(license, now) { result == 0 }

  room = license.areas.items.sum(area => area_capacity(license, area, now))
  lowest_limit(license, none, now, room)
}

// Dragging conditions about changes their numbers, and never what the venue may do.
pub proof fn order_changes_nothing(
  before: License,
  after: License,
  activity: Activity,
  area: Id,
  now: Instant,
) {
  require identical(after, License { ..before, conditions: after.conditions })
  require is_permutation(after.conditions.items, before.conditions.items)
  claim allows(after, activity, area, now) == allows(before, activity, area, now)
}
