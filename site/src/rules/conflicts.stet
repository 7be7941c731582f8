// When each conflict bites on a date with a given setting, for each day of the week that it might
// be.
import ./calendar { Instant, Setting }
import ./license { Activity, Condition, License, Permission }
import ./meaning
import ./quarters { Quarters, empty, of_any, of_line }
import ./roll { Id }
import ./soundness
import ./town
import ./week { per_week }

pub fn dead_hours(license: License, setting: Setting) -> Quarters {
  claim every quarter in 0..per_week {
    result.has(quarter) == not soundness.keeps_dead_hours(license, Instant { quarter, setting })
  }

  opening(license, setting).within(of_line(town.dead_hours))
}

pub fn without_door_staff(license: License, setting: Setting) -> Quarters {
  claim every quarter in 0..per_week {
    result.has(quarter) == not soundness.staffs_the_doors(license, Instant { quarter, setting })
  }

  staffed =
    in_force(license, setting, it => it.area is none and it.is_standard(town.door_staff_code))
  open(license, setting).within(of_line(town.door_staff_hours)).without(staffed)
}

pub fn nowhere_open(license: License, setting: Setting) -> Quarters {
  claim every quarter in 0..per_week {
    now = Instant { quarter, setting }
    result.has(quarter)
      == (meaning.is_in_opening_hours(license, now)
        and not soundness.admits_the_public(license, now))
  }

  if license.areas.items.is_empty() {
    return opening(license, setting).without(open(license, setting))
  }

  not_shut = of_any(
    license.areas.items,
    area => quarters.whole.without(
      in_force(license, setting, it => it.effect == :shut and it.reaches(area.id))
    ),
  )
  opening(license, setting).without(not_shut)
}

pub fn outside_opening(license: License, permission: Permission, setting: Setting) -> Quarters {
  claim every quarter in 0..per_week {
    now = Instant { quarter, setting }
    result.has(quarter)
      == (meaning.is_in_permitted_hours(permission, now)
        and not meaning.is_in_opening_hours(license, now))
  }

  permitted(permission, setting).without(opening(license, setting))
}

// Of two permissions that cover the same ground, the one that was written later is at fault.
pub fn repeated(license: License, permission: Permission, setting: Setting) -> Quarters {
  claim every quarter in 0..per_week {
    now = Instant { quarter, setting }
    result.has(quarter)
      == (meaning.is_in_permitted_hours(permission, now)
        and not soundness.is_the_first(license, permission, now))
  }

  earlier = rivals(license, permission)
  if earlier.is_empty() { return empty }
  permitted(permission, setting).within(of_any(earlier, other => permitted(other, setting)))
}

// The earlier permissions for the same activity in any of the same areas.
pub fn rivals(license: License, permission: Permission) -> List<Permission> {
  license.permissions.items.filter(other => {
    other.id < permission.id
      and other.activity == permission.activity
      and permission.areas.any(area => other.areas.has(area))
  })
}

pub fn left_nowhere(license: License, permission: Permission, setting: Setting) -> Quarters {
  proved require license.permissions.items.has(permission)
  claim every quarter in 0..per_week {
    now = Instant { quarter, setting }
    result.has(quarter)
      == (is_due(license, permission, now) and not soundness.has_a_place(license, permission, now))
  }

  if not permission.areas.any(area => license.areas.has(area)) { return empty }
  somewhere =
    of_any(permission.areas, area => unhindered(license, permission.activity, area, setting))
  due(license, permission, setting).without(somewhere)
}

pub fn is_used_in(license: License, permission: Permission, area: Id, setting: Setting) -> Bool {
  proved require license.permissions.items.has(permission) and permission.areas.has(area)
  claim result == soundness.is_used_on(license, permission, area, setting)

  due(license, permission, setting).meets(unhindered(license, permission.activity, area, setting))
}

pub fn without_drinking_up(license: License, permission: Permission, setting: Setting) -> Quarters {
  claim every quarter in 0..per_week {
    now = Instant { quarter, setting }
    result.has(quarter)
      == (meaning.is_in_permitted_hours(permission, now)
        and not soundness.leaves_drinking_up(license, permission, now))
  }

  if permission.activity != :alcohol { return empty }
  today = open(license, setting)
  tomorrow = open(license, setting.next())
  staying_open = today.ahead(1, tomorrow).within(today.ahead(2, tomorrow))
  permitted(permission, setting).within(today).without(staying_open)
}

pub fn disturbing_street(license: License, permission: Permission, setting: Setting) -> Quarters {
  proved require license.permissions.items.has(permission)
  claim every quarter in 0..per_week {
    now = Instant { quarter, setting }
    result.has(quarter)
      == (meaning.is_in_permitted_hours(permission, now)
        and not soundness.keeps_quiet(license, permission, now))
  }

  if not permission.activity.is_music { return empty }
  outdoors = license.areas.items.filter(area => area.is_outdoors and permission.areas.has(area.id))
  audible = of_any(outdoors, area => unhindered(license, permission.activity, area.id, setting))
  due(license, permission, setting).within(audible).within(of_line(town.quiet_hours))
}

pub fn without_proof_of_age(
  license: License,
  permission: Permission,
  setting: Setting,
) -> Quarters {
  proved require license.permissions.items.has(permission)
  claim every quarter in 0..per_week {
    now = Instant { quarter, setting }
    result.has(quarter)
      == (meaning.is_in_permitted_hours(permission, now)
        and not soundness.checks_ages(license, permission, now))
  }

  if permission.activity != :alcohol { return empty }
  unchecked = of_any(permission.areas, area => {
    checked =
      in_force(license, setting, it => it.reaches(area) and it.is_standard(town.proof_of_age_code))
    unhindered(license, :alcohol, area, setting).without(checked)
  })

  due(license, permission, setting).within(unchecked)
}

fn opening(license: License, setting: Setting) -> Quarters {
  claim every quarter in 0..per_week {
    result.has(quarter) == meaning.is_in_opening_hours(license, Instant { quarter, setting })
  }

  license.opening_schedule().quarters(setting)
}

fn open(license: License, setting: Setting) -> Quarters {
  claim every quarter in 0..per_week {
    result.has(quarter) == meaning.is_open(license, Instant { quarter, setting })
  }

  opening(license, setting)
    .without(in_force(license, setting, it => it.effect == :shut and it.area is none))
}

fn permitted(permission: Permission, setting: Setting) -> Quarters {
  claim every quarter in 0..per_week {
    result.has(quarter) == meaning.is_in_permitted_hours(permission, Instant { quarter, setting })
  }

  permission.schedule().quarters(setting)
}

spec fn is_due(license: License, permission: Permission, now: Instant) -> Bool {
  meaning.is_in_permitted_hours(permission, now) and meaning.is_in_opening_hours(license, now)
}

// When an activity would take place, but for the conditions.
fn due(license: License, permission: Permission, setting: Setting) -> Quarters {
  claim every quarter in 0..per_week {
    result.has(quarter) == is_due(license, permission, Instant { quarter, setting })
  }

  permitted(permission, setting).within(opening(license, setting))
}

// When an area is there, and no condition shuts it or bans the activity in it.
fn unhindered(license: License, activity: Activity, area: Id, setting: Setting) -> Quarters {
  claim every quarter in 0..per_week {
    now = Instant { quarter, setting }
    result.has(quarter)
      == (meaning.has_area(license, area)
        and not meaning.is_under(license, :shut, area, now)
        and not meaning.is_under(license, :ban(activity), area, now))
  }

  if not license.areas.has(area) { return empty }
  stopped = in_force(
    license,
    setting,
    it => it.reaches(area) and (it.effect == :shut or it.effect == :ban(activity)),
  )
  quarters.whole.without(stopped)
}

// When any condition of some kind is in force.
fn in_force(
  license: License,
  setting: Setting,
  is_of_kind: pure fn(Condition) -> Bool,
) -> Quarters {
  claim every quarter in 0..per_week {
    result.has(quarter) == any it in license.conditions.items {
      is_of_kind(it) and meaning.is_in_force(it, Instant { quarter, setting })
    }
  }

  of_any(license.conditions.items.filter(is_of_kind), it => hours_in_force(it, setting))
}

pub fn hours_in_force(condition: Condition, setting: Setting) -> Quarters {
  claim every quarter in 0..per_week {
    result.has(quarter) == meaning.is_in_force(condition, Instant { quarter, setting })
  }

  if condition.schedule() is some(schedule) { schedule.quarters(setting) } else { quarters.whole }
}
