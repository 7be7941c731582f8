// What it means for a license to have no conflict and no broken reference. None of this runs. It's
// the specification that problems.stet is proved to match, so keep the two apart.
import ./allowed { allows, is_open }
import ./hours { Period, covers }
import ./license { Activity, Area, Condition, License, Permission }
import ./problems
import ./roll { Id }
import ./town
import ./week { Quarter, clock, per_week, time_of, wrap }

pub spec fn is_sound(license: License) -> Bool {
  is_opening_sound(license)
    and (every permission in license.permissions.items { is_permission_sound(license, permission) })
    and (every condition in license.conditions.items { is_condition_sound(license, condition) })
}

spec fn are_apart(periods: [Period]) -> Bool {
  every now in 0..per_week { periods.count(period => period.covers(now)) <= 1 }
}

pub spec fn is_opening_sound(license: License) -> Bool {
  are_apart(license.opening) and every now in 0..per_week {
    has_door_staff = any it in license.conditions.items {
      it.is_standard(town.door_staff_code) and it.area is none and it.is_in_force(now)
    }

    (if clock(3) <= time_of(now) < clock(6) { not covers(license.opening, now) })
      and (if clock(1) <= time_of(now) < clock(6) and is_open(license, now) { has_door_staff })
  }
}

pub spec fn is_permission_sound(license: License, permission: Permission) -> Bool {
  (every area in permission.areas { license.areas.has(area) })
    and has_no_idle_area(license, permission)
    and are_apart(permission.hours)
    and every now in 0..per_week {
      if covers(permission.hours, now) {
        fits_the_license(license, permission, now) and fits_the_bylaws(license, permission, now)
      }
    }
}

pub spec fn is_used_in(license: License, permission: Permission, area: Id) -> Bool {
  any now in 0..per_week {
    covers(permission.hours, now) and allows(license, permission.activity, area, now)
  }
}

pub spec fn has_no_idle_area(license: License, permission: Permission) -> Bool {
  is_used = any area in permission.areas { is_used_in(license, permission, area) }
  not is_used or every area in permission.areas {
    not license.areas.has(area) or is_used_in(license, permission, area)
  }
}

spec fn fits_the_license(license: License, permission: Permission, now: Quarter) -> Bool {
  is_the_first = every other in license.permissions.items {
    other.id >= permission.id
      or every area in permission.areas { not other.grants(permission.activity, area, now) }
  }

  has_an_area = any area in permission.areas { license.areas.has(area) }
  has_a_place = any area in permission.areas { allows(license, permission.activity, area, now) }
  covers(license.opening, now) and is_the_first and (if has_an_area { has_a_place })
}

spec fn fits_the_bylaws(license: License, permission: Permission, now: Quarter) -> Bool {
  stays_open = if is_open(license, now) {
    is_open(license, wrap(now + 1)) and is_open(license, wrap(now + 2))
  }

  checks_ages = every area in permission.areas {
    if allows(license, :alcohol, area, now) {
      any it in license.conditions.items {
        it.is_standard(town.proof_of_age_code) and it.governs(area, now)
      }
    }
  }

  stays_indoors = every area in license.areas.items {
    if area.is_outdoors and permission.areas.has(area.id) {
      not allows(license, permission.activity, area.id, now)
    }
  }

  (if permission.activity == :alcohol { stays_open and checks_ages })
    and (if permission.activity.is_music { stays_indoors or clock(9) <= time_of(now) < clock(22) })
}

pub spec fn is_condition_sound(license: License, condition: Condition) -> Bool {
  has_its_targets = every piece in condition.wording {
    (piece is not :unmatched(_) | :range(_) | :unlinked(_))
      and (if piece is :area(id) { license.areas.has(id) })
      and (if piece is :condition(id) { license.conditions.has(id) })
  }

  fits_its_area = if condition.area is some(id) {
    license.areas.get(id) is some(area)
      and (if condition.effect is :limit(people) { people <= area.capacity })
  }

  has_its_targets and fits_its_area and (if condition.hours is some(periods) { are_apart(periods) })
}

// A licensee who follows an unstamped certificate is never caught out by its own closing time.
pub proof fn unstamped_hours_end_by_closing(
  license: License,
  permission: Permission,
  now: Quarter,
) {
  require problems.find(license).is_empty() and license.permissions.items.has(permission)
  claim if covers(permission.hours, now) { covers(license.opening, now) }
}

// An unstamped certificate never lets music outdoors keep the neighbors awake.
pub proof fn unstamped_nights_are_quiet(
  license: License,
  music: Activity,
  area: Area,
  now: Quarter,
) {
  require problems.find(license).is_empty() and license.areas.items.has(area)
  require area.is_outdoors and music is :live_music | :recorded_music
  claim if allows(license, music, area.id, now) { clock(9) <= time_of(now) < clock(22) }
}
