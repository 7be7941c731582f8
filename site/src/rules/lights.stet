// Which clauses light up at a given time, as the specification has it. None of this runs.
// reading.stet is proved to match it, so keep the two apart.
import ./calendar { Instant }
import ./license { Activity, Area, Clause, Condition, License, Permission }
import ./meaning {
  allows, governs, grants, has_area, is_area_open, is_in_force, is_in_opening_hours, is_open,
}
import ./reading { Role, read_off }
import ./roll { Id }

// `total` is how many people the whole premises may hold just now.
pub spec fn is_lit(license: License, clause: Clause, role: Role, now: Instant, total: Int) -> Bool {
  match clause {
    :opening => role == if is_in_opening_hours(license, now) { Role.allows } else { :restricts }
    :area(_) => false
    :permission(id) => role == :allows
      and any it in license.permissions.items { it.id == id and is_in_use(license, it, now) }
    :condition(id) => any it in license.conditions.items {
      it.id == id
        and bites(license, it, now, total)
        and role == if it.effect == :duty { Role.requires } else { :restricts }
    }
  }
}

pub spec fn is_in_use(license: License, permission: Permission, now: Instant) -> Bool {
  any area in permission.areas {
    grants(permission, permission.activity, area, now)
      and allows(license, permission.activity, area, now)
  }
}

pub spec fn bites(license: License, condition: Condition, now: Instant, total: Int) -> Bool {
  has_its_place = if condition.area is some(id) { has_area(license, id) }
  has_its_place and is_in_force(condition, now) and match condition.effect {
    :duty => condition.hours is not none
    :shut => is_in_opening_hours(license, now)
    :ban(activity) => any area in license.areas.items {
      governs(condition, area.id, now)
        and is_area_open(license, area.id, now)
        and meaning.is_granted(license, activity, area.id, now)
    }
    :limit(people) if condition.area is none => is_open(license, now) and people == total
    :limit(people) => any area in license.areas.items {
      condition.area == area.id
        and is_area_open(license, area.id, now)
        and meaning.area_holds(license, area, now, people)
    }
  }
}

// The inspector is never shown an activity without the permission that it rests on.
pub proof fn what_allows_is_lit(license: License, permission: Permission, area: Id, now: Instant) {
  require license.permissions.items.has(permission)
  require grants(permission, permission.activity, area, now)
  claim if allows(license, permission.activity, area, now) {
    read_off(license, now).role_of(:permission(permission.id)) == :allows
  }
}

// Nor is a permitted activity ever refused without a lit clause that really stops it.
pub proof fn what_stops_is_lit(license: License, activity: Activity, area: Id, now: Instant) {
  require has_area(license, area) and meaning.is_granted(license, activity, area, now)
  require not allows(license, activity, area, now)

  spec found = read_off(license, now)
  claim found.role_of(:opening) == :restricts or any it in license.conditions.items {
    (it.effect == :shut or it.effect == :ban(activity))
      and governs(it, area, now)
      and found.role_of(:condition(it.id)) == :restricts
  }
}

// Nor does an open area hold fewer than its capacity without a lit limit that says how many.
pub proof fn what_limits_is_lit(license: License, area: Area, people: Int, now: Instant) {
  require license.areas.items.has(area) and is_area_open(license, area.id, now)
  require meaning.area_holds(license, area, now, people) and people < area.capacity

  claim if read_off(license, now) returns found {
    any it in license.conditions.items {
      it.effect is :limit(most)
        and most == people
        and governs(it, area.id, now)
        and found.role_of(:condition(it.id)) == :restricts
    }
  }
}
