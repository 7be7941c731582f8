// What an inspector would find allowed at one time, and the clauses that are responsible.
import ./allowed
import ./calendar { Instant }
import ./license { Activity, Area, Clause, Condition, License, Permission }
import ./lights
import ./meaning
import ./roll { Id }

pub data AreaReading {
  key id: Id,
  is_open: Bool,
  capacity: Int,
  allowed: List<Activity>,
  barred: List<Activity>,  // Permitted at this hour, but stopped here by a condition.
}

pub type Role = allows | restricts | requires

pub data Citation { key clause: Clause, role: Role }

pub data Reading {
  is_open: Bool,
  capacity: Int,
  areas: List<AreaReading>,
  citations: List<Citation>,
}

pub fn Reading.role_of(self, clause: Clause) -> Role? {
  @citations.first_where(citation => citation.clause == clause)?.role
}

pub fn read_off(license: License, now: Instant) -> Reading {
  claim result.areas.size == license.areas.items.size
  claim every place, area in license.areas.items {
    result.areas[place].id == area.id and every activity: Activity {
      result.areas[place].allowed.has(activity) == allowed.allows(license, activity, area.id, now)
    }
  }

  claim every place, area in license.areas.items {
    result.areas[place].is_open == meaning.is_area_open(license, area.id, now)
      and meaning.area_holds(license, area, now, result.areas[place].capacity)
      and every activity: Activity {
        result.areas[place].barred.has(activity)
          == meaning.is_barred(license, activity, area.id, now)
      }
  }

  claim result.is_open == meaning.is_open(license, now)
  claim meaning.is_the_most(
    license,
    none,
    now,
    result.areas.sum(it => it.capacity),
    result.capacity,
  )

  // A crowd that one area is said to hold never breaks a limit on the whole premises.
  claim every area in result.areas { area.capacity <= result.capacity }

  // The certificate is lit by `role_of`, and the list under the strip is `citations`.
  claim every clause: Clause {
    every role: Role {
      (result.role_of(clause) == role) == lights.is_lit(license, clause, role, now, result.capacity)
    }
  }

  claim every citation in result.citations { result.role_of(citation.clause) == citation.role }

  Reading {
    is_open: allowed.is_open(license, now),
    capacity: allowed.capacity(license, now),
    areas: license.areas.items.map(area => read_area(license, area, now)),
    citations: cite(license, now),
  }
}

fn read_area(license: License, area: Area, now: Instant) -> AreaReading {
  claim every activity: Activity {
    result.barred.has(activity) == meaning.is_barred(license, activity, area.id, now)
  }

  AreaReading {
    id: area.id,
    is_open: allowed.is_area_open(license, area.id, now),
    capacity: allowed.area_capacity(license, area, now),
    allowed: Activity.all.filter(activity => allowed.allows(license, activity, area.id, now)),
    barred: Activity.all.filter(activity => is_barred(license, activity, area.id, now)),
  }
}

fn is_barred(license: License, activity: Activity, area: Id, now: Instant) -> Bool {
  claim result == meaning.is_barred(license, activity, area, now)

  license.permissions.items.any(it => it.grants(activity, area, now))
    and allowed.is_area_open(license, area, now)
    and not allowed.allows(license, activity, area, now)
}

fn cite(license: License, now: Instant) -> List<Citation> {
  spec total = allowed.capacity(license, now)
  claim every it: Citation {
    result.has(it) == lights.is_lit(license, it.clause, it.role, now, total)
  }

  opening_role = if license.opening_schedule().covers(now) { Role.allows } else { :restricts }
  var citations: List<Citation> = [Citation { clause: :opening, role: opening_role }]
  for permission in license.permissions.items {
    if is_in_use(license, permission, now) {
      citations.push(Citation { clause: :permission(permission.id), role: :allows })
    }
  }

  for condition in license.conditions.items {
    if is_responsible(license, condition, now) {
      role = if condition.effect == :duty { Role.requires } else { :restricts }
      citations.push(Citation { clause: :condition(condition.id), role })
    }
  }

  citations
}

fn is_in_use(license: License, permission: Permission, now: Instant) -> Bool {
  claim result == lights.is_in_use(license, permission, now)

  permission.schedule().covers(now)
    and permission.areas.any(area => allowed.allows(license, permission.activity, area, now))
}

// A restriction is only cited while it takes something away. A duty that holds at all times is
// never cited, since it says nothing about this hour in particular.
fn is_responsible(license: License, condition: Condition, now: Instant) -> Bool {
  proved require license.conditions.items.has(condition)
  claim result == lights.bites(license, condition, now, allowed.capacity(license, now))

  if not condition.is_in_force(now) { return false }
  if condition.area is some(id) and not license.areas.has(id) { return false }

  match condition.effect {
    :duty => condition.hours is not none
    :shut => license.opening_schedule().covers(now)
    :ban(activity) => license.areas.items.any(area => {
      condition.governs(area.id, now) and is_barred(license, activity, area.id, now)
    })
    :limit(people) => capacity_if_open(license, condition.area, now) == people
  }
}

fn capacity_if_open(license: License, place: Id?, now: Instant) -> Int? {
  if not allowed.is_open(license, now) { return none }
  id = place else return allowed.capacity(license, now)
  if not allowed.is_area_open(license, id, now) { return none }
  allowed.area_capacity(license, try license.areas.get(id), now)
}
