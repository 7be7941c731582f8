// What an inspector would find allowed at one time, and the clauses that are responsible.
import ./allowed
import ./hours
import ./license { Activity, Area, Clause, Condition, License, Permission }
import ./lights
import ./meaning
import ./roll { Id }
import ./week { Quarter }

pub data AreaReading {
  key id: Id,
  is_open: Bool,
  capacity: Int,
  allowed: List<Activity>,
  barred: List<Activity>,  // Permitted at this hour, but stopped here by a condition.
}

pub type Role = allows | restricts | requires

pub data Citation { key clause: Clause, role: Role }

pub data Reading {
  is_open: Bool,
  capacity: Int,
  areas: List<AreaReading>,
  citations: List<Citation>,
}

pub fn Reading.role_of(self, clause: Clause) -> Role? {
  @citations.first_where(citation => citation.clause == clause)?.role
}

pub fn read_off(license: License, quarter: Quarter) -> Reading {
  claim result.areas.size == license.areas.items.size
  claim every place, area in license.areas.items {
    result.areas[place].id == area.id and every activity: Activity {
      result.areas[place].allowed.has(activity)
        == allowed.allows(license, activity, area.id, quarter)
    }
  }

  claim every place, area in license.areas.items {
    result.areas[place].is_open == meaning.is_area_open(license, area.id, quarter)
      and meaning.area_holds(license, area, quarter, result.areas[place].capacity)
      and every activity: Activity {
        result.areas[place].barred.has(activity)
          == meaning.is_barred(license, activity, area.id, quarter)
      }
  }

  claim result.is_open == meaning.is_open(license, quarter)
  claim meaning.is_the_most(
    license,
    none,
    quarter,
    result.areas.sum(it => it.capacity),
    result.capacity,
  )

  // A crowd that one area is said to hold never breaks a limit on the whole premises.
  claim every area in result.areas { area.capacity <= result.capacity }

  // The certificate is lit by `role_of`, and the list under the strip is `citations`.
  claim every clause: Clause {
    every role: Role {
      (result.role_of(clause) == role)
        == lights.is_lit(license, clause, role, quarter, result.capacity)
    }
  }

  claim every citation in result.citations { result.role_of(citation.clause) == citation.role }

  Reading {
    is_open: allowed.is_open(license, quarter),
    capacity: allowed.capacity(license, quarter),
    areas: license.areas.items.map(area => read_area(license, area, quarter)),
    citations: cite(license, quarter),
  }
}

fn read_area(license: License, area: Area, quarter: Quarter) -> AreaReading {
  claim every activity: Activity {
    result.barred.has(activity) == meaning.is_barred(license, activity, area.id, quarter)
  }

  AreaReading {
    id: area.id,
    is_open: allowed.is_area_open(license, area.id, quarter),
    capacity: allowed.area_capacity(license, area, quarter),
    allowed: Activity.all.filter(activity => allowed.allows(license, activity, area.id, quarter)),
    barred: Activity.all.filter(activity => is_barred(license, activity, area.id, quarter)),
  }
}

fn is_barred(license: License, activity: Activity, area: Id, quarter: Quarter) -> Bool {
  claim result == meaning.is_barred(license, activity, area, quarter)

  license.permissions.items.any(it => it.grants(activity, area, quarter))
    and allowed.is_area_open(license, area, quarter)
    and not allowed.allows(license, activity, area, quarter)
}

fn cite(license: License, quarter: Quarter) -> List<Citation> {
  spec total = allowed.capacity(license, quarter)
  claim every it: Citation {
    result.has(it) == lights.is_lit(license, it.clause, it.role, quarter, total)
  }

  opening_role = if hours.covers(license.opening, quarter) { Role.allows } else { :restricts }
  var citations: List<Citation> = [Citation { clause: :opening, role: opening_role }]
  for permission in license.permissions.items {
    if is_in_use(license, permission, quarter) {
      citations.push(Citation { clause: :permission(permission.id), role: :allows })
    }
  }

  for condition in license.conditions.items {
    if is_responsible(license, condition, quarter) {
      role = if condition.effect == :duty { Role.requires } else { :restricts }
      citations.push(Citation { clause: :condition(condition.id), role })
    }
  }

  citations
}

fn is_in_use(license: License, permission: Permission, quarter: Quarter) -> Bool {
  claim result == lights.is_in_use(license, permission, quarter)

  hours.covers(permission.hours, quarter)
    and permission.areas.any(area => allowed.allows(license, permission.activity, area, quarter))
}

// A restriction is only cited while it takes something away. A duty that holds at all times is
// never cited, since it says nothing about this hour in particular.
fn is_responsible(license: License, condition: Condition, quarter: Quarter) -> Bool {
  proved require license.conditions.items.has(condition)
  claim result == lights.bites(license, condition, quarter, allowed.capacity(license, quarter))

  if not condition.is_in_force(quarter) { return false }
  if condition.area is some(id) and not license.areas.has(id) { return false }

  match condition.effect {
    :duty => condition.hours is not none
    :shut => hours.covers(license.opening, quarter)
    :ban(activity) => license.areas.items.any(area => {
      condition.governs(area.id, quarter) and is_barred(license, activity, area.id, quarter)
    })
    :limit(people) => capacity_if_open(license, condition.area, quarter) == people
  }
}

fn capacity_if_open(license: License, place: Id?, quarter: Quarter) -> Int? {
  if not allowed.is_open(license, quarter) { return none }
  id = place else return allowed.capacity(license, quarter)
  if not allowed.is_area_open(license, id, quarter) { return none }
  allowed.area_capacity(license, try license.areas.get(id), quarter)
}

// Returns the nearest time at which the reading changes, looking forward for a `direction` of 1 and
// back for -1. It's none if the whole week reads the same.
pub fn next_change(license: License, from: Quarter, direction: Int) -> Quarter? {
  for distance in 1..=week.per_week {
    quarter = week.wrap(from + direction * distance)
    if read_off(license, quarter) != read_off(license, week.wrap(quarter - 1)) { return quarter }
  }

  none
}
