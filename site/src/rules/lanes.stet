// The rows of the week's strip. Positions count from dawn on Monday, so each night stays in one
// piece.
import ./allowed
import ./calendar { Instant }
import ./license { Activity, Clause, License }
import ./names
import ./problems { Problem }
import ./roll { Id }
import ./week

pub data Bar { key start: Int, length: Int }

pub type Kind = premises | area | activity

pub data Lane { label: Text, kind: Kind, bars: List<Bar>, conflicts: List<Bar> }

pub fn of(license: License, problems: [Problem]) -> List<Lane> {
  permitted =
    Activity.all.filter(activity => license.permissions.items.any(it => it.activity == activity))
  [premises_lane(license, problems)]
    + license.areas.items.map(area => area_lane(license, problems, area.id))
    + permitted.map(activity => activity_lane(license, problems, activity))
}

fn premises_lane(license: License, problems: [Problem]) -> Lane {
  Lane {
    label: "Premises",
    kind: :premises,
    bars: bars(now => allowed.is_open(license, now)),
    conflicts: conflicts(problems, [Clause.opening] + conditions_on(license, none)),
  }
}

fn area_lane(license: License, problems: [Problem], area: Id) -> Lane {
  Lane {
    label: names.area(license, area),
    kind: :area,
    bars: bars(now => allowed.is_area_open(license, area, now)),
    conflicts: conflicts(problems, conditions_on(license, area)),
  }
}

fn activity_lane(license: License, problems: [Problem], activity: Activity) -> Lane {
  permissions = license.permissions.items.filter(it => it.activity == activity)
  Lane {
    label: activity.label,
    kind: :activity,
    bars: bars(
      now => license.areas.items.any(area => allowed.allows(license, activity, area.id, now))
    ),
    conflicts: conflicts(problems, permissions.map(it => Clause.permission(it.id))),
  }
}

fn conditions_on(license: License, area: Id?) -> List<Clause> {
  license.conditions.items.filter(it => it.area == area).map(it => Clause.condition(it.id))
}

fn conflicts(problems: [Problem], clauses: [Clause]) -> List<Bar> {
  quarters = Set.of(problems.filter(it => clauses.has(it.clause)).flat_map(it => it.quarters))
  bars(now => quarters.has(now.quarter))
}

fn bars(holds: fn(Instant) -> Bool) -> List<Bar> {
  var found = List<Bar>()
  for position in 0..week.per_week {
    if not holds(Instant { quarter: week.wrap(position + week.dawn) }) { continue }
    if edit found.last() is some(last) and last.start + last.length == position {
      last.length += 1
    } else {
      found.push(Bar { start: position, length: 1 })
    }
  }

  found
}
