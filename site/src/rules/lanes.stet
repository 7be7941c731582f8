// The rows of the week's strip. Positions count from dawn on Monday, so each night stays in one
// piece.
import time
import ./allowed
import ./calendar { Instant, Setting }
import ./license { Activity, Clause, License }
import ./names
import ./needle
import ./problems { Problem }
import ./quarters { Quarters }
import ./roll { Id }
import ./week { Day }

pub data Bar { key start: Int, length: Int }

pub type Kind = premises | area | activity

pub data Lane { label: Text, kind: Kind, bars: List<Bar>, conflicts: List<Bar> }

// The week that's shown, with a setting for each day and the times at which each problem bites.
data ShownWeek { settings: List<Setting>, marks: List<(Clause, Quarters)> }

// `monday` is none for the usual week.
pub fn of(license: License, problems: [Problem], monday: time.Date? = none) -> List<Lane> {
  settings = Day.all.map(day => needle.setting_in(license, monday, day))
  marks = problems.map(
    it => (it.clause, if monday is none { usually(it) } else { on_dates(it, settings) })
  )
  shown = ShownWeek { settings, marks }
  permitted =
    Activity.all.filter(activity => license.permissions.items.any(it => it.activity == activity))
  [premises_lane(license, shown)]
    + license.areas.items.map(area => area_lane(license, shown, area.id))
    + permitted.map(activity => activity_lane(license, shown, activity))
}

fn premises_lane(license: License, shown: ShownWeek) -> Lane {
  Lane {
    label: "Premises",
    kind: :premises,
    bars: bars(shown, now => allowed.is_open(license, now)),
    conflicts: conflicts(shown, [Clause.opening] + conditions_on(license, none)),
  }
}

fn area_lane(license: License, shown: ShownWeek, area: Id) -> Lane {
  Lane {
    label: names.area(license, area),
    kind: :area,
    bars: bars(shown, now => allowed.is_area_open(license, area, now)),
    conflicts: conflicts(shown, conditions_on(license, area)),
  }
}

fn activity_lane(license: License, shown: ShownWeek, activity: Activity) -> Lane {
  permissions = license.permissions.items.filter(it => it.activity == activity)
  Lane {
    label: activity.label,
    kind: :activity,
    bars: bars(
      shown,
      now => license.areas.items.any(area => allowed.allows(license, activity, area.id, now)),
    ),
    conflicts: conflicts(shown, permissions.map(it => Clause.permission(it.id))),
  }
}

fn conditions_on(license: License, area: Id?) -> List<Clause> {
  license.conditions.items.filter(it => it.area == area).map(it => Clause.condition(it.id))
}

fn usually(problem: Problem) -> Quarters {
  if problem.is_usual() { problem.times } else { quarters.empty }
}

fn on_dates(problem: Problem, settings: [Setting]) -> Quarters {
  quarters.of_any(Day.all, day => {
    spell = problem.spells.first_where(it => it.scene.setting == settings[day.number])
      else return quarters.empty
    spell.times.within(quarters.of_day(day))
  })
}

fn conflicts(shown: ShownWeek, clauses: [Clause]) -> List<Bar> {
  marked = quarters.of_any(shown.marks.filter(it => clauses.has(it.0)), it => it.1)
  bars(shown, now => marked.has(now.quarter))
}

fn bars(shown: ShownWeek, holds: fn(Instant) -> Bool) -> List<Bar> {
  var found = List<Bar>()
  for position in 0..week.per_week {
    setting = shown.settings[position / week.per_day]
    if not holds(Instant { quarter: week.wrap(position + week.dawn), setting }) { continue }
    if edit found.last() is some(last) and last.start + last.length == position {
      last.length += 1
    } else {
      found.push(Bar { start: position, length: 1 })
    }
  }

  found
}
