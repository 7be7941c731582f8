// A small, sound license for the rules' tests to spoil.
import time
import ./hours { Period }
import ./license { Activity, Area, Clause, Condition, Effect, License, Permission }
import ./occasions { Occasion, Yearday }
import ./roll { Id }
import ./week { Day, clock }

pub const bar = 1
pub const terrace = 2

pub fn daily(from: Int, until: Int) -> List<Period> { weekly(Day.all, from, until) }

pub fn weekly(days: [Day], from: Int, until: Int) -> List<Period> {
  [Period { days, from: clock(from), until: clock(until) }]
}

// It opens from noon to 01:00, and has a bar for 80 and a terrace for 30.
pub fn tavern() -> License {
  var license = License { opening: daily(12, 1) }
  license.areas.add(Area { id: bar, name: "Bar", capacity: 80 })
  license.areas.add(Area { id: terrace, name: "Terrace", is_outdoors: true, capacity: 30 })
  license
}

pub fn permit(edit license: License, activity: Activity, areas: [Id], hours: [Period]) {
  license.permissions.add(Permission { id: license.permissions.next_id, activity, areas, hours })
}

pub fn impose(
  edit license: License,
  effect: Effect,
  area: Id? = none,
  hours: List<Period>? = none,
) {
  license.conditions.add(Condition { id: license.conditions.next_id, effect, area, hours })
}

// Each date is a day and a month.
pub fn occasion(first: (Int, Int), last: (Int, Int), name: Str = "", id: Id = 1) -> Occasion {
  Occasion {
    id,
    name,
    first: Yearday { day: first.0, month: first.1 },
    last: Yearday { day: last.0, month: last.1 },
  }
}

pub fn date(text: Str) -> time.Date { time.Date.parse(text) else panic("this should be a date") }

// Gives a clause hours for an occasion, which is added if it's new.
pub fn give(edit license: License, clause: Clause, occasion: Occasion, lines: [Period]) {
  if not license.occasions.has(occasion.id) { license.occasions.add(occasion) }
  license.set_hours(clause, lines, occasion: occasion.id)
}
