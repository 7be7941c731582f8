// A small, sound license for the rules' tests to spoil.
import random
import time
import ./calendar
import ./hours { Period }
import ./license { Activity, Area, Clause, Condition, Effect, License, Permission }
import ./occasions { Occasion, Yearday }
import ./problems { Problem }
import ./remedies { Remedy }
import ./roll { Id }
import ./stock
import ./week { Day, clock }

pub const bar = 1
pub const terrace = 2

pub fn daily(from: Int, until: Int) -> List<Period> { weekly(Day.all, from, until) }

pub fn weekly(days: [Day], from: Int, until: Int) -> List<Period> {
  [Period { days, from: clock(from), until: clock(until) }]
}

// It opens from noon to 01:00, and has a bar for 80 and a terrace for 30.
pub fn tavern() -> License {
  var license = License { opening: daily(12, 1) }
  license.areas.add(Area { id: bar, name: "Bar", capacity: 80 })
  license.areas.add(Area { id: terrace, name: "Terrace", is_outdoors: true, capacity: 30 })
  license
}

pub fn permit(edit license: License, activity: Activity, areas: [Id], hours: [Period]) {
  license.permissions.add(Permission { id: license.permissions.next_id, activity, areas, hours })
}

pub fn impose(
  edit license: License,
  effect: Effect,
  area: Id? = none,
  hours: List<Period>? = none,
) {
  license.conditions.add(Condition { id: license.conditions.next_id, effect, area, hours })
}

// Each date is a day and a month.
pub fn occasion(first: (Int, Int), last: (Int, Int), name: Str = "", id: Id = 1) -> Occasion {
  Occasion {
    id,
    name,
    first: Yearday { day: first.0, month: first.1 },
    last: Yearday { day: last.0, month: last.1 },
  }
}

pub fn date(text: Str) -> time.Date { time.Date.parse(text) else panic("this should be a date") }

// Gives a clause hours for an occasion, which is added if it's new.
pub fn give(edit license: License, clause: Clause, occasion: Occasion, lines: [Period]) {
  if not license.occasions.has(occasion.id) { license.occasions.add(occasion) }
  license.set_hours(clause, lines, occasion: occasion.id)
}

pub fn offers(license: License, problem: Problem) -> List<Remedy> {
  remedies.offered(license, calendar.scenes(license.occasions.items), problem)
}

// A license with three occasions close together, around the end of February or of the year, and
// drawn hours. Its activities are alcohol, music on the terrace and music in both areas. Its
// conditions close the premises, close the terrace, and are Door staff and Proof of age.
pub fn drawn(seed: u32) -> License {
  var rng = random.new(seed)
  var license = tavern()
  permit(edit license, :alcohol, [bar], daily(12, 23))
  permit(edit license, :live_music, [terrace], daily(12, 15))
  permit(edit license, :live_music, [bar, terrace], daily(18, 23))
  impose(edit license, :shut, hours: daily(3, 9))
  impose(edit license, :shut, area: terrace, hours: daily(22, 9))
  stock.adopt(edit license, "D1")
  license.set_hours(:condition(stock.adopt(edit license, "C1")), daily(12, 0))

  dates = if rng.below(2) == 0 {
    [(27, 2), (28, 2), (29, 2), (1, 3)]
  } else {
    [(30, 12), (31, 12), (1, 1), (2, 1)]
  }

  for id in 1..=3 {
    license.occasions.add(occasion(dates[rng.below(4)], dates[rng.below(4)], id: id))
  }

  times = [0, 4, 8, 12, 23, 24, 25, 36, 48, 52, 88]
  for _ in 0..=rng.below(8) {
    pick = rng.below(9)
    clause: Clause = if pick < 2 {
      :opening
    } else if pick < 5 {
      :permission(pick - 1)
    } else {
      :condition(pick - 4)
    }

    var lines = List<Period>()
    for _ in 0..rng.below(3) {
      days = if rng.below(2) == 0 { Day.all.map(it => it) } else { [Day.all[rng.below(7)]] }
      lines.push(Period {
        days,
        from: times[rng.below(times.size)],
        until: times[rng.below(times.size)],
      })
    }

    set = rng.below(5)
    license.set_hours(clause, lines, occasion: if 1 <= set <= 3 { set } else { none })
  }

  if rng.below(8) == 0 { license.occasions.delete(2) }
  license
}

// Runs of dates in which each date near those occasions falls on every day of the week, in leap
// years and in others.
pub fn runs_of_dates() -> List<List<time.Date>> {
  var found = List<List<time.Date>>()
  for year in [2028, 2032, 2036, 2040, 2044, 2048, 2052, 2027, 2029, 2030, 2031, 2033, 2034, 2037] {
    found.push(date("{year}-02-23").through(date("{year}-03-05")))
    found.push(date("{year - 1}-12-26").through(date("{year}-01-06")))
  }

  found
}
