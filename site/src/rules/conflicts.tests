// Compares the checks with a slow model, which walks real dates and shares no code with them.
import time
import ./fixtures { date }
import ./license { Clause }
import ./occasions { Occasion }
import ./problems { Fault }
import ./week { Day }

fn falls_in(occasion: Occasion, day: time.Date) -> Bool {
  first = (occasion.first.month, occasion.first.day)
  last = (occasion.last.month, occasion.last.day)
  it = (day.month, day.day)
  if first <= last { first <= it and it <= last } else { first <= it or it <= last }
}

// Whose lines a clause has on each day.
fn sets_on(license: License, clause: Clause, days: [time.Date]) -> List<Id?> {
  leap_year = date("2028-01-01").through(date("2028-12-31"))
  given = license.schedule_of(clause).occasional.map(it => it.occasion)
  ranked = license.occasions.items
    .filter(it => given.has(it.id))
    .sorted_by(it => (leap_year.count(day => falls_in(it, day)), it.id))

  days.map(day => ranked.first_where(it => falls_in(it, day))?.id)
}

// For each quarter from the first day's dawn, the set of each line that's running.
fn running(license: License, clause: Clause, days: [time.Date], sets: [Id?]) -> List<List<Id?>> {
  var found = List.filled((days.size + 1) * 96, List<Id?>())
  for i, day in days {
    set = sets[i]
    for line in license.hours_of(clause, occasion: set) {
      if not line.days.has(Day.all[day.weekday() - 1]) { continue }
      var now = i * 96
      while (now + 24) % 96 != line.from { now += 1 }
      loop {
        found[now].push(set)
        now += 1
        if (now + 24) % 96 == line.until { break }
      }
    }
  }

  found
}

// The faults of `fixtures.drawn`, at each quarter of all but the first and last of the days.
fn modeled(license: License, days: [time.Date]) -> List<List<(Clause, Fault)>> {
  clauses: List<Clause> = [
    :opening, :permission(1), :permission(2), :permission(3), :condition(1), :condition(2),
    :condition(3), :condition(4),
  ]

  days_sets = clauses.map(it => sets_on(license, it, days))
  sets = List.filled_by(clauses.size, i => running(license, clauses[i], days, days_sets[i]))
  List.filled_by((days.size - 2) * 96, step => {
    now = step + 96
    hour = (now + 24) % 96 / 4
    [opening, alcohol, music, more_music, closure, curfew, door_staff, proof_of_age] =
      sets.map(it => not it[now].is_empty()) else panic("there are eight clauses")
    open = opening and not closure
    closes_soon = [now + 1, now + 2].any(it => sets[0][it].is_empty() or not sets[4][it].is_empty())
    rules: List<(Clause, Fault, Bool)> = [
      (:opening, :breaks(:dead_hours), opening and 3 <= hour < 6),
      (:opening, :breaks(:door_staff), open and 1 <= hour < 6 and not door_staff),
      (:opening, :nowhere_open, opening and closure),
      (:permission(1), :outside_opening, alcohol and not opening),
      (:permission(1), :left_nowhere, alcohol and opening and closure),
      (:permission(1), :breaks(:drinking_up), alcohol and open and closes_soon),
      (:permission(1), :breaks(:proof_of_age), alcohol and open and not proof_of_age),
      (:permission(2), :outside_opening, music and not opening),
      (:permission(2), :left_nowhere, music and opening and (closure or curfew)),
      (
        :permission(2),
        :breaks(:outdoor_music),
        music and open and not curfew and not (9 <= hour < 22),
      ),
      (:permission(3), :outside_opening, more_music and not opening),
      (:permission(3), :permitted_twice, more_music and music),
      (:permission(3), :left_nowhere, more_music and opening and closure),
      (
        :permission(3),
        :breaks(:outdoor_music),
        more_music and open and not curfew and not (9 <= hour < 22),
      ),
    ]

    var faults = rules.filter(it => it.2).map(it => (it.0, it.1))
    for i, clause in clauses {
      // Two of yesterday's lines were already overlapping yesterday, so that's not flagged again.
      if sets[i][now].count(it => it == days_sets[i][now / 96]) > 1 {
        faults.push((clause, :overlapping_lines))
      }
    }

    faults
  })
}

test "at each time of each date, the problems are those that walking the calendar finds" (
  seed: u32,
) {
  set_time_limit(5m)
  license = fixtures.drawn(seed)
  found = problems.find(license).filter(it => it.fault != :runs_into_next_day)
  var seen = Set<(Clause, Fault)>()
  for days in fixtures.runs_of_dates() {
    expected = modeled(license, days)
    for i, day in days[1..days.size - 1] {
      setting = calendar.setting_on(license.occasions.items, day)
      spells = found.flat_map(problem => {
        problem.spells
          .filter(it => it.scene.setting == setting)
          .map(it => ((problem.clause, problem.fault), it.times))
      })

      for position in 0..96 {
        quarter = (day.weekday() * 96 - 72 + position) % 672
        biting = spells.filter(it => it.1.has(quarter)).map(it => it.0)
        faults = expected[i * 96 + position]
        expect biting.size == faults.size and faults.all(it => biting.has(it))
        for fault in faults { seen.add(fault) }
      }
    }
  }

  expect found.all(it => it.times.is_empty() or seen.has((it.clause, it.fault)))
}
