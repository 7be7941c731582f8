import random
import ./fixtures { bar, daily, give, impose, occasion, offers, permit, tavern, terrace, weekly }
import ./hours { Period }
import ./license { Activity, Condition, Effect }
import ./quarters
import ./week { Day, clock }

test "trimming keeps all the hours that weren't at fault" {
  var license = tavern()
  permit(edit license, :dancing, [bar], weekly([:friday], 19, 23) + weekly([:sunday], 10, 2))
  apply(edit license, problems.find(license)[0], :trim)
  expect license.hours_of(:permission(1)) == weekly([:friday], 19, 23) + weekly([:sunday], 12, 1)
}

test "opening hours that are shut throughout aren't offered a trim" {
  var license = tavern()
  impose(edit license, :shut)
  expect problems.find(license).map(it => (it.fault, offers(license, it).size))
    == [(:nowhere_open, 0)]
}

fn takes_a_noon(line: Period) -> Bool {
  line.from < clock(6) and Day.all.any(date => line.covers(week.at(date, clock(11, minute: 45))))
}

fn takes_an_unnamed_noon(line: Period) -> Bool {
  taken = Day.all.filter(date => line.covers(week.at(date, clock(11, minute: 45))))
  line.from < clock(6) and taken.any(date => not line.days.has(date))
}

test "every remedy that's offered clears its problem, and writes no misleading line" (
  opening: [Period; 2],
  permitted: [Period; 2],
  restricted: [Period; 2],
  activity: Activity,
  effect: Effect,
) {
  var license = License { ..tavern(), opening }
  permit(edit license, activity, [bar, terrace], permitted)
  impose(edit license, effect, area: bar, hours: restricted)
  impose(edit license, :duty)
  license.conditions.add(Condition { id: 3, wording: [:condition(2)] })
  license.conditions.delete(2)
  license.areas.delete(terrace)

  for problem in problems.find(license) {
    for remedy in offers(license, problem) {
      var mended = copy license
      apply(edit mended, problem, remedy)
      expect not problems.find(mended)
        .any(it => it.clause == problem.clause and it.fault == problem.fault)

      rewritten = if remedy is :trim | :merge { mended.hours_of(problem.clause) } else { [] }
      adopted = mended.hours_of(:condition(license.conditions.next_id))
      expect not (rewritten + adopted).any(takes_an_unnamed_noon)
    }
  }
}

test "merged lines cover the same times, on the days that they name" (lines: [Period; 3]) {
  var license = tavern()
  impose(edit license, :duty, hours: lines)
  apply(edit license, Problem { clause: :condition(1), fault: :overlapping_lines }, :merge)
  merged = license.hours_of(:condition(1))
  for now in 0..week.per_week {
    expect merged.count(it => it.covers(now)) == if hours.covers(lines, now) { 1 } else { 0 }
  }

  expect not merged.any(takes_an_unnamed_noon)
}

test "a remedy for an occasion clears its problem, and changes no line of any other date" (
  seed: u32,
) {
  set_time_limit(3m)
  license = fixtures.drawn(seed)
  year = calendar.scenes(license.occasions.items)
  for problem in problems.find(license) {
    changed = problem.occasion_to_change() else continue
    for remedy in offers(license, problem) {
      var mended = copy license
      apply(edit mended, problem, remedy)
      left = problems.find(mended)
        .filter(it => it.clause == problem.clause and it.fault == problem.fault)
      expect not left
        .flat_map(it => it.spells)
        .any(spell => problem.spells.any(it => it.scene == spell.scene))

      clauses = [Clause.opening]
        + mended.permissions.items.map(it => Clause.permission(it.id))
        + mended.conditions.items.map(it => Clause.condition(it.id))
      for clause in clauses {
        (before, after) = (license.schedule_of(clause), mended.schedule_of(clause))
        for scene in year {
          today = scene.setting.today
          if not today.has(changed) { expect after.lines_on(today) == before.lines_on(today) }

          // Merging keeps the same times, trimming adds none, and adding takes none away.
          (had, has) = (before.quarters(scene.setting), after.quarters(scene.setting))
          expect remedy is :adopt(_) | :extend(_) or had.includes(has)
          expect remedy == :trim or has.includes(had)
        }
      }
    }
  }
}

// These hours often run past dawn and overlap, in a clause that has others for a day or a week.
fn with_an_occasion(seed: u32) -> License {
  var rng = random.new(seed)
  times = [0, 3, 6, 8, 9, 13, 22]
  sets = List.filled_by(4, set => {
    var lines = List<Period>()
    for _ in 0..(if set < 2 { 2 } else { rng.below(3) }) {
      days = if rng.below(2) == 0 { Day.all.map(it => it) } else { [Day.all[rng.below(7)]] }
      lines.append(weekly(days, times[rng.below(times.size)], times[rng.below(times.size)]))
    }

    lines
  })

  var license = License { ..tavern(), opening: sets[0] }
  permit(edit license, :films, [bar], sets[1])
  impose(edit license, :shut, hours: sets[1])
  regatta = occasion((10, 7), (if rng.below(2) == 0 { 10 } else { 16 }, 7))
  give(edit license, :opening, regatta, sets[2])
  give(
    edit license,
    if rng.below(2) == 0 { :permission(1) } else { :condition(1) },
    regatta,
    sets[3],
  )
  license
}

test "on every date, a merge keeps each clause's hours, and a trim adds none" (seed: u32) {
  set_time_limit(3m)
  license = with_an_occasion(seed)
  year = calendar.scenes(license.occasions.items)
  for problem in problems.find(license) {
    for remedy in offers(license, problem).filter(it => it is :trim | :merge) {
      var mended = copy license
      apply(edit mended, problem, remedy)
      expect mended != license
      written = mended.hours_of(problem.clause, occasion: problem.occasion_to_change()?.id)
      is_dated = mended.schedule_of(problem.clause).has(1)
      expect not written.any(it => if is_dated {
        takes_a_noon(it)
      } else {
        takes_an_unnamed_noon(it)
      })

      for clause in [Clause.opening, :permission(1), :condition(1)] {
        for scene in year {
          had = license.schedule_of(clause).quarters(scene.setting)
          has = mended.schedule_of(clause).quarters(scene.setting)
          expect if remedy == :trim and clause == problem.clause {
            had.includes(has)
          } else {
            had == has
          }
        }
      }
    }
  }
}

test "beside an occasion, a trim of the usual hours keeps what can start on its own day" {
  var license = tavern()
  permit(edit license, :films, [bar], weekly([:friday], 10, 13) + weekly([:sunday], 20, 14))
  license.occasions.add(occasion((10, 7), (10, 7)))
  is_given = each(true, false)
  if is_given { license.set_hours(:permission(1), [], occasion: 1) }
  apply(edit license, problems.find(license)[0], :trim)
  on_own_days = weekly([:friday], 12, 13) + weekly([:sunday], 20, 1)
  expect license.hours_of(:permission(1))
    == if is_given { on_own_days } else { weekly([:monday], 12, 14) + on_own_days }
}

test "a merge joins two days' lines if the occasion's hours hide the difference, or it's deleted" {
  var license = tavern()
  impose(edit license, :duty, hours: daily(22, 9) + weekly([:sunday], 7, 8))
  until = each(7, 8)
  give(edit license, :condition(1), occasion((10, 7), (10, 7)), daily(23, until))
  is_deleted = each(true, false)
  if is_deleted { license.occasions.delete(1) }
  problem = problems.find(license).first_where(it => it.fault == :overlapping_lines)
    else panic("the lines overlap")
  is_harmless = until == 8 or is_deleted
  expect offers(license, problem) == if is_harmless { [:merge] } else { [] }
  apply(edit license, problem, :merge)
  expect (license.hours_of(:condition(1)) == daily(22, 9)) == is_harmless
}

test "a clause with no occasion is always offered a merge, and a trim if anything would be left" (
  lines: [Period; 3],
) {
  var license = tavern()
  permit(edit license, :films, [bar], lines)
  give(edit license, :opening, occasion((10, 7), (10, 7)), daily(11, 1))
  is_anything_left =
    quarters.of_any(lines, quarters.of_line).meets(quarters.of_line(daily(12, 1)[0]))
  for problem in problems.find(license) {
    if problem.fault == :overlapping_lines { expect offers(license, problem) == [:merge] }
    if problem.fault == :outside_opening {
      expect offers(license, problem) == if is_anything_left { [:trim] } else { [] }
    }
  }
}

test "a trim for a date within a season starts from the season's hours" {
  var license = tavern()
  permit(edit license, :films, [bar], [])
  give(edit license, :permission(1), occasion((1, 6), (31, 8), id: 1), daily(14, 23))
  give(edit license, :opening, occasion((10, 7), (10, 7), id: 2), daily(12, 20))
  apply(edit license, problems.find(license)[0], :trim)
  expect license.hours_of(:permission(1), occasion: 1) == daily(14, 23)
  expect license.hours_of(:permission(1), occasion: 2) == daily(14, 20)
  expect problems.find(license).is_empty()
}

test "no trim is offered that would miss the day after, or clash with a season" {
  var license = tavern()
  permit(edit license, :films, [terrace], daily(12, 15))
  impose(edit license, :shut, area: terrace, hours: daily(22, 9))
  give(edit license, :permission(1), occasion((1, 6), (31, 8), id: 1), daily(12, 16))
  if each(true, false) {
    give(edit license, :condition(1), occasion((10, 7), (10, 7), id: 2), daily(22, 13))
  } else {
    give(edit license, :condition(1), occasion((31, 8), (1, 9), id: 2), daily(14, 9))
  }

  found = problems.find(license)
  expect not found.is_empty() and found.all(it => offers(license, it).is_empty())
}

test "a license with no Door staff gets them for the occasion alone" {
  var license = tavern()
  give(edit license, :opening, occasion((31, 12), (31, 12)), daily(12, 3))
  problem = problems.find(license)[0]
  apply(edit license, problem, offers(license, problem)[0])
  expect license.hours_of(:condition(1)).is_empty() and problems.find(license).is_empty()
  expect license.hours_of(:condition(1), occasion: 1) == daily(1, 3)
}

test "Door staff aren't extended if that would write an early line, or make a conflict of one" {
  var license = tavern()
  eve = occasion((31, 12), (31, 12))
  give(edit license, :opening, eve, daily(12, 3))
  staff = Clause.condition(stock.adopt(edit license, town.door_staff_code))
  match each("their own", "the usual", "the usual, joined to the evening") {
    "their own" => give(edit license, staff, eve, daily(2, 13))
    "the usual" => license.set_hours(staff, daily(2, 13))
    else => license.set_hours(staff, daily(21, 1) + daily(2, 13))
  }

  expect offers(license, problems.find(license)[0]) == [:adopt(town.door_staff_code)]
}
