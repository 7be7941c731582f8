// How a remedy rewrites a clause's hours: those for the occasion that causes the problem, or else
// the usual ones.
import ./calendar { Instant, Scene }
import ./hours { Period }
import ./license { Clause, License }
import ./problems { Problem }
import ./quarters { Quarters, Reach }
import ./soundness

// The license without the times at fault. It's none if that would leave no usual hours, or add time
// on some date.
pub fn trimmed(license: License, year: [Scene], problem: Problem) -> License? {
  claim if calendar.are_all(year, license.occasions.items) and result is some(mended) {
    adds_no_time(license, mended, problem.clause)
  }

  clause = problem.clause
  kept = reach_without_fault(license, problem)
  lines = if problem.is_usual() and license.occasions_of(clause).is_empty() {
    afresh(license, clause, kept.times())
  } else {
    day_by_day(kept)
  }

  if lines.is_empty() and problem.is_usual() { return none }
  mended = with_lines(license, problem, lines)
  if adds_time(license, mended, clause, year) { none } else { mended }
}

fn reach_without_fault(license: License, problem: Problem) -> Reach {
  reach = reach_to_change(license, problem, problem.clause)
  next_day = reach.next_day.without(problem.times)

  // A problem on the day after an occasion can only be in what runs past dawn.
  if problem.occasion_to_change() is some(occasion)
      and problem.cause is :occasions(setting)
      and not setting.today.has(occasion) {
    return Reach { ..reach, next_day }
  }

  Reach { own_day: reach.own_day.without(problem.times), next_day }
}

// The license with the overlapping lines joined. It's none if that would change some date's hours.
pub fn merged(license: License, year: [Scene], problem: Problem) -> License? {
  claim if calendar.are_all(year, license.occasions.items) and result is some(mended) {
    adds_no_time(license, mended, problem.clause) and adds_no_time(mended, license, problem.clause)
  }

  // Only writing the week afresh can join lines that start on different days, so it's tried first.
  reach = reach_to_change(license, problem, problem.clause)
  if problem.is_usual() {
    lines = afresh(license, problem.clause, reach.times())
    if merged_as(license, year, problem, lines) is some(mended) { return mended }
  }

  merged_as(license, year, problem, day_by_day(reach))
}

fn merged_as(license: License, year: [Scene], problem: Problem, lines: [Period]) -> License? {
  claim if calendar.are_all(year, license.occasions.items) and result is some(mended) {
    adds_no_time(license, mended, problem.clause) and adds_no_time(mended, license, problem.clause)
  }

  clause = problem.clause
  mended = with_lines(license, problem, lines)
  schedule = mended.schedule_of(clause)
  if not problem.spells.all(it => schedule.overlaps(it.scene.setting).is_empty()) { return none }
  if adds_time(license, mended, clause, year) or adds_time(mended, license, clause, year) {
    return none
  }

  mended
}

// Adds a problem's times to the hours that a clause has for the occasion that causes it.
pub fn extend(edit license: License, problem: Problem, clause: Clause) {
  occasion = problem.occasion_to_change() else return
  var reach = reach_to_change(license, problem, clause)
  reach.own_day = reach.own_day.plus(problem.times)
  license.set_hours(clause, hours.lines_safe_beside_occasions(reach), occasion: occasion.id)
}

// Writes times as a clause's usual lines. One that would be an overrun is cut at dawn, so that each
// part names its own days.
pub fn afresh(license: License, clause: Clause, times: Quarters) -> List<Period> {
  schedule = license.schedule_of(clause)
  hours.lines_ignoring_occasions(times).flat_map(it => {
    if schedule.is_overrun(it, license.occasions.items) {
      [it.until_dawn(), it.from_dawn()]
    } else {
      [it]
    }
  })
}

// Beside an occasion every early line is an overrun, so one ends at dawn.
fn day_by_day(reach: Reach) -> List<Period> {
  hours.lines_safe_beside_occasions(reach)
    .map(it => if it.is_early() { it.until_dawn() } else { it })
}

// On an occasion, a clause may have its own lines, a season's or the usual ones.
fn reach_to_change(license: License, problem: Problem, clause: Clause) -> Reach {
  occasion = problem.occasion_to_change() else return quarters.reach_of(license.hours_of(clause))
  around = license.occasions.items.filter(it => it == occasion or occasion.is_exception_to(it))
  quarters.reach_of(license.schedule_of(clause).lines_on(around))
}

fn with_lines(license: License, problem: Problem, lines: [Period]) -> License {
  var mended = copy license
  mended.set_hours(problem.clause, lines, occasion: problem.occasion_to_change()?.id)
  mended
}

fn adds_time(before: License, after: License, clause: Clause, year: [Scene]) -> Bool {
  claim if calendar.are_all(year, after.occasions.items) and not result {
    adds_no_time(before, after, clause)
  }

  not before.schedule_of(clause).includes(after.schedule_of(clause), year)
}

pub spec fn adds_no_time(before: License, after: License, clause: Clause) -> Bool {
  opaque
  every now: Instant {
    if soundness.occurs(after, now.setting) and after.schedule_of(clause).covers(now) {
      before.schedule_of(clause).covers(now)
    }
  }
}
