// The changes that clear a problem in one press.
import ./calendar { Instant, Scene }
import ./hours { Period }
import ./license { Clause, License, Permission }
import ./names
import ./occasions { Occasion }
import ./problems { Problem }
import ./quarters { Quarters, Reach }
import ./roll { Id }
import ./soundness
import ./stock
import ./town

pub type Remedy =
  | trim
  | merge
  | restore_area(Id)
  | restore_condition(Id)
  | leave_out(Id)
  | adopt(Text)
  | extend(Id)  // Gives a standard condition the hours that it lacks for an occasion.
  | restore_occasion(Id)
  | leave_out_hours(Id)

// `year` is the license's scenes, which take a while to find, so all its flags share them.
pub fn offered(license: License, year: [Scene], problem: Problem) -> List<Remedy> {
  if problem.is_usual() {
    return candidates(license, problem)
      .filter(it => it is not :trim | :merge or rewritten(license, year, problem, it) is not none)
  }

  if candidates(license, problem).first_where(it => clears(license, year, problem, it))
      is some(it) {
    [it]
  } else {
    []
  }
}

fn candidates(license: License, problem: Problem) -> List<Remedy> {
  match problem.fault {
    :nowhere_open
      | :outside_opening
      | :left_nowhere
      | :breaks(:dead_hours)
      | :breaks(:drinking_up) => [:trim]
    :canceled_in(area) => [:leave_out(area)]
    :overlapping_lines => [:merge]
    :breaks(:proof_of_age) => ways_to_add(license, problem, town.proof_of_age_code)
    :breaks(:door_staff) => ways_to_add(license, problem, town.door_staff_code)
    :broken(:area(id)) if license.areas.get_deleted(id) is not none => {
      if problem.clause is :permission(_) {
        [:restore_area(id), :leave_out(id)]
      } else {
        [:restore_area(id)]
      }
    }
    :broken(:condition(id)) if license.conditions.get_deleted(id) is not none => [
      :restore_condition(id),
    ]
    :lost_occasion(id) => [:restore_occasion(id), :leave_out_hours(id)]

    // These need a decision. Trimming would also take hours from areas that aren't at fault.
    :permitted_twice | :breaks(:outdoor_music) | :limit_over_capacity => []
    :limit_over_total | :no_area | :no_time | :clash(_, _) => []
    :runs_into_next_day | :cited_in_title | :broken(_) => []
  }
}

// For an occasion it's best to extend a condition that's there, since others may refer to it.
fn ways_to_add(license: License, problem: Problem, code: Str) -> List<Remedy> {
  if problem.is_usual() { return [:adopt(code)] }
  present = license.conditions.items.filter(
    it => it.is_standard(code) and it.area is none and it.hours is not none
  )
  present.map(it => Remedy.extend(it.id)) + [Remedy.adopt(code)]
}

// The problem has to go from all of its dates, and the new hours mustn't be at fault in themselves.
fn clears(license: License, year: [Scene], problem: Problem, remedy: Remedy) -> Bool {
  var mended = copy license
  if remedy is :trim | :merge {
    mended = rewritten(license, year, problem, remedy) else return false
  } else {
    apply(edit mended, problem, remedy)
  }

  changed = if remedy is :extend(id) { Clause.condition(id) } else { problem.clause }
  written = mended.hours_of(changed, occasion: problem.occasion_to_change()?.id)
  if remedy is :extend(_) and written.any(it => it.is_early()) { return false }

  left = problems.in_clause(mended, problem.spells.map(it => it.scene), problem.clause)
  not left.any(it => it.fault == problem.fault)
    and problems.count_misfits(mended, changed) <= problems.count_misfits(license, changed)
}

pub fn label(license: License, remedy: Remedy) -> Text {
  match remedy {
    :trim => "Trim the hours"
    :merge => "Merge the lines"
    :restore_area(id) => "Restore {names.area(license, id)}"
    :restore_condition(id) => "Restore {names.title(license, :condition(id))}"
    :leave_out(id) => "Leave out {names.area(license, id)}"
    :adopt(code) => "Add {stock.get(code).title}"
    :extend(id) => "Add {names.title(license, :condition(id))}"
    :restore_occasion(id) => "Restore {names.occasion(license, id)}"
    :leave_out_hours(id) => "Leave out the hours for {names.occasion(license, id)}"
  }
}

pub fn apply(edit license: License, problem: Problem, remedy: Remedy) {
  // On every date, a merge keeps a clause's hours, and a trim only takes hours away.
  claim if remedy is :trim | :merge { adds_no_time(old license, license, problem.clause) }
  claim if remedy == :merge { adds_no_time(license, old license, problem.clause) }

  clause = problem.clause
  match remedy {
    :trim | :merge => {
      year = calendar.scenes(license.occasions.items)
      license = rewritten(license, year, problem, remedy) else return
    }
    :restore_area(id) => license.areas.restore(id)
    :restore_condition(id) => license.conditions.restore(id)
    :leave_out(area) => leave_out(edit license, clause, area)
    :adopt(code) => {
      id = stock.adopt(edit license, code)

      if not problem.is_usual() {
        license.set_hours(:condition(id), [])
        add_to_occasion(edit license, problem, :condition(id))
      } else if code == town.door_staff_code {
        // The standard hours for door staff may not be the ones that are missing.
        license.set_hours(:condition(id), afresh(license, :condition(id), problem.times))
      }
    }
    :extend(id) => add_to_occasion(edit license, problem, :condition(id))
    :restore_occasion(id) => license.occasions.restore(id)
    :leave_out_hours(id) => license.set_occasion_hours(clause, id, none)
  }
}

spec fn adds_no_time(before: License, after: License, clause: Clause) -> Bool {
  opaque
  every now: Instant {
    if soundness.occurs(after, now.setting) and after.schedule_of(clause).covers(now) {
      before.schedule_of(clause).covers(now)
    }
  }
}

// The license after a trim or a merge, if there's a way to write it that harms no date.
fn rewritten(license: License, year: [Scene], problem: Problem, remedy: Remedy) -> License? {
  claim if calendar.are_all(year, license.occasions.items) and result is some(mended) {
    adds_no_time(license, mended, problem.clause)
      and (remedy == :trim or adds_no_time(mended, license, problem.clause))
  }

  clause = problem.clause
  for lines in ways_to_write(license, problem, remedy) {
    if lines.is_empty() and problem.is_usual() { continue }
    var mended = copy license
    mended.set_hours(clause, lines, occasion: problem.occasion_to_change()?.id)
    if adds_time(license, mended, clause, year) { continue }
    if remedy == :trim { return mended }
    schedule = mended.schedule_of(clause)
    are_apart = problem.spells.all(it => schedule.overlaps(it.scene.setting).is_empty())
    if are_apart and not adds_time(mended, license, clause, year) { return mended }
  }

  none
}

fn adds_time(before: License, after: License, clause: Clause, year: [Scene]) -> Bool {
  claim if calendar.are_all(year, after.occasions.items) and not result {
    adds_no_time(before, after, clause)
  }

  not before.schedule_of(clause).includes(after.schedule_of(clause), year)
}

// The lines that a trim or a merge might leave, best first. Writing the week afresh may start a
// time on another day, whose date may have other hours.
fn ways_to_write(license: License, problem: Problem, remedy: Remedy) -> List<List<Period>> {
  unwanted = if remedy == :trim { problem.times } else { quarters.empty }
  if problem.occasion_to_change() is some(occasion) {
    return [day_by_day(without(lines_during(license, problem.clause, occasion), problem, unwanted))]
  }

  usual = license.hours_of(problem.clause)
  kept = quarters.of_any(usual, quarters.of_line).without(unwanted)
  whole_week = afresh(license, problem.clause, kept)
  if license.occasions_of(problem.clause).is_empty() { return [whole_week] }
  in_place = day_by_day(without(usual, problem, unwanted))
  if remedy == :trim { [in_place] } else { [whole_week, in_place] }
}

// Writes times as a clause's usual lines. One that would be an overrun is cut at dawn, so that each
// part names its own days.
fn afresh(license: License, clause: Clause, times: Quarters) -> List<Period> {
  schedule = license.schedule_of(clause)
  hours.lines_ignoring_occasions(times).flat_map(it => {
    if schedule.is_overrun(it, license.occasions.items) {
      [it.until_dawn(), it.from_dawn()]
    } else {
      [it]
    }
  })
}

fn without(lines: [Period], problem: Problem, unwanted: Quarters) -> Reach {
  // A problem on the day after an occasion can only be in what runs past dawn.
  is_on_another_date = problem.cause is :occasions(setting)
    and not setting.today.any(it => it == problem.occasion_to_change())
  reach = quarters.reach_of(lines)
  Reach {
    own_day: if is_on_another_date { reach.own_day } else { reach.own_day.without(unwanted) },
    next_day: reach.next_day.without(unwanted),
  }
}

// Beside an occasion every early line is an overrun, so one ends at dawn.
fn day_by_day(reach: Reach) -> List<Period> {
  hours.lines_safe_beside_occasions(reach)
    .map(it => if it.is_early() { it.until_dawn() } else { it })
}

// The lines that a clause has on an occasion, whether they're its own, a season's or the usual
// ones.
fn lines_during(license: License, clause: Clause, occasion: Occasion) -> List<Period> {
  around = license.occasions.items.filter(it => it == occasion or occasion.is_exception_to(it))
  license.schedule_of(clause).lines_on(around)
}

fn add_to_occasion(edit license: License, problem: Problem, clause: Clause) {
  occasion = problem.occasion_to_change() else return
  reach = quarters.reach_of(lines_during(license, clause, occasion))
  extended =
    hours.lines_safe_beside_occasions(Reach { ..reach, own_day: reach.own_day.plus(problem.times) })
  license.set_hours(clause, extended, occasion: occasion.id)
}

fn leave_out(edit license: License, clause: Clause, area: Id) {
  :permission(id) = clause else return
  permission = license.permissions.get(id) else return
  license.permissions.update(Permission {
    ..permission,
    areas: permission.areas.filter(it => it != area),
  })
}
