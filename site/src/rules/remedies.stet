// The changes that clear a problem in one press.
import ./calendar { Scene }
import ./license { Clause, License, Permission }
import ./names
import ./problems { Problem }
import ./rewrites { adds_no_time }
import ./roll { Id }
import ./stock
import ./town

pub type Remedy =
  | trim
  | merge
  | restore_area(Id)
  | restore_condition(Id)
  | leave_out(Id)
  | adopt(Text)
  | extend(Id)  // Gives a standard condition the hours that it lacks for an occasion.
  | restore_occasion(Id)
  | leave_out_hours(Id)

// `year` is the license's scenes, which take a while to find, so all its flags share them.
pub fn offered(license: License, year: [Scene], problem: Problem) -> List<Remedy> {
  match problem.fault {
    :nowhere_open
      | :outside_opening
      | :left_nowhere
      | :breaks(:dead_hours)
      | :breaks(:drinking_up) =>
        if_it_works(:trim, license, problem, rewrites.trimmed(license, year, problem))
    :canceled_in(area) => [:leave_out(area)]
    :overlapping_lines =>
      if_it_works(:merge, license, problem, rewrites.merged(license, year, problem))
    :breaks(:proof_of_age) => way_to_add(license, problem, town.proof_of_age_code)
    :breaks(:door_staff) => way_to_add(license, problem, town.door_staff_code)
    :broken(:area(id)) if license.areas.get_deleted(id) is not none => {
      if problem.clause is :permission(_) {
        [:restore_area(id), :leave_out(id)]
      } else {
        [:restore_area(id)]
      }
    }
    :broken(:condition(id)) if license.conditions.get_deleted(id) is not none => [
      :restore_condition(id),
    ]
    :lost_occasion(id) => [:restore_occasion(id), :leave_out_hours(id)]

    // These need a decision. Trimming would also take hours from areas that aren't at fault.
    :permitted_twice | :breaks(:outdoor_music) | :limit_over_capacity => []
    :limit_over_total | :no_area | :no_time | :clash(_, _) => []
    :runs_into_next_day | :cited_in_title | :broken(_) => []
  }
}

// `rewritten` is what the remedy would make of the license, if it can be written at all.
fn if_it_works(
  remedy: Remedy,
  license: License,
  problem: Problem,
  rewritten: License?,
) -> List<Remedy> {
  mended = rewritten else return []
  if problem.is_usual() or clears(license, mended, problem, problem.clause) { [remedy] } else { [] }
}

// For an occasion it's best to extend a condition that's there, since others may refer to it.
fn way_to_add(license: License, problem: Problem, code: Str) -> List<Remedy> {
  occasion = problem.occasion_to_change() else return [:adopt(code)]
  for it in license.conditions.items {
    if not it.is_standard(code) or it.area is not none or it.hours is none { continue }
    clause = Clause.condition(it.id)
    extended = after(license, problem, :extend(it.id))
    overruns = extended.schedule_of(clause).overruns(occasion.id, license.occasions.items)
    if overruns.is_empty() and clears(license, extended, problem, clause) {
      return [:extend(it.id)]
    }
  }

  if_it_works(:adopt(code), license, problem, after(license, problem, :adopt(code)))
}

fn after(license: License, problem: Problem, remedy: Remedy) -> License {
  var mended = copy license
  apply(edit mended, problem, remedy)
  mended
}

// An occasion's problem has to go from all of its dates, and the hours of the clause that's
// `changed` mustn't gain a fault of their own.
fn clears(license: License, mended: License, problem: Problem, changed: Clause) -> Bool {
  left = problems.in_clause(mended, problem.spells.map(it => it.scene), problem.clause)
  not left.any(it => it.fault == problem.fault)
    and problems.count_misfits(mended, changed) <= problems.count_misfits(license, changed)
}

pub fn label(license: License, remedy: Remedy) -> Text {
  match remedy {
    :trim => "Trim the hours"
    :merge => "Merge the lines"
    :restore_area(id) => "Restore {names.area(license, id)}"
    :restore_condition(id) => "Restore {names.title(license, :condition(id))}"
    :leave_out(id) => "Leave out {names.area(license, id)}"
    :adopt(code) => "Add {stock.get(code).title}"
    :extend(id) => "Add {names.title(license, :condition(id))}"
    :restore_occasion(id) => "Restore {names.occasion(license, id)}"
    :leave_out_hours(id) => "Leave out the hours for {names.occasion(license, id)}"
  }
}

pub fn apply(edit license: License, problem: Problem, remedy: Remedy) {
  // On every date, a merge keeps a clause's hours, and a trim only takes hours away.
  claim if remedy is :trim | :merge { adds_no_time(old license, license, problem.clause) }
  claim if remedy == :merge { adds_no_time(license, old license, problem.clause) }

  clause = problem.clause
  match remedy {
    :trim => license = rewrites.trimmed(license, year_of(license), problem) else return
    :merge => license = rewrites.merged(license, year_of(license), problem) else return
    :restore_area(id) => license.areas.restore(id)
    :restore_condition(id) => license.conditions.restore(id)
    :leave_out(area) => leave_out(edit license, clause, area)
    :adopt(code) => adopt(edit license, problem, code)
    :extend(id) => rewrites.extend(edit license, problem, :condition(id))
    :restore_occasion(id) => license.occasions.restore(id)
    :leave_out_hours(id) => license.remove_hours(clause, id)
  }
}

fn year_of(license: License) -> List<Scene> { calendar.scenes(license.occasions.items) }

fn adopt(edit license: License, problem: Problem, code: Str) {
  clause = Clause.condition(stock.adopt(edit license, code))
  if not problem.is_usual() {
    license.set_hours(clause, [])
    rewrites.extend(edit license, problem, clause)
  } else if code == town.door_staff_code {
    // The standard hours for door staff may not be the ones that are missing.
    license.set_hours(clause, rewrites.afresh(license, clause, problem.times))
  }
}

fn leave_out(edit license: License, clause: Clause, area: Id) {
  :permission(id) = clause else return
  permission = license.permissions.get(id) else return
  license.permissions.update(Permission {
    ..permission,
    areas: permission.areas.filter(it => it != area),
  })
}
