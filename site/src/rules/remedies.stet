// The changes that clear a problem in one press.
import ./hours { Period }
import ./license { Clause, License, Permission }
import ./names
import ./problems { Problem }
import ./roll { Id }
import ./stock
import ./town
import ./week { Quarter }

pub type Remedy =
  | trim
  | merge
  | restore_area(Id)
  | restore_condition(Id)
  | leave_out(Id)
  | adopt(Text)

pub fn offered(license: License, problem: Problem) -> List<Remedy> {
  match problem.fault {
    :nowhere_open
        | :outside_opening
        | :left_nowhere
        | :breaks(:dead_hours)
        | :breaks(:drinking_up) => {
      is_anything_left = not hours_without(license, problem.clause, problem.quarters).is_empty()
      if is_anything_left { [:trim] } else { [] }
    }
    :canceled_in(area) => [:leave_out(area)]
    :overlapping_lines => [:merge]
    :breaks(:proof_of_age) => [:adopt(town.proof_of_age_code)]
    :breaks(:door_staff) => [:adopt(town.door_staff_code)]
    :broken(:area(id)) if license.areas.get_deleted(id) is not none => {
      if problem.clause is :permission(_) {
        [:restore_area(id), :leave_out(id)]
      } else {
        [:restore_area(id)]
      }
    }
    :broken(:condition(id)) if license.conditions.get_deleted(id) is not none => [
      :restore_condition(id),
    ]

    // These need a decision. Trimming would also take hours from areas that aren't at fault.
    :permitted_twice | :breaks(:outdoor_music) | :limit_over_capacity => []
    :limit_over_total | :no_area | :no_time | :clash(_, _) | :lost_occasion(_) => []
    :runs_into_next_day | :cited_in_title | :broken(_) => []
  }
}

pub fn label(license: License, remedy: Remedy) -> Text {
  match remedy {
    :trim => "Trim the hours"
    :merge => "Merge the lines"
    :restore_area(id) => "Restore {names.area(license, id)}"
    :restore_condition(id) => "Restore {names.title(license, :condition(id))}"
    :leave_out(id) => "Leave out {names.area(license, id)}"
    :adopt(code) => "Add {stock.get(code).title}"
  }
}

pub fn apply(edit license: License, problem: Problem, remedy: Remedy) {
  clause = problem.clause
  match remedy {
    :trim => license.set_hours(clause, hours_without(license, clause, problem.quarters))
    :merge => license.set_hours(clause, hours_without(license, clause, []))
    :restore_area(id) => license.areas.restore(id)
    :restore_condition(id) => license.conditions.restore(id)
    :leave_out(area) => leave_out(edit license, clause, area)
    :adopt(code) => {
      id = stock.adopt(edit license, code)

      // The standard hours for door staff may not be the ones that are missing.
      if code == town.door_staff_code {
        license.set_hours(:condition(id), hours.lines_for(problem.quarters))
      }
    }
  }
}

fn hours_without(license: License, clause: Clause, unwanted: [Quarter]) -> List<Period> {
  periods = license.hours_of(clause)
  dropped = Set.of(unwanted)
  hours.lines_for(week.quarters_where(now => hours.covers(periods, now) and not dropped.has(now)))
}

fn leave_out(edit license: License, clause: Clause, area: Id) {
  :permission(id) = clause else return
  permission = license.permissions.get(id) else return
  license.permissions.update(Permission {
    ..permission,
    areas: permission.areas.filter(it => it != area),
  })
}
