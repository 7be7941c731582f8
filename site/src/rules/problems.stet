// Finds the conflicts and broken references in a license, each with the clause that it's written
// in.
import ./allowed
import ./hours { Period, covers }
import ./license { Clause, Condition, License, Permission, Piece }
import ./roll { Id }
import ./soundness
import ./town { Bylaw }
import ./week { Quarter }
import ./wording

pub type Fault =
  | nowhere_open  // Conditions shut the premises, or every area, within the opening hours.
  | no_area
  | no_time
  | outside_opening
  | overlapping_lines
  | runs_into_next_day
  | permitted_twice
  | left_nowhere     // Conditions stop an activity in every area that it's permitted in.
  | canceled_in(Id)  // Conditions stop an activity in this area for all of its hours.
  | limit_over_capacity
  | limit_over_total
  | cited_in_title
  | breaks(Bylaw)
  | broken(Piece)

// `quarters` is when the conflict bites, and is empty for a fault that has nothing to do with time.
pub data Problem { clause: Clause, fault: Fault, quarters: List<Quarter> = [] }

pub data Assessment { problems: List<Problem>, is_draft: Bool }

// `is_draft` is what stamps the certificate.
pub fn assess(license: License) -> Assessment {
  claim result.is_draft == not soundness.is_sound(license)
  claim result.problems == find(license)

  problems = find(license)
  Assessment { is_draft: not problems.is_empty(), problems }
}

pub fn find(license: License) -> List<Problem> {
  claim result.is_empty() == soundness.is_sound(license)

  // A fault is flagged where it's written, and a sound clause is never flagged.
  claim result.any(it => it.clause == :opening) == not soundness.is_opening_sound(license)
  claim every permission in license.permissions.items {
    result.any(it => it.clause == :permission(permission.id))
      == not soundness.is_permission_sound(license, permission)
  }

  claim every condition in license.conditions.items {
    result.any(it => it.clause == :condition(condition.id))
      == not soundness.is_condition_sound(license, condition)
  }

  in_opening(license)
    + license.permissions.items.flat_map(permission => in_permission(license, permission))
    + license.conditions.items.flat_map(condition => in_condition(license, condition))
}

fn in_opening(license: License) -> List<Problem> {
  claim result.is_empty() == soundness.is_opening_sound(license)
  claim every problem in result { problem.clause == :opening }

  overlaps(:opening, license.opening)
    + whenever(
      :opening,
      :breaks(:dead_hours),
      now => town.is_dead_hour(now) and covers(license.opening, now),
    )
    + whenever(:opening, :breaks(:door_staff), now => lacks_door_staff(license, now))
    + whenever(:opening, :nowhere_open, now => is_nowhere_open(license, now))
}

fn in_permission(license: License, permission: Permission) -> List<Problem> {
  claim result.is_empty() == soundness.is_permission_sound(license, permission)
  claim every problem in result { problem.clause == :permission(permission.id) }

  clause = Clause.permission(permission.id)
  broken(license, clause, permission.areas.map(id => Piece.area(id)))
    + only_if(clause, :no_area, permission.areas.is_empty())
    + only_if(clause, :no_time, hours.cover_no_time(permission.hours))
    + canceled_areas(license, permission)
    + overlaps(clause, permission.hours)
    + while_permitted(permission, :outside_opening, now => not covers(license.opening, now))
    + while_permitted(permission, :permitted_twice, now => is_repeated(license, permission, now))
    + while_permitted(permission, :left_nowhere, now => is_left_nowhere(license, permission, now))
    + while_permitted(
      permission,
      :breaks(:drinking_up),
      now => lacks_drinking_up(license, permission, now),
    )
    + while_permitted(
      permission,
      :breaks(:outdoor_music),
      now => disturbs_street(license, permission, now),
    )
    + while_permitted(
      permission,
      :breaks(:proof_of_age),
      now => lacks_proof_of_age(license, permission, now),
    )
}

fn in_condition(license: License, condition: Condition) -> List<Problem> {
  claim result.is_empty() == soundness.is_condition_sound(license, condition)
  claim every problem in result { problem.clause == :condition(condition.id) }

  clause = Clause.condition(condition.id)
  broken(license, clause, condition.mentions())
    + (if condition.hours is some(periods) { in_set_hours(clause, periods) } else { [] })
    + only_if(clause, :limit_over_capacity, is_over_capacity(license, condition))
    + only_if(clause, :limit_over_total, is_over_total(license, condition))
    + only_if(clause, :cited_in_title, wording.cites_by_number(condition.title))
}

fn in_set_hours(clause: Clause, periods: [Period]) -> List<Problem> {
  claim result.is_empty() == soundness.are_set_hours_sound(periods)
  claim every problem in result { problem.clause == clause }

  only_if(clause, :no_time, hours.cover_no_time(periods))
    + overlaps(clause, periods)
    + overruns(clause, periods)
}

fn only_if(clause: Clause, fault: Fault, is_wrong: Bool) -> List<Problem> {
  if is_wrong { [Problem { clause, fault }] } else { [] }
}

// Returns one problem that has all the times at which `is_wrong` holds, if there are any.
fn whenever(clause: Clause, fault: Fault, is_wrong: pure fn(Quarter) -> Bool) -> List<Problem> {
  claim result.is_empty() == every now in 0..week.per_week { not is_wrong(now) }
  claim every problem in result { problem.clause == clause }

  quarters = week.quarters_where(is_wrong)
  if quarters.is_empty() { [] } else { [Problem { clause, fault, quarters }] }
}

fn while_permitted(
  permission: Permission,
  fault: Fault,
  is_wrong: pure fn(Quarter) -> Bool,
) -> List<Problem> {
  whenever(
    :permission(permission.id),
    fault,
    now => covers(permission.hours, now) and is_wrong(now),
  )
}

fn overlaps(clause: Clause, periods: [Period]) -> List<Problem> {
  whenever(clause, :overlapping_lines, now => periods.count(period => period.covers(now)) > 1)
}

fn overruns(clause: Clause, periods: [Period]) -> List<Problem> {
  lines = periods.filter(period => period.runs_into_next_day())
  if lines.is_empty() { return [] }
  quarters = week.quarters_where(now => covers(lines, now))
  [Problem { clause, fault: :runs_into_next_day, quarters }]
}

pub fn is_broken(license: License, piece: Piece) -> Bool {
  match piece {
    :words(_) => false
    :area(id) => not license.areas.has(id)
    :condition(id) => not license.conditions.has(id)
    :unmatched(_) | :range(_) | :unlinked(_) => true
  }
}

// A reference that a clause makes twice is only reported once.
fn broken(license: License, clause: Clause, pieces: [Piece]) -> List<Problem> {
  claim result.is_empty() == every piece in pieces { not is_broken(license, piece) }
  claim every problem in result { problem.clause == clause }

  var found = List<Problem>()
  for piece in pieces {
    problem = Problem { clause, fault: :broken(piece) }
    if is_broken(license, piece) and not found.has(problem) { found.push(problem) }
  }

  found
}

fn is_nowhere_open(license: License, now: Quarter) -> Bool {
  claim result == (covers(license.opening, now) and not soundness.admits_the_public(license, now))

  if not covers(license.opening, now) { return false }
  if license.areas.items.is_empty() { return not allowed.is_open(license, now) }
  not license.areas.items.any(area => allowed.is_area_open(license, area.id, now))
}

// Of two permissions that cover the same ground, the one that was written later is at fault.
fn is_repeated(license: License, permission: Permission, now: Quarter) -> Bool {
  claim result == not soundness.is_the_first(license, permission, now)

  license.permissions.items.any(other => {
    other.id < permission.id
      and permission.areas.any(area => other.grants(permission.activity, area, now))
  })
}

fn is_left_nowhere(license: License, permission: Permission, now: Quarter) -> Bool {
  claim result
    == (covers(license.opening, now) and not soundness.has_a_place(license, permission, now))

  covers(license.opening, now)
    and permission.areas.any(area => license.areas.has(area))
    and not permission.areas.any(area => allowed.allows(license, permission.activity, area, now))
}

// A permission that's stopped everywhere is left to `is_left_nowhere`, so that it's flagged once.
fn canceled_areas(license: License, permission: Permission) -> List<Problem> {
  claim result.is_empty() == soundness.has_no_idle_area(license, permission)
  claim every problem in result { problem.clause == :permission(permission.id) }

  if not permission.areas.any(area => is_ever_used(license, permission, area)) { return [] }
  idle = permission.areas.filter(
    area => license.areas.has(area) and not is_ever_used(license, permission, area)
  )
  idle.map(area => Problem { clause: :permission(permission.id), fault: :canceled_in(area) })
}

fn is_ever_used(license: License, permission: Permission, area: Id) -> Bool {
  claim result == soundness.is_used_in(license, permission, area)

  for now in 0..week.per_week {
    if covers(permission.hours, now) and allowed.allows(license, permission.activity, area, now) {
      return true
    }
  }

  false
}

fn is_over_capacity(license: License, condition: Condition) -> Bool {
  :limit(people) = condition.effect else return false
  id = condition.area else return false
  license.areas.get(id) is some(area) and people > area.capacity
}

fn is_over_total(license: License, condition: Condition) -> Bool {
  condition.area is none
    and condition.effect is :limit(people)
    and people > license.total_capacity()
}

fn lacks_drinking_up(license: License, permission: Permission, now: Quarter) -> Bool {
  claim result == not soundness.leaves_drinking_up(license, permission, now)

  permission.activity == :alcohol
    and allowed.is_open(license, now)
    and not (allowed.is_open(license, week.wrap(now + 1))
      and allowed.is_open(license, week.wrap(now + 2)))
}

fn disturbs_street(license: License, permission: Permission, now: Quarter) -> Bool {
  claim result == not soundness.keeps_quiet(license, permission, now)

  permission.activity.is_music and town.is_quiet_hour(now) and license.areas.items.any(area => {
    area.is_outdoors
      and permission.areas.has(area.id)
      and allowed.allows(license, permission.activity, area.id, now)
  })
}

fn lacks_proof_of_age(license: License, permission: Permission, now: Quarter) -> Bool {
  claim result == not soundness.checks_ages(license, permission, now)

  permission.activity == :alcohol and permission.areas.any(area => {
    is_checked = license.conditions.items.any(
      it => it.is_standard(town.proof_of_age_code) and it.governs(area, now)
    )
    not is_checked and allowed.allows(license, :alcohol, area, now)
  })
}

fn lacks_door_staff(license: License, now: Quarter) -> Bool {
  town.needs_door_staff(now)
    and allowed.is_open(license, now)
    and not license.conditions.items.any(it => {
      it.is_standard(town.door_staff_code) and it.area is none and it.is_in_force(now)
    })
}
