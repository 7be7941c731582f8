// Finds the conflicts and broken references in a license, each with the clause that it's written
// in.
import ./blame { Cause, Spell, Survey }
import ./calendar { Scene, Setting }
import ./conflicts
import ./license { Clause, Condition, License, Permission, Piece }
import ./occasions { DateNumber, Occasion }
import ./quarters { Quarters }
import ./roll { Id }
import ./schedule { Schedule }
import ./soundness
import ./town { Bylaw }
import ./wording

pub type Fault =
  | nowhere_open  // Conditions shut the premises, or every area, within the opening hours.
  | no_area
  | no_time
  | outside_opening
  | overlapping_lines
  // Both occasions give hours for some date, and neither is an exception to the other.
  | clash(Id, Id)
  | runs_into_next_day
  | permitted_twice
  | left_nowhere     // Conditions stop an activity in every area that it's permitted in.
  | canceled_in(Id)  // Conditions stop an activity in this area for all of its hours.
  | limit_over_capacity
  | limit_over_total
  | cited_in_title
  | breaks(Bylaw)
  | broken(Piece)
  | lost_occasion(Id)

pub data Problem {
  clause: Clause,
  fault: Fault,
  times: Quarters = quarters.empty,  // When it bites, or empty if it has nothing to do with time.
  dates: List<DateNumber>? = none,   // None is every date.
  cause: Cause = :usual_week,
  spells: List<Spell> = [],  // Just when it bites on each of its dates.
}

pub fn Problem.is_usual(self) -> Bool { @cause == :usual_week }

// The occasion whose hours a remedy changes, if any causes the problem. Of several it's the
// shortest, so that as few dates change as possible.
pub fn Problem.occasion_to_change(self) -> Occasion? {
  :occasions(setting) = @cause else return none
  (setting.today + setting.yesterday + setting.tomorrow).min_by(it => it.rank())
}

// When a clause is at fault on the dates for which it has one set of hours.
pub fn times_at_fault(license: License, found: [Problem], clause: Clause, set: Id?) -> Quarters {
  schedule = license.schedule_of(clause)
  quarters.of_any(found.filter(it => it.clause == clause), problem => {
    quarters.of_any(
      problem.spells.filter(it => schedule.prevailing(it.scene.setting.today) == set),
      it => it.times,
    )
  })
}

pub data Assessment { problems: List<Problem>, is_draft: Bool }

// `is_draft` is what stamps the certificate.
pub fn assess(license: License) -> Assessment {
  claim result.is_draft == not soundness.is_sound(license)
  claim result.problems == find(license)

  problems = find(license)
  Assessment { is_draft: not problems.is_empty(), problems }
}

pub fn find(license: License) -> List<Problem> {
  claim result.is_empty() == soundness.is_sound(license)

  // A fault is flagged where it's written, and a sound clause is never flagged.
  claim result.any(it => it.clause == :opening) == not soundness.is_opening_sound(license)
  claim every permission in license.permissions.items {
    result.any(it => it.clause == :permission(permission.id))
      == not soundness.is_permission_sound(license, permission)
  }

  claim every condition in license.conditions.items {
    result.any(it => it.clause == :condition(condition.id))
      == not soundness.is_condition_sound(license, condition)
  }

  year = calendar.scenes(license.occasions.items)
  of_opening = in_opening(license, year)

  // If the opening hours are at fault, the very first problem is theirs.
  prove is_whole(license, year)
  prove of_opening.is_empty() or of_opening[0].clause == :opening
  of_opening + in_permissions(license, year) + in_conditions(license, year)
}

fn in_permissions(license: License, year: [Scene]) -> List<Problem> {
  proved require is_whole(license, year)
  claim result.is_empty()
    == every it in license.permissions.items { soundness.is_permission_sound(license, it) }
  claim every problem in result { problem.clause is :permission(_) }
  claim every permission in license.permissions.items {
    result.any(it => it.clause == :permission(permission.id))
      == not soundness.is_permission_sound(license, permission)
  }

  license.permissions.items.flat_map(permission => in_permission(license, year, permission))
}

fn in_conditions(license: License, year: [Scene]) -> List<Problem> {
  proved require is_whole(license, year)
  claim result.is_empty()
    == every it in license.conditions.items { soundness.is_condition_sound(license, it) }
  claim every problem in result { problem.clause is :condition(_) }
  claim every condition in license.conditions.items {
    result.any(it => it.clause == :condition(condition.id))
      == not soundness.is_condition_sound(license, condition)
  }

  license.conditions.items.flat_map(condition => in_condition(license, year, condition))
}

// A clause's problems in just these scenes.
pub fn in_clause(license: License, scenes: [Scene], clause: Clause) -> List<Problem> {
  match clause {
    :opening => in_opening(license, scenes)
    :area(_) => []
    :permission(id) => in_permission(license, scenes, license.permissions.get(id) else return [])
    :condition(id) => in_condition(license, scenes, license.conditions.get(id) else return [])
  }
}

// Counts a clause's clashes and overruns, which lie in how its own hours are written. Only a
// condition is flagged for an overrun.
pub fn count_misfits(license: License, clause: Clause) -> Int {
  schedule = license.schedule_of(clause)
  clashing_pairs(license, schedule).size
    + if clause is :condition(_) { sets_with_overruns(license, schedule).size } else { 0 }
}

// The functions below look at the scenes that they're given, which may be just some of the year's.
spec fn is_whole(license: License, year: [Scene]) -> Bool {
  opaque
  calendar.are_all(year, license.occasions.items)
}

fn in_opening(license: License, year: [Scene]) -> List<Problem> {
  claim if is_whole(license, year) { result.is_empty() == soundness.is_opening_sound(license) }
  claim every problem in result { problem.clause == :opening }

  survey = Survey { license, year, clause: :opening }
  in_schedule(license, year, :opening, license.opening_schedule())
    + survey.whenever(:breaks(:dead_hours), it => conflicts.dead_hours(license, it))
    + survey.whenever(:breaks(:door_staff), it => conflicts.without_door_staff(license, it))
    + survey.whenever(:nowhere_open, it => conflicts.nowhere_open(license, it))
}

fn in_permission(license: License, year: [Scene], permission: Permission) -> List<Problem> {
  proved require license.permissions.items.has(permission)
  claim if is_whole(license, year) {
    result.is_empty() == soundness.is_permission_sound(license, permission)
  }

  claim every problem in result { problem.clause == :permission(permission.id) }

  clause = Clause.permission(permission.id)
  broken(license, clause, permission.areas.map(id => Piece.area(id)))
    + only_if(clause, :no_area, permission.areas.is_empty())
    + only_if(clause, :no_time, covers_no_time(license, year, permission.schedule()))
    + canceled_areas(license, year, permission)
    + in_schedule(license, year, clause, permission.schedule())
    + while_permitted(license, year, permission)
}

fn while_permitted(license: License, year: [Scene], permission: Permission) -> List<Problem> {
  proved require license.permissions.items.has(permission)
  claim result.is_empty() == every scene in year {
    soundness.is_permission_sound_on(license, permission, scene.setting)
  }

  claim every problem in result { problem.clause == :permission(permission.id) }

  survey = Survey { license, year, clause: :permission(permission.id) }
  survey.whenever(:outside_opening, it => conflicts.outside_opening(license, permission, it))
    + survey.whenever(:permitted_twice, it => conflicts.repeated(license, permission, it))
    + survey.whenever(:left_nowhere, it => conflicts.left_nowhere(license, permission, it))
    + survey.whenever(
      :breaks(:drinking_up),
      it => conflicts.without_drinking_up(license, permission, it),
    )
    + survey.whenever(
      :breaks(:outdoor_music),
      it => conflicts.disturbing_street(license, permission, it),
    )
    + survey.whenever(
      :breaks(:proof_of_age),
      it => conflicts.without_proof_of_age(license, permission, it),
    )
}

fn in_condition(license: License, year: [Scene], condition: Condition) -> List<Problem> {
  claim if is_whole(license, year) {
    result.is_empty() == soundness.is_condition_sound(license, condition)
  }

  claim every problem in result { problem.clause == :condition(condition.id) }

  clause = Clause.condition(condition.id)
  broken(license, clause, condition.mentions())
    + (if condition.schedule() is some(schedule) {
      in_set_hours(license, year, clause, schedule)
    } else {
      []
    })
    + only_if(clause, :limit_over_capacity, is_over_capacity(license, condition))
    + only_if(clause, :limit_over_total, is_over_total(license, condition))
    + only_if(clause, :cited_in_title, wording.cites_by_number(condition.title))
}

fn in_set_hours(
  license: License,
  year: [Scene],
  clause: Clause,
  schedule: Schedule,
) -> List<Problem> {
  claim if is_whole(license, year) {
    result.is_empty() == soundness.are_set_hours_sound(license, schedule)
  }

  claim every problem in result { problem.clause == clause }

  only_if(clause, :no_time, covers_no_time(license, year, schedule))
    + in_schedule(license, year, clause, schedule)
    + overruns(license, year, clause, schedule)
}

fn in_schedule(
  license: License,
  year: [Scene],
  clause: Clause,
  schedule: Schedule,
) -> List<Problem> {
  claim if is_whole(license, year) {
    result.is_empty() == soundness.is_schedule_sound(license, schedule)
  }

  claim every problem in result { problem.clause == clause }

  lost_occasions(license, clause, schedule)
    + clashes(license, year, clause, schedule)
    + overlaps(license, year, clause, schedule)
}

fn overlaps(license: License, year: [Scene], clause: Clause, schedule: Schedule) -> List<Problem> {
  claim result.is_empty() == every scene in year { soundness.are_apart_on(schedule, scene.setting) }
  claim every problem in result { problem.clause == clause }

  Survey { license, year, clause }.whenever(:overlapping_lines, it => schedule.overlaps(it))
}

fn only_if(clause: Clause, fault: Fault, is_wrong: Bool) -> List<Problem> {
  if is_wrong { [Problem { clause, fault }] } else { [] }
}

fn covers_no_time(license: License, year: [Scene], schedule: Schedule) -> Bool {
  claim if is_whole(license, year) { result == not soundness.covers_some_time(license, schedule) }

  year.all(scene => schedule.quarters(scene.setting).is_empty())
}

fn lost_occasions(license: License, clause: Clause, schedule: Schedule) -> List<Problem> {
  claim result.is_empty() == soundness.has_its_occasions(license, schedule)
  claim every problem in result { problem.clause == clause }

  var found = List<Problem>()
  for given in schedule.occasional {
    problem = Problem { clause, fault: :lost_occasion(given.occasion) }
    if not license.occasions.has(given.occasion) and not found.has(problem) { found.push(problem) }
  }

  found
}

fn clashes(license: License, year: [Scene], clause: Clause, schedule: Schedule) -> List<Problem> {
  claim result.is_empty() == soundness.has_no_clash(license, schedule)
  claim every problem in result { problem.clause == clause }

  clashing_pairs(license, schedule).map(((one, other)) => clash(year, clause, one, other))
}

fn clashing_pairs(license: License, schedule: Schedule) -> List<(Occasion, Occasion)> {
  claim result.is_empty() == soundness.has_no_clash(license, schedule)

  giving = license.occasions.items.filter(it => schedule.has(it.id))
  giving.flat_map(one => {
    others = giving.filter(other => one.id < other.id and one.clashes_with(other))
    others.map(other => (one, other))
  })
}

// It has dates, but no times.
fn clash(year: [Scene], clause: Clause, one: Occasion, other: Occasion) -> Problem {
  claim result.clause == clause

  shared = year.filter(it => it.setting.today.has(one) and it.setting.today.has(other))
  spells = shared.map(scene => Spell { scene, times: quarters.empty })
  cause = Cause.occasions(Setting { today: [one, other] })
  Problem { clause, fault: :clash(one.id, other.id), dates: blame.dates_of(spells), cause, spells }
}

fn overruns(license: License, year: [Scene], clause: Clause, schedule: Schedule) -> List<Problem> {
  claim result.is_empty() == soundness.has_no_overrun(license, schedule)
  claim every problem in result { problem.clause == clause }

  sets_with_overruns(license, schedule).map(it => overrun(license, year, clause, schedule, it))
}

// Each set of hours is known by its occasion, which is none for the usual set.
fn sets_with_overruns(license: License, schedule: Schedule) -> List<Occasion?> {
  claim result.is_empty() == soundness.has_no_overrun(license, schedule)

  all = license.occasions.items
  own = all.filter(it => schedule.has(it.id) and not schedule.overruns(it.id, all).is_empty())
  usual: List<Occasion?> = if schedule.overruns(none, all).is_empty() { [] } else { [none] }
  usual + own.map(it => some(it))
}

fn overrun(
  license: License,
  year: [Scene],
  clause: Clause,
  schedule: Schedule,
  occasion: Occasion?,
) -> Problem {
  claim result.clause == clause

  set = occasion?.id
  reach = quarters.reach_of(schedule.overruns(set, license.occasions.items))
  spells = blame.spells(year, setting => {
    begun = if schedule.prevailing(setting.today) == set { reach.own_day } else { quarters.empty }
    if schedule.prevailing(setting.yesterday) == set { begun.plus(reach.next_day) } else { begun }
  })

  problem = Problem { clause, fault: :runs_into_next_day, times: reach.times(), spells }
  own = occasion else return problem
  Problem { ..problem, dates: own.dates(), cause: :occasions(Setting { today: [own] }) }
}

pub fn is_broken(license: License, piece: Piece) -> Bool {
  match piece {
    :words(_) => false
    :area(id) => not license.areas.has(id)
    :condition(id) => not license.conditions.has(id)
    :unmatched(_) | :range(_) | :unlinked(_) => true
  }
}

// A reference that a clause makes twice is only reported once.
fn broken(license: License, clause: Clause, pieces: [Piece]) -> List<Problem> {
  claim result.is_empty() == every piece in pieces { not is_broken(license, piece) }
  claim every problem in result { problem.clause == clause }

  var found = List<Problem>()
  for piece in pieces {
    problem = Problem { clause, fault: :broken(piece) }
    if is_broken(license, piece) and not found.has(problem) { found.push(problem) }
  }

  found
}

// A permission that's stopped everywhere is left to `left_nowhere`, so that it's flagged once.
fn canceled_areas(license: License, year: [Scene], permission: Permission) -> List<Problem> {
  proved require license.permissions.items.has(permission)
  claim if is_whole(license, year) {
    result.is_empty() == soundness.has_no_idle_area(license, permission)
  }

  claim every problem in result { problem.clause == :permission(permission.id) }

  var is_used = false, idle = List<Id>()
  for area in permission.areas {
    if is_ever_used(license, year, permission, area) {
      is_used = true
    } else if license.areas.has(area) {
      idle.push(area)
    }
  }

  if not is_used { return [] }
  idle.map(area => Problem { clause: :permission(permission.id), fault: :canceled_in(area) })
}

fn is_ever_used(license: License, year: [Scene], permission: Permission, area: Id) -> Bool {
  proved require license.permissions.items.has(permission) and permission.areas.has(area)
  claim if is_whole(license, year) { result == soundness.is_used_in(license, permission, area) }

  year.any(scene => conflicts.is_used_in(license, permission, area, scene.setting))
}

fn is_over_capacity(license: License, condition: Condition) -> Bool {
  :limit(people) = condition.effect else return false
  id = condition.area else return false
  license.areas.get(id) is some(area) and people > area.capacity
}

fn is_over_total(license: License, condition: Condition) -> Bool {
  condition.area is none
    and condition.effect is :limit(people)
    and people > license.total_capacity()
}
