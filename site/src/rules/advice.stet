// Says what a problem is, in the officer's terms.
import ./calendar { Instant }
import ./hours
import ./license { Clause, License, Permission, Piece }
import ./names
import ./phrases
import ./problems { Problem }
import ./roll { Id }
import ./town { Bylaw }
import ./week { Quarter }

pub fn explain(license: License, problem: Problem) -> Text {
  subject = names.title(license, problem.clause)
  when = phrases.when(hours.from_quarters(problem.quarters))
  match problem.fault {
    :nowhere_open => "These hours say open, but nowhere is open {when}, because of {closures(license, problem.quarters)}."
    :no_area => "{subject} is permitted in no area. Choose one, or delete the activity."
    :no_time => "These hours cover no time. They need a line with at least one day."
    :outside_opening => "{subject} runs while the premises are closed, {when}."
    :overlapping_lines => "Two lines of these hours overlap, {when}."
    :clash(one, other) => "“{names.occasion(license, one)}” and “{names.occasion(license, other)}” both give hours for the same date."
    :lost_occasion(id) =>
      "It has hours for the occasion “{names.occasion(license, id)}”, which has been deleted."
    :runs_into_next_day => {
      lines = license.hours_of(problem.clause).filter(period => period.runs_into_next_day())
      "The time {phrases.when(lines)} runs into the next day. A day’s own hours start at 06:00."
    }
    :permitted_twice => "{subject} is already permitted by {culprits(license, problem)}, {when}."
    :left_nowhere =>
      "{subject} has nowhere to take place {when}, because of {culprits(license, problem)}."
    :canceled_in(area) => "{subject} is permitted in “{names.area(license, area)}”, but the conditions never allow it there."
    :limit_over_capacity => "This limit is more than the area’s own capacity."
    :limit_over_total => "This limit is more than the total of the areas’ capacities, which is {license.total_capacity()}."
    :cited_in_title =>
      "A number in a title can’t follow a reordering. Cite the condition in the wording instead."
    :breaks(bylaw) => "{breach(bylaw)} {when}, against Bylaw {bylaw.number}."
    :broken(piece) => explain_reference(license, piece)
  }
}

table breach(bylaw: Bylaw) -> Str {
  :dead_hours    => "The opening hours reach into the dead hours"
  :drinking_up   => "Alcohol is sold in the last half hour before closing,"
  :outdoor_music => "Music is allowed outdoors"
  :proof_of_age  => "Alcohol is sold without the standard Proof of age condition"
  :door_staff    => "The premises are open without the standard Door staff condition"
}

fn explain_reference(license: License, piece: Piece) -> Text {
  match piece {
    :area(id) => "It refers to the area “{names.area(license, id)}”, which has been deleted."
    :condition(id) =>
      "It refers to the condition “{names.title(license, :condition(id))}”, which has been deleted."
    :range(_) => "A range of conditions can’t follow a reordering. List each of them instead."
    :unlinked(number) => "The number “{number}” follows a reference, but isn’t linked. Put “condition” before it, or spell the number out."
    :unmatched(text) | :words(text) => "The reference “{text}” matched nothing when it was typed. Type it again, or type @ to choose."
  }
}

// Names the other clauses that a permission is at odds with.
fn culprits(license: License, problem: Problem) -> Text {
  :permission(id) = problem.clause else return ""
  permission = license.permissions.get(id) else return ""
  clauses = if problem.fault == :permitted_twice {
    earlier_grants(license, permission, problem.quarters)
  } else {
    obstacles(license, permission, problem.quarters)
  }

  phrases.listed(clauses.map(clause => names.full(license, clause)))
}

fn earlier_grants(license: License, permission: Permission, quarters: [Quarter]) -> List<Clause> {
  earlier = license.permissions.items.filter(other => {
    other.id < permission.id
      and permission.areas.any(
        area => quarters.any(now => other.grants(permission.activity, area, Instant {
          quarter: now,
        }))
      )
  })

  earlier.map(other => Clause.permission(other.id))
}

fn obstacles(license: License, permission: Permission, quarters: [Quarter]) -> List<Clause> {
  stopping = license.conditions.items.filter(condition => {
    (condition.effect == :shut or condition.effect == :ban(permission.activity))
      and permission.areas.any(area => quarters.any(now => condition.governs(area, Instant {
        quarter: now,
      })))
  })

  stopping.map(condition => Clause.condition(condition.id))
}

// Names the conditions that leave nowhere open, as in "conditions 5, 10 and 11".
fn closures(license: License, quarters: [Quarter]) -> Text {
  ids = Set.of(quarters.flat_map(now => closures_at(license, now)))
  closing = license.conditions.items.filter(it => ids.has(it.id))
  numbers = phrases.listed(closing.map(it => names.label(license, :condition(it.id))))
  if closing.size == 1 { "condition {numbers}" } else { "conditions {numbers}" }
}

// The closures of single areas are only to blame if between them they shut every one.
fn closures_at(license: License, now: Quarter) -> List<Id> {
  in_force = license.conditions.items.filter(
    it => it.effect == :shut and it.is_in_force(Instant { quarter: now })
  )
  is_each_shut = license.areas.items.all(area => in_force.any(it => it.area == area.id))
  to_blame = in_force.filter(it => {
    if it.area is some(id) { is_each_shut and license.areas.has(id) } else { true }
  })

  to_blame.map(it => it.id)
}
