// Says what a problem is, in the officer's terms.
import ./blame { Cause, Spell }
import ./conflicts { hours_in_force }
import ./hours
import ./license { Clause, License, Permission, Piece }
import ./names
import ./occasions { Yearday }
import ./phrases
import ./problems { Problem }
import ./quarters { Reach }
import ./roll { Id }
import ./town { Bylaw }

pub fn explain(license: License, problem: Problem) -> Text {
  subject = names.title(license, problem.clause)
  when = times(license, problem)
  match problem.fault {
    :nowhere_open => "These hours say open, but nowhere is open {when}, because of {closures(license, problem.spells)}."
    :no_area => "{subject} is permitted in no area. Choose one, or delete the activity."
    :no_time => "These hours cover no time. They need a line with at least one day."
    :outside_opening => "{subject} runs while the premises are closed, {when}."
    :overlapping_lines => "Two lines of these hours overlap, {when}."
    :clash(one, other) => "“{names.occasion(license, one)}” and “{names.occasion(license, other)}” both give it hours {phrases.on_dates(problem.dates else [])}. One has to be shorter, and lie wholly within the other."
    :lost_occasion(id) =>
      "It has hours for the occasion “{names.occasion(license, id)}”, which has been deleted."
    :runs_into_next_day => explain_overrun(license, problem)
    :permitted_twice => "{subject} is already permitted by {culprits(license, problem)}, {when}."
    :left_nowhere =>
      "{subject} has nowhere to take place {when}, because of {culprits(license, problem)}."
    :canceled_in(area) => "{subject} is permitted in “{names.area(license, area)}”, but the conditions never allow it there."
    :limit_over_capacity => "This limit is more than the area’s own capacity."
    :limit_over_total => "This limit is more than the total of the areas’ capacities, which is {license.total_capacity()}."
    :cited_in_title =>
      "A number in a title can’t follow a reordering. Cite the condition in the wording instead."
    :breaks(bylaw) => "{breach(bylaw)} {when}, against Bylaw {bylaw.number}."
    :broken(piece) => explain_reference(license, piece)
  }
}

fn explain_overrun(license: License, problem: Problem) -> Text {
  set = problem.occasion_to_change()?.id
  lines = license.schedule_of(problem.clause).overruns(set, license.occasions.items)
  whose = if set is some(id) { ", in the hours for {names.occasion(license, id)}," } else { "" }
  splits = lines.map(it => {
    (night, day) = (phrases.span(it.until_dawn()), phrases.span(it.from_dawn()))
    "Split {phrases.span(it)} into two lines: {night} for the night, and {day} for the day that follows."
  })

  "The time {phrases.when(lines)}{whose} runs into the next day. A day’s own hours start at 06:00. {splits.join(" ")}"
}

// Gives a problem's times and weekdays, and its dates if it doesn't come on all of them.
fn times(license: License, problem: Problem) -> Text {
  weekly = phrases.when(hours.lines_ignoring_occasions(problem.times))
  dates = problem.dates else return weekly
  cause = occasions_named(license, problem.cause)
  if dates is [only] {
    lines = hours.lines_safe_beside_occasions(Reach { own_day: problem.times })
    return phrases.when_date_is(lines, "{phrases.yearday(Yearday.numbered(only))}{cause}")
  }

  if problem.is_usual() and occasions.per_year / 2 < dates.size < occasions.per_year {
    return "{weekly}, except {phrases.on_dates(occasions.dates_where(date => not dates.has(date)))}"
  }

  "{weekly}, {phrases.on_dates(dates)}{cause}"
}

// Gives " (Fair and the day after Winter)", or nothing for the usual week.
fn occasions_named(license: License, cause: Cause) -> Text {
  :occasions(setting) = cause else return ""
  parts = setting.today.map(it => names.occasion(license, it.id))
    + setting.yesterday.map(it => "the day after {names.occasion(license, it.id)}")
    + setting.tomorrow.map(it => "the day before {names.occasion(license, it.id)}")
  " ({phrases.listed(parts)})"
}

table breach(bylaw: Bylaw) -> Str {
  :dead_hours    => "The opening hours reach into the dead hours"
  :drinking_up   => "Alcohol is sold in the last half hour before closing,"
  :outdoor_music => "Music is allowed outdoors"
  :proof_of_age  => "Alcohol is sold without the standard Proof of age condition"
  :door_staff    => "The premises are open without the standard Door staff condition"
}

fn explain_reference(license: License, piece: Piece) -> Text {
  match piece {
    :area(id) if license.is_left_behind(piece) => "It refers to the area “{names.area(license, id)}” of the license that it was borrowed from. Choose a place in this one."
    :condition(id) if license.is_left_behind(piece) => "It refers to the condition “{names.title(license, :condition(id))}” of the license that it was borrowed from. Replace the reference, typing @ to choose."
    :area(id) => "It refers to the area “{names.area(license, id)}”, which has been deleted."
    :condition(id) =>
      "It refers to the condition “{names.title(license, :condition(id))}”, which has been deleted."
    :range(_) => "A range of conditions can’t follow a reordering. List each of them instead."
    :unlinked(number) => "The number “{number}” follows a reference, but isn’t linked. Put “condition” before it, or spell the number out."
    :unmatched(text) | :words(text) => "The reference “{text}” matched nothing when it was typed. Type it again, or type @ to choose."
  }
}

// Names the other clauses that a permission is at odds with.
fn culprits(license: License, problem: Problem) -> Text {
  :permission(id) = problem.clause else return ""
  permission = license.permissions.get(id) else return ""
  clauses = if problem.fault == :permitted_twice {
    earlier_grants(license, permission, problem.spells)
  } else {
    obstacles(license, permission, problem.spells)
  }

  phrases.listed(clauses.map(clause => names.full(license, clause)))
}

fn earlier_grants(license: License, permission: Permission, spells: [Spell]) -> List<Clause> {
  earlier = conflicts.rivals(license, permission)
    .filter(other => spells.any(it => other.schedule().quarters(it.scene.setting).meets(it.times)))

  earlier.map(other => Clause.permission(other.id))
}

fn obstacles(license: License, permission: Permission, spells: [Spell]) -> List<Clause> {
  stopping = license.conditions.items.filter(condition => {
    (condition.effect == :shut or condition.effect == :ban(permission.activity))
      and permission.areas.any(area => condition.reaches(area))
      and spells.any(it => hours_in_force(condition, it.scene.setting).meets(it.times))
  })

  stopping.map(condition => Clause.condition(condition.id))
}

// Names the conditions that leave nowhere open, as in "conditions 5, 10 and 11".
fn closures(license: License, spells: [Spell]) -> Text {
  ids = Set.of(spells.flat_map(spell => closures_in(license, spell)))
  closing = license.conditions.items.filter(it => ids.has(it.id))
  numbers = phrases.listed(closing.map(it => names.label(license, :condition(it.id))))
  if closing.size == 1 { "condition {numbers}" } else { "conditions {numbers}" }
}

// The closures of single areas are only to blame if between them they shut every one.
fn closures_in(license: License, spell: Spell) -> List<Id> {
  setting = spell.scene.setting
  shutting = license.conditions.items.filter(it => it.effect == :shut)
  var each_shut = spell.times
  for area in license.areas.items {
    own = shutting.filter(it => it.area == area.id)
    each_shut = each_shut.within(quarters.of_any(own, it => hours_in_force(it, setting)))
  }

  to_blame = shutting.filter(it => {
    in_force = hours_in_force(it, setting)
    if it.area is some(id) {
      license.areas.has(id) and in_force.meets(each_shut)
    } else {
      in_force.meets(spell.times)
    }
  })

  to_blame.map(it => it.id)
}
