import ./fixtures { bar, daily, give, impose, occasion, permit, tavern, terrace, weekly }
import ./phrases
import ./stock
import ./hours

// Each problem, with its times in words.
fn found(license: License) -> List<(Clause, Fault, Text)> {
  find(license)
    .map(it => (it.clause, it.fault, phrases.when(hours.lines_ignoring_occasions(it.times))))
}

test "music may run up to closing time, but not past it, even on Sunday night" {
  var license = tavern()
  permit(edit license, :live_music, [bar], weekly([:saturday], 19, 1))
  expect found(license).is_empty()
  permit(edit license, :live_music, [bar], weekly([:sunday], 19, 2))
  expect found(license)
    == [(:permission(2), :outside_opening, "from 01:00 to 02:00 on Sunday night")]
}

test "two lines or two permissions can't cover the same time" {
  var license = tavern()
  license.opening.append(weekly([:friday], 10, 13))
  permit(edit license, :dancing, [bar], daily(19, 23))
  permit(edit license, :dancing, [terrace], daily(19, 23))
  permit(edit license, :dancing, [bar], weekly([:friday], 22, 1))
  expect found(license) == [
    (:opening, :overlapping_lines, "from 12:00 to 13:00 on Friday"),
    (:permission(3), :permitted_twice, "from 22:00 to 23:00 on Friday"),
  ]
}

test "a condition may narrow a permission, but not leave it nowhere to happen" {
  var license = tavern()
  permit(edit license, :dancing, [bar, terrace], daily(19, 23))
  permit(edit license, :films, [terrace], daily(19, 23))
  impose(edit license, :shut, area: terrace, hours: daily(22, 9))
  expect found(license) == [(:permission(2), :left_nowhere, "from 22:00 to 23:00 every day")]
}

test "a limit can't be more than its area holds" {
  var license = tavern()
  impose(edit license, :limit(30), area: terrace)
  impose(edit license, :limit(31), area: terrace)
  expect found(license) == [(:condition(2), :limit_over_capacity, "at no time")]
}

test "a limit on the premises goes stale when an area is deleted" {
  var license = tavern()
  impose(edit license, :limit(110))
  impose(edit license, :limit(80))
  expect found(license).is_empty()
  license.areas.delete(terrace)
  expect found(license) == [(:condition(1), :limit_over_total, "at no time")]
  license.areas.delete(bar)
  expect find(license).map(it => it.clause) == [:condition(1), :condition(2)]
}

test "everything about a deleted area is flagged once, until it's restored" {
  var license = tavern()
  permit(edit license, :films, [terrace], daily(19, 22))
  license.conditions.add(Condition { id: 1, area: terrace, wording: [:area(terrace)] })
  license.areas.delete(terrace)
  expect found(license) == [
    (:permission(1), :broken(:area(terrace)), "at no time"),
    (:condition(1), :broken(:area(terrace)), "at no time"),
  ]
  license.areas.restore(terrace)
  expect found(license).is_empty()
}

test "each bylaw is held to its own hours" {
  var license = License { ..tavern(), opening: weekly([:sunday], 20, 4) }
  permit(edit license, :alcohol, [bar], weekly([:sunday], 21, 4))
  permit(edit license, :recorded_music, [terrace], weekly([:sunday], 20, 23))
  expect found(license) == [
    (:opening, :breaks(:dead_hours), "from 03:00 to 04:00 on Sunday night"),
    (:opening, :breaks(:door_staff), "from 01:00 to 04:00 on Sunday night"),
    (:permission(1), :breaks(:drinking_up), "from 03:30 to 04:00 on Sunday night"),
    (:permission(1), :breaks(:proof_of_age), "from 21:00 to 04:00 on Sunday"),
    (:permission(2), :breaks(:outdoor_music), "from 22:00 to 23:00 on Sunday"),
  ]
}

test "an activity can't be permitted in an area where it's always banned" {
  var license = tavern()
  permit(edit license, :dancing, [bar, terrace], daily(19, 23))
  impose(edit license, :ban(:dancing), area: terrace, hours: daily(18, 23))
  expect found(license) == [(:permission(1), :canceled_in(terrace), "at no time")]
}

test "a standard condition that's been emptied doesn't satisfy a bylaw" {
  var license = tavern()
  permit(edit license, :alcohol, [bar], daily(19, 23))
  stock.adopt(edit license, town.proof_of_age_code)
  expect found(license).is_empty()
  license.conditions.update(Condition { ..license.conditions.items[0], wording: [:words(" ")] })
  expect find(license).map(it => it.fault) == [:breaks(:proof_of_age)]
}

test "premises with no areas are only at odds with a closure of the whole" {
  var license = License { opening: daily(12, 1) }
  expect found(license).is_empty()
  impose(edit license, :shut, hours: weekly([:monday], 15, 17))
  expect found(license) == [(:opening, :nowhere_open, "from 15:00 to 17:00 on Monday")]
}

fn faults(license: License) -> List<(Clause, Fault)> {
  find(license).map(it => (it.clause, it.fault))
}

test "two occasions may share a clause's dates only if one is shorter and within the other" {
  winter = ((1, 10), (31, 3))
  for (outer, inner, is_clash) in [
    (winter, ((31, 12), (1, 1)), false),
    (winter, ((1, 10), (30, 3)), false),
    (winter, ((1, 4), (30, 9)), false),
    (winter, winter, true),
    (winter, ((31, 3), (1, 4)), true),
    (winter, ((30, 3), (2, 10)), true),
    (((1, 1), (31, 12)), ((31, 12), (1, 1)), false),
    (((1, 1), (31, 12)), ((1, 3), (29, 2)), true),
    (((1, 2), (29, 2)), ((29, 2), (5, 3)), true),
  ] {
    var license = tavern()
    give(edit license, :opening, occasion(outer.0, outer.1, id: 1), daily(12, 22))
    give(edit license, :opening, occasion(inner.0, inner.1, id: 2), daily(12, 23))
    expect faults(license) == if is_clash { [(:opening, :clash(1, 2))] } else { [] }
  }
}

test "an activity may be for summer alone, or have an area that only summer opens" {
  summer = occasion((1, 6), (31, 8))
  var license = tavern()
  permit(edit license, :films, [bar], [])
  permit(edit license, :dancing, [bar, terrace], daily(19, 22))
  impose(edit license, :shut, area: terrace, hours: daily(6, 6))
  give(edit license, :permission(1), summer, daily(19, 22))
  give(edit license, :condition(1), summer, [])
  expect faults(license).is_empty()
  license.occasions.delete(1)
  expect faults(license) == [
    (:permission(1), :no_time),
    (:permission(1), :lost_occasion(1)),
    (:permission(2), :canceled_in(terrace)),
    (:condition(1), :lost_occasion(1)),
  ]
}

test "lines only overlap within one set, and on a date when both are running" {
  var license = tavern()
  impose(edit license, :duty, hours: daily(22, 9))
  last = each(1, 2)
  give(edit license, :condition(1), occasion((1, 5), (last, 5)), daily(8, 12) + daily(22, 9))
  expect faults(license) == if last == 1 { [] } else { [(:condition(1), :overlapping_lines)] }
}

test "an occasion's early line can't last until noon, even on all seven days" {
  var license = tavern()
  impose(edit license, :duty, hours: daily(0, 11))
  until = each(11, 12)
  give(edit license, :condition(1), occasion((1, 5), (9, 5)), daily(0, until))
  expect faults(license) == if until == 11 { [] } else { [(:condition(1), :runs_into_next_day)] }
}

test "nor can a usual one, while an occasion gives its condition other hours or none" {
  var license = tavern()
  until = each(11, 12)
  impose(edit license, :duty, hours: daily(0, until))
  may_day = occasion((1, 5), (1, 5))
  give(edit license, :opening, may_day, daily(12, 0))
  expect faults(license).is_empty()
  give(edit license, :condition(1), may_day, each([], daily(22, 9)))
  expect faults(license) == if until == 11 { [] } else { [(:condition(1), :runs_into_next_day)] }
  license.occasions.delete(1)
  expect faults(license) == [(:opening, :lost_occasion(1)), (:condition(1), :lost_occasion(1))]
}
