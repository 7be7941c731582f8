import ./fixtures { bar, impose, permit, tavern, terrace, weekly }
import ./license { Activity, Condition, Effect }
import ./week { Day, clock }

test "trimming keeps all the hours that weren't at fault" {
  var license = tavern()
  permit(edit license, :dancing, [bar], weekly([:friday], 19, 23) + weekly([:sunday], 10, 2))
  apply(edit license, problems.find(license)[0], :trim)
  expect license.hours_of(:permission(1)) == weekly([:friday], 19, 23) + weekly([:sunday], 12, 1)
}

test "opening hours that are shut throughout aren't offered a trim" {
  var license = tavern()
  impose(edit license, :shut)
  expect problems.find(license).map(it => (it.fault, offered(license, it).size))
    == [(:nowhere_open, 0)]
}

fn takes_an_unnamed_noon(line: Period) -> Bool {
  taken = Day.all.filter(date => line.covers(week.at(date, clock(11, minute: 45))))
  line.from < clock(6) and taken.any(date => not line.days.has(date))
}

test "every remedy that's offered clears its problem, and writes no misleading line" (
  opening: [Period; 2],
  permitted: [Period; 2],
  restricted: [Period; 2],
  activity: Activity,
  effect: Effect,
) {
  var license = License { ..tavern(), opening }
  permit(edit license, activity, [bar, terrace], permitted)
  impose(edit license, effect, area: bar, hours: restricted)
  impose(edit license, :duty)
  license.conditions.add(Condition { id: 3, wording: [:condition(2)] })
  license.conditions.delete(2)
  license.areas.delete(terrace)

  for problem in problems.find(license) {
    for remedy in offered(license, problem) {
      var mended = copy license
      apply(edit mended, problem, remedy)
      expect not problems.find(mended)
        .any(it => it.clause == problem.clause and it.fault == problem.fault)

      rewritten = if remedy is :trim | :merge { mended.hours_of(problem.clause) } else { [] }
      adopted = mended.hours_of(:condition(license.conditions.next_id))
      expect not (rewritten + adopted).any(takes_an_unnamed_noon)
    }
  }
}

test "merged lines cover the same times, on the days that they name" (lines: [Period; 3]) {
  var license = tavern()
  impose(edit license, :duty, hours: lines)
  apply(edit license, Problem { clause: :condition(1), fault: :overlapping_lines }, :merge)
  merged = license.hours_of(:condition(1))
  for now in 0..week.per_week {
    expect merged.count(it => it.covers(now)) == if hours.covers(lines, now) { 1 } else { 0 }
  }

  expect not merged.any(takes_an_unnamed_noon)
}
